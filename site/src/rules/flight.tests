import math { pi }
import /site/src/testing/dives { Percent, boat_along, end_of }
import ./site { Current }
import ./sites
import ./tide { Tide }

// Water that's 9 m deep everywhere, with these currents.
fn pool(currents: [Current] = [Current { top: 0.0, speed: 0.0 }]) -> Site {
  Site { ..sites.lagoon, seabed: [Vector { y: 9.0 }], currents }
}

fn toss(shape: Shape, angle: Angle, spin: Spin, place: Site = pool()) -> List<Pose> {
  path_of(place, shape, Aim { boat_x: 0.0, angle, spin })
}

fn splash_of(path: [Pose]) -> Pose { path[path.count(pose => pose.position.y < 0.0)] }
fn drift_of(path: [Pose]) -> F64 { end_of(path).position.x - splash_of(path).position.x }

fn changes_of_side(path: [Pose]) -> Int {
  var changes = 0
  for i in 2..path.size {
    (a, b, c) = (path[i - 2].position.x, path[i - 1].position.x, path[i].position.x)
    if (b - a) * (c - b) < 0.0 { changes += 1 }
  }

  changes
}

test "a toss hits the water where a thrown stone would" {
  // At 4.8 m/s and 45 degrees from 1.2 m up, that's after 0.95 s and 3.23 m.
  expect splash_of(toss(:slab, 45, 0)).position.x.is_near(3.23, 0.08)
  expect splash_of(toss(:slab, -45, 0)).position.x.is_near(-3.23, 0.08)
}

test "a disc rocks from side to side without turning over" {
  path = toss(:disc, each(-70..=70), 0)
  expect changes_of_side(path) >= 5
  expect path.all(pose => pose.tilt.abs() < pi / 2.0)
}

test "a slab lands near its splash, and sooner than any other shape" {
  (angle, spin) = (each(-70..=70), each(-3..=3))
  path = toss(:slab, angle, spin)
  expect drift_of(path).abs() < 1.5
  expect [Shape.disc, Shape.slat, Shape.wing].all(
    other => toss(other, angle, spin).size > path.size
  )
}

test "a slat tumbles off to the side that it's spun" {
  spin = each(-3, -2, -1, 1, 2, 3)
  path = toss(:slat, each(-70..=70), spin)
  side = F64(spin).sign()
  expect drift_of(path) * side > 3.0
  expect end_of(path).tilt * side < -6.0 * pi
}

test "a wing glides off to the side that it's tossed" {
  (angle, spin) = (each(-70..=70), each(-3..=3))
  drift = drift_of(toss(:wing, angle, spin))
  expect if angle < 0 { drift < -3.0 } else { drift > 3.0 }
}

test "a current carries a tile only while it's in that layer" {
  shape = each(Shape.all)
  still = toss(shape, 20, 1)
  deep_current = pool([Current { top: 0.0, speed: 0.0 }, Current { top: 5.0, speed: -0.5 }])
  carried = toss(shape, 20, 1, place: deep_current)
  above = still.count(pose => pose.position.y < 4.5)
  expect carried[..above] == still[..above]

  seconds_below = F64(still.count(pose => pose.position.y > 5.0)) / 60.0
  expect (drift_of(carried) - drift_of(still)).is_near(-0.5 * seconds_below, 0.15)
}

test "every toss ends on the seabed within 20 seconds, and never goes through it" (
  shape: Shape,
  along_lane: Percent,
  angle: Angle,
  spin: Spin,
) {
  for place in Tide.all.flat_map(tide => sites.all.map(usual => usual.at_tide(tide))) {
    boat_x = boat_along(place, along_lane)
    path = path_of(place, shape, Aim { boat_x, angle, spin })
    expect path.size < 20 * 60
    expect path.all(pose => pose.position.y <= place.floor_at(pose.position.x))
    expect end_of(path).position.y == place.floor_at(end_of(path).position.x)
  }
}

test "the foreseen path is the true one, down to where the water is too murky" {
  aim = Aim { boat_x: 0.0, angle: 30, spin: 1 }
  path = path_of(pool(), :disc, aim)
  seen = foresee(Site { ..pool(), sight: 4.0 }, :disc, aim)
  expect seen[..] == path[..seen.size]
  expect end_of(seen).position.y <= 4.0 < path[seen.size].position.y
  expect foresee(pool(), :disc, aim) == path
}
