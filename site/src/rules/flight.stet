// How a tile flies through the air and sinks. The same toss always takes the same path.
//
// A sinking tile slides easily along its edge and is held back across its face, so it slips to
// whichever side is lower. The water tries to level it, while its wake keeps it swinging. If the
// wake wins, the swings go right over the top and the tile tumbles.
import ./site { Site }
import ./tile { Shape }
import ./vector { Vector, heading }

pub const ticks_per_second = 60
pub const tick_seconds = 1.0 / F64(ticks_per_second)

pub const widest_angle = 70
pub const fastest_spin = 3

// Degrees from straight up, where right is positive.
pub type Angle = Int where -widest_angle <= it <= widest_angle

// A positive spin is anticlockwise, which lifts a sinking tile toward the right.
pub type Spin = Int where -fastest_spin <= it <= fastest_spin

pub data Aim { boat_x: F64, angle: Angle, spin: Spin }

// `tilt` is in radians, clockwise from level.
pub data Pose { position: Vector, tilt: F64 }

pub const hand_height = 1.2
const toss_speed = 4.8
const gravity = 9.8
const radians_per_spin = 1.8
const speed_kept_in_splash = 0.4

// How the water acts on one shape of tile.
data Handling {
  // The area of its face in square centimeters, over which its weight is spread.
  area: F64,
  edge_drag: F64,
  face_drag: F64,
  // How hard the water turns it toward its resting tilt, which a weighted nose sets.
  righting: F64,
  resting_tilt: F64 = 0.0,
  // How much its wake adds to any turning. If it's negative, swings die away.
  wake: F64,
  turn_drag: F64,
  lift: F64,
}

fn handling_of(shape: Shape) -> Handling {
  match shape {
    :disc => Handling {
      area: 200.0,
      edge_drag: 0.75,
      face_drag: 13.0,
      righting: 4.6,
      wake: 1.6,
      turn_drag: 1.0,
      lift: 0.12,
    }
    :slab => Handling {
      area: 400.0,
      edge_drag: 1.1,
      face_drag: 7.0,
      righting: 12.0,
      wake: 0.9,
      turn_drag: 0.6,
      lift: 0.15,
    }
    :slat => Handling {
      area: 200.0,
      edge_drag: 1.2,
      face_drag: 8.0,
      righting: 2.2,
      wake: 0.9,
      turn_drag: 0.24,
      lift: 0.42,
    }
    :wing => Handling {
      area: 250.0,
      edge_drag: 1.15,
      face_drag: 13.0,
      righting: 9.0,
      resting_tilt: 0.42,
      wake: -1.2,
      turn_drag: 0.6,
      lift: 0.1,
    }
  }
}

// Under water, `velocity` leaves out the current.
data Body { position: Vector, velocity: Vector, tilt: F64, turning: F64 }

// 1 for a toss to the right or straight up, and -1 for one to the left.
pub fn Aim.side(self) -> F64 {
  if @angle < 0 { -1.0 } else { 1.0 }
}

pub fn Aim.hand(self) -> Vector { Vector { x: @boat_x, y: -hand_height } }
pub fn Aim.direction(self) -> Vector { heading(F64(@angle - 90).to_radians()) }

// A tile never leaves the hand quite level, or it would sink without a flutter.
pub fn Aim.tilt(self) -> F64 { 0.2 * F64(@angle).to_radians() + 0.15 * @side() }

// The tile's pose at each tick, from the hand to the seabed.
pub fn path_of(site: Site, shape: Shape, aim: Aim) -> List<Pose> {
  claim result.size >= 2

  handling = handling_of(shape)
  weight = 10.0 * F64(shape.grams) / handling.area
  var body = Body {
    position: aim.hand(),
    velocity: aim.direction() * toss_speed,
    tilt: aim.tilt(),
    turning: -radians_per_spin * F64(aim.spin),
  }

  var path: List<Pose> = [body.pose()]

  while body.position.y < 0.0 {
    body.velocity.y += gravity * tick_seconds
    body.move(0.0)
    path.push(body.pose())
  }

  body.velocity = body.velocity * speed_kept_in_splash
  while body.position.y < site.floor_at(body.position.x) {
    body.feel_water(handling, weight, aim.side())
    body.move(site.current_at(body.position.y))
    body.position.y = min(body.position.y, site.floor_at(body.position.x))
    path.push(body.pose())
  }

  path
}

// As much of the path as can be seen from the boat.
pub fn foresee(site: Site, shape: Shape, aim: Aim) -> List<Pose> {
  spec truth = path_of(site, shape, aim)
  claim result.size <= truth.size and identical(result[..], truth[..result.size])

  // It stops just before the tile first sinks out of sight.
  claim not result.any(pose => pose.position.y > site.sight)
  claim result.size == truth.size or truth[result.size].position.y > site.sight

  var path = path_of(site, shape, aim)
  if path.find_where(pose => pose.position.y > site.sight) is some(hidden) { path.truncate(hidden) }
  path
}

fn Body.pose(self) -> Pose { Pose { position: @position, tilt: @tilt } }

fn Body.move(edit self, current: F64) {
  @position = @position + (@velocity + Vector { x: current }) * tick_seconds
  @tilt += @turning * tick_seconds
}

fn Body.feel_water(edit self, handling: Handling, weight: F64, side: F64) {
  edge = heading(@tilt)
  face = edge.turned()

  // Drag along the edge grows with speed, so a tile that goes in edge first can't plummet.
  drag = edge * (handling.edge_drag * @velocity.length() * @velocity.dot(edge))
    + face * (handling.face_drag * @velocity.dot(face))
  lift = @velocity.turned() * (handling.lift * @turning)
  @velocity = @velocity + (Vector { y: weight } + lift - drag) * tick_seconds

  // A tile is as level upside down as it is right way up, so the angle is doubled.
  righting = handling.righting * (2.0 * (@tilt - handling.resting_tilt * side)).sin()
  wake = @turning * (handling.wake - handling.turn_drag * @turning.abs())
  @turning += (wake - righting) * tick_seconds
}
