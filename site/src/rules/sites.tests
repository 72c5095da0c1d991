import /site/src/testing/dives { end_of, settle }
import ./dive { Dive }
import ./flight { Aim, path_of }
import ./growing { best_total, forecast, plots_of, total_after }
import ./nursery { Spot, squared_distance }
import ./site { spot_at }
import ./tide { Tide }

// Whether a tile that's tossed like this would be tied where it grows best.
fn is_ideal(dive: Dive, tile: Tile, aim: Aim) -> Bool {
  path = path_of(dive.site, tile.shape, aim)
  spot = spot_at(end_of(path).position)
  diver = dive.nursery.stations.find_where(station => station.reaches(spot)) else return false
  slot = dive.nursery.nearest_open_slot(diver, spot) else return false
  forecast(tile.coral, dive.nursery.slots[slot]) == 50
}

// The search is coarse, so a toss that it finds doesn't need a perfectly steady hand.
fn ideal_aim(dive: Dive, tile: Tile) -> Aim? {
  for spin in [0, 2, -2] {
    for angle in -60..=60 by 20 {
      var boat_x = dive.site.lane_from
      while boat_x <= dive.site.lane_to {
        aim = Aim { boat_x, angle, spin }
        if is_ideal(dive, tile, aim) { return aim }
        boat_x += 0.5
      }
    }
  }

  none
}

test "every site can be planted perfectly, with two tiles to spare" {
  set_time_limit(120s)
  place = all[each(0..all.size)].at_tide(each(Tide.all))
  var dive = Dive(place)
  for number, tile in place.crate {
    aim = ideal_aim(dive, tile) else continue
    _ = dive.toss(number, aim)
    settle(edit dive)
  }

  plots = plots_of(dive.nursery, place.crate)
  expect total_after(plots, 5) == best_total(plots.size)
  expect dive.tiles_aboard() == 2
}

test "every tile, even a spare, can get to a slot that suits it" {
  set_time_limit(120s)
  place = all[each(0..all.size)]
  for tile in place.crate { expect ideal_aim(Dive(place), tile) is not none }
}

test "no toss lands on a jetty" {
  place = all[each(0..all.size)]
  for angle in -70..=70 {
    boat_x = if angle < 0 { place.lane_from } else { place.lane_to }
    path = path_of(place, :slab, Aim { boat_x, angle, spin: 0 })
    expect path.all(pose => pose.position.y > 0.4 or place.light_at(pose.position.x) != :shade)
  }
}

test "each frame stands on level sand, and out of the reach of the next one's diver" {
  place = all[each(0..all.size)]
  for frame in place.frames {
    leg = frame.half_span() + 0.6
    expect place.floor_at(frame.x - leg) == place.floor_at(frame.x + leg)
  }

  stations = place.empty_nursery().stations
  for i in 1..stations.size {
    (left, right) = (stations[i - 1], stations[i])
    expect squared_distance(left.foot, right.foot) > (left.reach + right.reach).pow(2)
  }
}

// Scores are saved under these names, so a repeated one would share a score, and a changed one
// would lose it.
test "the five sites keep their names, and each is murkier than the last" {
  expect all.map(place => place.name)
    == ["Sandy Lagoon", "Old Jetty", "Sargassum Drift", "The Drop-off", "Harbor Channel"]
  for i in 1..all.size { expect all[i].sight < all[i - 1].sight }
}

// Each slot is 80 cm above the sand, and they're 120 cm apart. The lagoon's are in site.tests.
test "every slot has the place, depth and light that its site's frames and canopies give it" {
  slots = all[1..].map(place => {
    place.empty_nursery().slots.map(slot => (slot.diver, slot.spot.x, slot.spot.depth, slot.light))
  })

  expect slots[0] == [
    (0, 320, 380, :dappled), (0, 440, 380, :dappled), (1, 910, 760, :sun), (1, 1030, 760, :sun),
    (2, 1480, 580, :sun), (2, 1600, 580, :shade), (2, 1720, 580, :shade),
  ]
  expect slots[1] == [
    (0, 260, 760, :sun), (0, 380, 760, :dappled), (0, 500, 760, :dappled), (1, 960, 360, :sun),
    (1, 1080, 360, :dappled), (2, 1500, 540, :sun), (2, 1620, 540, :dappled), (2, 1740, 540, :sun),
  ]
  expect slots[2] == [
    (0, 300, 300, :sun), (0, 420, 300, :sun), (1, 900, 580, :sun), (1, 1020, 580, :dappled),
    (2, 1460, 820, :sun), (2, 1580, 820, :sun), (2, 1700, 820, :dappled),
  ]
  expect slots[3] == [
    (0, 270, 560, :shade), (0, 390, 560, :shade), (0, 510, 560, :sun), (1, 940, 820, :sun),
    (1, 1060, 820, :dappled), (2, 1490, 380, :sun), (2, 1610, 380, :shade), (2, 1730, 380, :shade),
  ]
}

test "each diver's reach is centered on the foot of the frame, and all of its slots are counted" {
  place = all[each(0..all.size)]
  nursery = place.empty_nursery()
  expect place.slot_count() == nursery.slots.size
  for diver, station in nursery.stations {
    own = nursery.slots.filter(slot => slot.diver == diver)
    (left, right) = (own[0].spot, own[own.size - 1].spot)
    expect station.foot == Spot { x: (left.x + right.x) / 2, depth: left.depth + 80 }
    expect station.reach == right.x - station.foot.x + 110
  }
}
