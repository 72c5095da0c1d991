import /site/src/testing/dives {
  Percent, SiteNumber, boat_along, drop_at, other_slab, settle, slab,
}
import ./flight { Angle, Spin }
import ./growing { plots_of }
import ./site { Frame }
import ./sites { lagoon }
import ./vector { Vector }

test "a tile that's dropped by a frame splashes, lands and is tied to the nearest slot" {
  var dive = Dive(lagoon)
  expect dive.toss(slab, drop_at(5.4))
  expect settle(edit dive) == [:splashed, :landed(slab), :tied(slab, 1)]
  expect dive.tiles_aboard() == 6 and dive.tiles_tied() == 1 and not dive.is_over()
}

// The page tests wait for the divers however long they take, so this holds them to a pace.
test "at any site, a slab that's dropped by a frame is tied within seconds" {
  (site_number, tile, boat_x, seconds) = each(
    (0, slab, 5.4, 8),
    (0, other_slab, 5.4, 10),
    (0, other_slab, 12.2, 10),
    (0, other_slab, 14.8, 10),
    (1, 1, 9.0, 10),
    (1, 6, 9.0, 10),
    (2, 6, 3.8, 10),
    (3, 4, 3.0, 10),
    (4, 0, 9.0, 10),
  )
  var dive = Dive(sites.all[site_number])
  expect dive.toss(tile, drop_at(boat_x))
  for _ in 0..60 * seconds { _ = dive.tick() }
  expect dive.tiles_tied() == 1
}

test "each tile of every crate flies along the path that was foreseen for its shape" {
  place = sites.all[each(0..sites.all.size)]
  aim = Aim { boat_x: place.mooring, angle: -25, spin: 2 }
  for number, tile in place.crate {
    var dive = Dive(place)
    expect dive.toss(number, aim)
    for pose in flight.foresee(place, tile.shape, aim) {
      expect dive.flights[0].pose() == pose
      _ = dive.tick()
    }
  }
}

test "a tile that lands out of reach stays where it is" {
  var dive = Dive(lagoon)
  expect dive.toss(slab, drop_at(9.0))
  expect settle(edit dive) == [:splashed, :landed(slab)]
  expect dive.nursery.tiles[slab] is :resting(_) and dive.mishap_of(slab) == :out_of_reach
}

test "two tiles that land together on one spot fill two slots" {
  var dive = Dive(lagoon)
  expect dive.toss(slab, drop_at(5.4)) and dive.toss(other_slab, drop_at(5.4))
  settle(edit dive)
  expect dive.nursery.tile_in(1) == slab and dive.nursery.tile_in(0) == other_slab
}

test "a tile that's waiting for a busy diver isn't given up for lost" {
  var dive = Dive(lagoon)
  expect dive.toss(slab, drop_at(5.4)) and dive.toss(other_slab, drop_at(5.4))
  while dive.nursery.tiles[other_slab] is :sinking { _ = dive.tick() }
  expect dive.nursery.tiles[other_slab] is :resting(_) and dive.mishap_of(other_slab) is none
}

test "a diver goes on to the tile that's nearest to the last slot, not the first to land" {
  var dive = Dive(Site { ..lagoon, crate: List.filled(3, lagoon.crate[slab]) })
  for tile, boat_x in [14.8, 13.4, 15.4] {
    _ = dive.toss(tile, drop_at(boat_x))
    for _ in 0..30 { _ = dive.tick() }
  }

  ties = settle(edit dive).filter(event => event is :tied(_, _))
  expect ties == [:tied(0, 4), :tied(2, 3), :tied(1, 2)]
}

test "a diver picks a tile up where it lies, and takes it to the slot" {
  var dive = Dive(lagoon)
  _ = dive.toss(slab, drop_at(5.9))
  while dive.divers[0].held_tile() is none { _ = dive.tick() }
  expect (dive.divers[0].hands - dive.flights[0].pose().position).length() < 0.01
  settle(edit dive)
  expect dive.divers[0].hands == Vector { x: 5.6, y: 3.9 }
}

test "the dive is over once every slot is filled, even with tiles to spare" {
  var dive = Dive(Site { ..lagoon, frames: [Frame { x: 5.0, slots: 1 }] })
  _ = dive.toss(slab, drop_at(5.0))
  expect not dive.is_over()
  settle(edit dive)
  expect dive.is_over()
}

test "the next tile skips those that have gone, and goes round to the start" {
  var dive = Dive(lagoon)
  for tile in [0, 1, 6] { _ = dive.toss(tile, drop_at(9.0)) }
  expect dive.next_aboard(5) == 2
  for tile in 2..6 { _ = dive.toss(tile, drop_at(9.0)) }
  expect dive.next_aboard(5) is none
}

type CrateTile = Int where 0 <= it < 7
type Decimeters = Int where 20 <= it <= 100
data Toss { tile: CrateTile, boat: Decimeters, angle: Angle, spin: Spin, ticks_after: u8 }

// The frames are so close that the divers compete for the same tiles.
test "however tiles rain down, no diver rests while one could be tied" (tosses: List<Toss>) {
  frames: List<Frame> = [Frame { x: 4.0, slots: 2 }, Frame { x: 6.2, slots: 2 }]
  var dive = Dive(Site { ..lagoon, frames })
  for toss in tosses {
    aim = Aim { boat_x: F64(toss.boat) / 10.0, angle: toss.angle, spin: toss.spin }
    if not dive.toss(toss.tile, aim) { continue }
    for _ in 0..toss.ticks_after { _ = dive.tick() }
  }

  settle(edit dive)
  for tile in dive.nursery.tiles {
    :resting(spot) = tile else continue
    for number, slot in dive.nursery.slots {
      is_in_reach = dive.nursery.stations[slot.diver].reaches(spot)
      expect not is_in_reach or dive.nursery.tile_in(number) is not none
    }
  }
}

data Throw { along_lane: Percent, angle: Angle, spin: Spin, ticks_after: u8 }

// Takes one tick, and checks it against what a player would see. `cuttings` has each slot's tile.
fn watch_tick(edit dive: Dive, edit cuttings: List<Int?>) {
  before = copy dive.divers
  for event in dive.tick() {
    :tied(tile, slot) = event else continue
    expect cuttings[slot] is none and not cuttings.has(tile)
    cuttings[slot] = tile
    place = dive.nursery.slots[slot]
    expect before[place.diver].held_tile() == tile
    expect before[place.diver].hands == position_of(place.spot)
  }

  // Nobody swims faster than 1.4 m a second.
  for number, diver in dive.divers {
    expect (diver.hands - before[number].hands).length() < 1.401 / 60.0
  }
}

test "at any site, the ties that are announced are those that grow, and a dive ends on time" (
  site_number: SiteNumber,
  throws: List<Throw>,
) {
  place = sites.all[site_number]
  var dive = Dive(place), cuttings = List<Int?>.filled(place.slot_count(), none)
  for tile, throw in throws[..min(throws.size, place.crate.size)] {
    boat_x = boat_along(place, throw.along_lane)
    expect dive.toss(tile, Aim { boat_x, angle: throw.angle, spin: throw.spin })
    expect not dive.is_over()
    for _ in 0..throw.ticks_after { watch_tick(edit dive, edit cuttings) }
  }

  for _ in 0..60 * 60 {
    if dive.is_settled() { break }
    watch_tick(edit dive, edit cuttings)
  }

  expect dive.is_settled()
  expect plots_of(dive.nursery, place.crate).map(plot => plot.coral())
    == cuttings.map(cutting => cutting.map(tile => place.crate[tile].coral))
  expect dive.tiles_tied() == cuttings.count(cutting => cutting is not none)
  expect dive.is_over() == (throws.size >= place.crate.size or not cuttings.has(none))
}

test "a dive isn't over while there's a tile to toss and a slot to fill" {
  var dive = Dive(Site { ..lagoon, frames: [Frame { x: 5.0, slots: 2 }] })
  _ = dive.toss(slab, drop_at(5.4))
  for tile in [0, 2, 3, 4, 6] { _ = dive.toss(tile, drop_at(18.0)) }
  settle(edit dive)
  expect dive.tiles_aboard() == 1 and dive.tiles_tied() == 1 and not dive.is_over()
}

const tabletop = Colony { tile: lagoon.crate[0], size: 40 }

test "a tile that lands nearest to a colony that stayed is tied in the next slot" {
  var dive = Dive(lagoon, stayed: [tabletop, none, none, none, none])
  expect dive.slots_filled() == 1 and dive.toss(slab, drop_at(4.4))
  expect settle(edit dive).last() == :tied(slab, 1)
  expect dive.toss(other_slab, drop_at(4.4))
  settle(edit dive)
  expect dive.mishap_of(other_slab) == :frame_full and dive.slots_filled() == 2
  expect plots_of(dive.nursery, lagoon.crate).map(plot => plot.colony)
    == [tabletop, Colony { tile: lagoon.crate[slab], size: 0 }, none, none, none]
}

test "colonies that stayed count toward the end of a dive, which may be over at once" {
  expect Dive(lagoon, stayed: List<Colony?>.filled(5, tabletop)).is_over()
  var dive = Dive(lagoon, stayed: [tabletop, none, tabletop, tabletop, tabletop])
  expect not dive.is_over() and dive.toss(slab, drop_at(5.4))
  settle(edit dive)
  expect dive.is_over() and dive.tiles_aboard() == 6
}
