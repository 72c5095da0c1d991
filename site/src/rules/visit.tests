import /site/src/testing/dives { Percent, SiteNumber, boat_along, settle }
import /site/src/testing/reefs { colony_of }
import ./dive { Dive }
import ./flight { Aim, Spin }
import ./growing { forecast }
import ./moving { Move }
import ./nursery { Slot }
import ./sites
import ./tide { tide_of }

test "a colony of 50 cm or more is planted out after those on the sand, and a smaller one stays" {
  frames: List<Colony?> = [
    colony_of(1, 49), colony_of(2, 95), none, colony_of(3, 5), colony_of(6, 50),
  ]
  reef = Reef { visit: 7, frames, sand: [colony_of(4, 60)] }
  expect reef.size() == 259
  expect reef.next_visit() == Visit {
    number: 8,
    stayed: [colony_of(1, 49), none, none, colony_of(3, 5), none],
    sand: [colony_of(4, 60), colony_of(2, 95), colony_of(6, 50)],
    planted_out: 2,
  }
}

test "a reef with nothing on it can be returned to" {
  bare = List<Colony?>.filled(5, none)
  expect (Reef { visit: 1, frames: bare, sand: [] }).next_visit()
    == Visit { number: 2, stayed: bare }
}

// The plain model: one list of every colony there has been, with its slot until it's planted out.
data Entry { colony: Colony, slot: Int? }

data Throw { tile: u8, along_lane: Percent, spin: Spin, tries_move: Bool, ends_visit: Bool }

// Lists every move that adds growth, and takes the best. Only a colony that stayed has any size.
fn model_offer(model: [Entry], slots: [Slot]) -> Move? {
  var moves = List<Move>()
  for entry in model.filter(entry => entry.colony.size > 0) {
    from = entry.slot else continue
    coral = entry.colony.tile.coral
    for to, slot in slots {
      (growth_here, growth_there) = (forecast(coral, slots[from]), forecast(coral, slot))
      if growth_there > growth_here and not model.any(other => other.slot == to) {
        moves.push(Move { coral, from, to, growth_here, growth_there })
      }
    }
  }

  moves.sorted_by(move => (move.growth_here - move.growth_there, move.from, move.to)).first()
}

test "over any run of visits, the reef has just the colonies of a plain model" (
  site_number: SiteNumber,
  throws: List<Throw>,
) {
  place = sites.all[site_number]
  slots = place.empty_nursery().slots
  var visit = Visit {}, dive = Dive(place), model = List<Entry>(), has_moved = false
  for throw in throws {
    boat_x = boat_along(place, throw.along_lane)
    _ = dive.toss(Int(throw.tile) % place.crate.size, Aim { boat_x, angle: 0, spin: throw.spin })
    offer = if has_moved { none } else { model_offer(model, slots) }
    expect dive.offer() == offer
    if throw.tries_move and offer is some(move) {
      expect dive.make_move(move)
      has_moved = true
      for edit entry in model {
        if entry.slot == move.from { entry.slot = move.to }
      }
    }

    for event in settle(edit dive) {
      :tied(tile, slot) = event else continue
      expect not model.any(entry => entry.slot == slot)
      model.push(Entry { colony: Colony { tile: place.crate[tile], size: 0 }, slot })
    }

    if not throw.ends_visit { continue }
    for edit entry in model {
      entry.colony.size += forecast(entry.colony.tile.coral, slots[entry.slot else continue])
    }

    reef = visit.grow(plots_of(dive.nursery, place.crate), 5)
    on_sand = model.filter(entry => entry.slot is none).map(entry => entry.colony)
    expect reef.size() == model.sum(entry => entry.colony.size)
    expect reef.sand.size == on_sand.size
    expect on_sand.all(one => reef.sand.count(it => it == one) == on_sand.count(it => it == one))
    expect reef.frames
      == List.filled_by(slots.size, slot => model.first_where(entry => entry.slot == slot)?.colony)

    for edit entry in model {
      if entry.colony.size >= 50 { entry.slot = none }
    }

    visit = reef.next_visit()
    has_moved = false
    dive = Dive(place.at_tide(tide_of(visit.number)), stayed: visit.stayed)
  }
}
