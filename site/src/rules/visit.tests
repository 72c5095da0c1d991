import ./dive { Dive }
import ./flight { Aim, Spin }
import ./moving { Move }
import ./nursery { Slot }
import ./reef { forecast }
import ./sites { lagoon }
import ./tide { tide_of }

fn colony(tile: Int, size: Int) -> Colony { Colony { tile: lagoon.crate[tile], size } }

test "a colony of 50 cm or more is planted out after those on the sand, and a smaller one stays" {
  frames: List<Colony?> = [colony(0, 49), colony(1, 95), none, colony(2, 5), colony(5, 50)]
  reef = Reef { visit: 7, frames, sand: [colony(3, 60)] }
  expect reef.size() == 259
  expect reef.next_visit() == Visit {
    number: 8,
    stayed: [colony(0, 49), none, none, colony(2, 5), none],
    sand: [colony(3, 60), colony(1, 95), colony(5, 50)],
    planted_out: 2,
  }
}

test "a reef with nothing on it can be returned to" {
  bare = List<Colony?>.filled(5, none)
  expect (Reef { visit: 1, frames: bare, sand: [] }).next_visit()
    == Visit { number: 2, stayed: bare }
}

// The plain model: one list of every colony there has been, with its slot until it's planted out.
data Entry { colony: Colony, slot: Int? }

type SiteNumber = Int where 0 <= it < 5
type Percent = Int where 0 <= it <= 100
data Throw { tile: u8, along_lane: Percent, spin: Spin, tries_move: Bool, ends_visit: Bool }

// Lists every move that adds growth, and takes the best. Only a colony that stayed has any size.
fn model_offer(model: [Entry], slots: [Slot]) -> Move? {
  var moves = List<Move>()
  for entry in model.filter(entry => entry.colony.size > 0) {
    from = entry.slot else continue
    coral = entry.colony.tile.coral
    for to, slot in slots {
      (growth_here, growth_there) = (forecast(coral, slots[from]), forecast(coral, slot))
      if growth_there > growth_here and not model.any(other => other.slot == to) {
        moves.push(Move { coral, from, to, growth_here, growth_there })
      }
    }
  }

  moves.sorted_by(move => (move.growth_here - move.growth_there, move.from, move.to)).first()
}

test "over any run of visits, the reef has just the colonies of a plain model" (
  site_number: SiteNumber,
  throws: List<Throw>,
) {
  place = sites.all[site_number]
  slots = place.empty_nursery().slots
  var visit = Visit {}, dive = Dive(place), model = List<Entry>(), has_moved = false
  for throw in throws {
    boat_x = place.lane_from + (place.lane_to - place.lane_from) * F64(throw.along_lane) / 100.0
    _ = dive.toss(Int(throw.tile) % place.crate.size, Aim { boat_x, angle: 0, spin: throw.spin })
    offer = if has_moved { none } else { model_offer(model, slots) }
    expect dive.offer() == offer
    if throw.tries_move and offer is some(move) {
      expect dive.make_move(move)
      has_moved = true
      for edit entry in model {
        if entry.slot == move.from { entry.slot = move.to }
      }
    }

    while not dive.is_settled() {
      for event in dive.tick() {
        :tied(tile, slot) = event else continue
        expect not model.any(entry => entry.slot == slot)
        model.push(Entry { colony: Colony { tile: place.crate[tile], size: 0 }, slot })
      }
    }

    if not throw.ends_visit { continue }
    for edit entry in model {
      entry.colony.size += forecast(entry.colony.tile.coral, slots[entry.slot else continue])
    }

    reef = visit.grow(plots_of(dive.nursery, place.crate), 5)
    on_sand = model.filter(entry => entry.slot is none).map(entry => entry.colony)
    expect reef.size() == model.sum(entry => entry.colony.size)
    expect reef.sand.size == on_sand.size
    expect on_sand.all(one => reef.sand.count(it => it == one) == on_sand.count(it => it == one))
    expect reef.frames
      == List.filled_by(slots.size, slot => model.first_where(entry => entry.slot == slot)?.colony)

    for edit entry in model {
      if entry.colony.size >= 50 { entry.slot = none }
    }

    visit = reef.next_visit()
    has_moved = false
    dive = Dive(place.at_tide(tide_of(visit.number)), stayed: visit.stayed)
  }
}
