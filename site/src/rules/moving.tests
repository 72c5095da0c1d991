import /site/src/testing/dives { drop_at, other_slab, settle, slab, take_offer }
import ./colony { Colony }
import ./dive { Dive }
import ./growing { plots_of, total_after }
import ./site { Frame, Site }
import ./sites { lagoon }

const tabletop = Colony { tile: lagoon.crate[0], size: 40 }
const staghorn = Colony { tile: lagoon.crate[1], size: 40 }
const fan = Colony { tile: lagoon.crate[2], size: 10 }

fn slots_offered(dive: Dive) -> (Int, Int)? { dive.offer().map(move => (move.from, move.to)) }

test "the offer adds the most growth, and a tie goes to the leftmost colony and then slot" {
  expect Dive(lagoon, stayed: [tabletop, fan]).offer()
    == Move { coral: :fan, from: 1, to: 4, growth_here: 5, growth_there: 50 }
  expect slots_offered(Dive(lagoon, stayed: [tabletop, tabletop])) == (0, 2)

  // The sea fan would gain 30 cm in slot 3, and so would the staghorn in slot 0.
  expect slots_offered(Dive(lagoon, stayed: [none, fan, staghorn, none, fan])) == (1, 3)
}

test "there's no offer with no colony that stayed, no empty slot or no better one" {
  expect Dive(lagoon, stayed: [fan, fan, fan, fan, staghorn]).offer() is none
  expect Dive(lagoon, stayed: [staghorn, none, tabletop, none, fan]).offer() is none

  // This sea fan would do far better on the other frame, but it's a new cutting.
  var dive = Dive(lagoon)
  expect dive.toss(other_slab, drop_at(5.4))
  settle(edit dive)
  expect dive.tiles_tied() == 1 and dive.offer() is none
}

test "a slot that a diver is keeping for a tile isn't offered, and the old offer is refused" {
  var dive = Dive(lagoon, stayed: [tabletop])
  first = dive.offer() else panic("there's no offer")
  expect dive.toss(slab, drop_at(12.4))
  while dive.nursery.tiles[slab] is :sinking {
    expect slots_offered(dive) == (0, 2)
    _ = dive.tick()
  }

  expect slots_offered(dive) == (0, 3) and not dive.make_move(first)
}

test "a move takes the colony as it is to the other slot, and can be made only once" {
  var dive = Dive(lagoon, stayed: [none, fan, staghorn])
  take_offer(edit dive)
  plots = plots_of(dive.nursery, lagoon.crate)
  expect plots.map(plot => plot.colony) == [none, none, staghorn, none, fan]
  expect total_after(plots, 5) == 70 and dive.offer() is none
  expect not dive.make_move(best_move(dive.nursery) else panic("the staghorn could do better"))
}

test "the lost tile that's nearest to the diver gets the emptied slot, and the other stays lost" {
  (near, far) = each((slab, other_slab), (other_slab, slab))
  var dive = Dive(lagoon, stayed: [tabletop, staghorn])
  expect dive.toss(far, drop_at(4.4))
  expect dive.toss(near, drop_at(5.9))
  settle(edit dive)
  expect dive.mishap_of(near) == :frame_full
  take_offer(edit dive)
  expect not dive.is_settled() and dive.mishap_of(near) is none
  settle(edit dive)
  expect dive.nursery.tile_in(0) == near and dive.mishap_of(far) == :frame_full
}

test "a tile that's waiting for one diver is taken at once by another whose slot a move empties" {
  frames: List<Frame> = [
    Frame { x: 4.0, slots: 1 },
    Frame { x: 5.8, slots: 2 },
    Frame { x: 14.8, slots: 1 },
  ]
  var dive = Dive(Site { ..lagoon, frames }, stayed: [fan])
  for tile in [slab, other_slab] { expect dive.toss(tile, drop_at(4.5)) }
  while dive.nursery.tiles[other_slab] is :sinking { _ = dive.tick() }
  expect dive.nursery.tiles[other_slab] is :resting(_)
  take_offer(edit dive)
  expect dive.nursery.tiles[other_slab].is_with(0)
}
