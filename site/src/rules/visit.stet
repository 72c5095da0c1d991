// What a visit leaves behind, and what the next one finds. All sizes are in centimeters.
import json { Json }
import ./colony { Colony, planting_out_size, size_of }
import ./coral { Summer }
import ./growing { Plot, plots_of, total_after }
import ./nursery { Nursery }
import ./tide { VisitNumber }
import ./tile { Tile }

// A colony that stays is under 50 cm, and gains at most 50 more, so none ever gets to this size.
const size_limit = 100

// A reef as a visit left it. `frames` has each slot's colony, and `sand` has those that were
// planted out before, from the earliest to the latest.
pub data Reef { visit: VisitNumber, frames: List<Colony?>, sand: List<Colony> }
  where frames.all(colony => 0 <= size_of(colony) < size_limit)
    and sand.all(colony => planting_out_size <= colony.size < size_limit)

pub Reef is Json

// How a visit begins. `stayed` has each slot's colony, and is empty on the first visit. The last
// `planted_out` of those on the sand have only just been put there.
pub data Visit {
  number: VisitNumber = 1,
  stayed: List<Colony?> = [],
  sand: List<Colony> = [],
  planted_out: Int = 0,
}

pub fn Reef.size(self) -> Int {
  claim result == @sand.sum(colony => colony.size) + @frames.sum(size_of)

  @frames.sum(size_of) + @sand.sum(colony => colony.size)
}

pub fn Reef.next_visit(self) -> Visit {
  claim result.number == @visit + 1

  // Each colony either stays in its slot just as it was, or joins those that are on the sand.
  claim result.stayed.size == @frames.size
  claim every slot, colony in @frames {
    result.stayed[slot] == if size_of(colony) < 50 { colony } else { none }
  }

  claim result.sand == @sand + @frames.flat_map(if_grown)
  claim result.planted_out == @frames.count(colony => size_of(colony) >= 50)

  // So there are as many colonies as there were, and not a centimeter is lost or gained.
  claim result.sand.size + result.stayed.count(colony => colony is not none)
    == @sand.size + @frames.count(colony => colony is not none)
  claim result.sand.sum(colony => colony.size) + result.stayed.sum(size_of) == @size()

  var next = Visit { number: @visit + 1, sand: @sand }
  for done, slot in @frames {
    invariant next.sand.sum(colony => colony.size) + next.stayed.sum(size_of)
      == @sand.sum(colony => colony.size) + @frames[..done].sum(size_of)

    if slot is some(colony) and colony.size >= planting_out_size {
      next.sand.push(colony)
      next.stayed.push(none)
      next.planted_out += 1
    } else {
      next.stayed.push(slot)
    }
  }

  next
}

spec fn if_grown(slot: Colony?) -> [Colony] {
  if slot is some(colony) and colony.size >= 50 { [colony] } else { [] }
}

// The reef after some of this visit's summers. The visit isn't changed, so it can be grown again.
pub fn Visit.grow(self, plots: [Plot], summer: Summer) -> Reef {
  claim result.visit == @number and result.sand == @sand and result.frames.size == plots.size
  claim every slot, plot in plots {
    (result.frames[slot] is none) == (plot.colony is none)
      and result.frames[slot]?.tile == plot.colony?.tile
      and size_of(result.frames[slot]) == size_of(plot.colony) + plot.growth_after(summer)
  }

  claim result.frames.sum(size_of)
    == plots.sum(plot => size_of(plot.colony)) + total_after(plots, summer)

  Reef { visit: @number, frames: plots.map(plot => plot.colony_after(summer)), sand: @sand }
}

// Whatever is tossed or moved on a return, the reef ends up larger by just that visit's score.
pub proof fn a_return_adds_its_score(reef: Reef, nursery: Nursery, crate: [Tile]) {
  require crate.size == nursery.tiles.size
  require is_permutation(nursery.slots.map(slot => slot.stayed), reef.next_visit().stayed)

  spec plots = plots_of(nursery, crate)
  claim if reef.next_visit().grow(plots, 5) returns grown and grown.size() returns size {
    size == reef.size() + total_after(plots, 5)
  }

  // No colony grows so large that its reef would be taken for a damaged one.
  claim every plot in plots {
    0 <= size_of(plot.colony) + plot.growth_after(5) < size_limit
  }

  spec stayed = nursery.slots.map(slot => slot.stayed)
  prove plots.map(plot => size_of(plot.colony)) == stayed.map(size_of)
  proof permutation_sum(stayed, reef.next_visit().stayed, size_of)
}
