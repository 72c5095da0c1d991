// Which colony is offered a better slot. All growth is in centimeters, over five summers.
import ./coral { Coral }
import ./nursery { Nursery }
import ./reef { forecast }

// `from` and `to` are slots. The coral would grow `growth_here` in the first, and `growth_there` in
// the second.
pub data Move { coral: Coral, from: Int, to: Int, growth_here: Int, growth_there: Int }

pub fn Move.gain(self) -> Int { @growth_there - @growth_here }

// This is none unless a colony stayed in the one slot, and the other is open.
fn move_between(nursery: Nursery, from: Int, to: Int) -> Move? {
  (here, there) = (nursery.slots[from], nursery.slots[to])
  coral = try here.stayed?.tile.coral
  if not nursery.is_open(to, there.diver) { return none }
  Move { coral, from, to, growth_here: forecast(coral, here), growth_there: forecast(coral, there) }
}

// The move that adds the most growth, if any adds some.
pub fn best_move(nursery: Nursery) -> Move? {
  var best: Move? = none
  for from in 0..nursery.slots.size {
    for to in 0..nursery.slots.size {
      move = move_between(nursery, from, to) else continue
      if move.gain() > (best?.gain() else 0) { best = move }
    }
  }

  best
}
