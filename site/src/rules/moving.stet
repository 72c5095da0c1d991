// Which colony is offered a better slot. All growth is in centimeters, over five summers.
import ./coral { Coral }
import ./growing { forecast }
import ./nursery { Nursery }

// `from` and `to` are slots. The coral would grow `growth_here` in the first, and `growth_there` in
// the second.
pub data Move { coral: Coral, from: Int, to: Int, growth_here: Int, growth_there: Int }

pub fn Move.gain(self) -> Int { @growth_there - @growth_here }

// This is none unless a colony stayed in the one slot, and the other is open.
fn move_between(nursery: Nursery, from: Int, to: Int) -> Move? {
  claim every move: Move {
    (result == move) == (can_be_made(nursery, move) and move.from == from and move.to == to)
  }

  (here, there) = (nursery.slots[from], nursery.slots[to])
  coral = try here.stayed?.tile.coral
  if not nursery.is_open(to, there.diver) { return none }
  Move { coral, from, to, growth_here: forecast(coral, here), growth_there: forecast(coral, there) }
}

// The colony stayed, no coral has the other slot or is promised it, and the figures are true.
spec fn can_be_made(nursery: Nursery, move: Move) -> Bool {
  0 <= move.from < nursery.slots.size
    and 0 <= move.to < nursery.slots.size
    and nursery.slots[move.from].stayed?.tile.coral == move.coral
    and nursery.slots[move.to].stayed is none
    and not nursery.tiles.any(tile => tile.errand()?.slot == move.to)
    and move.growth_here == forecast(move.coral, nursery.slots[move.from])
    and move.growth_there == forecast(move.coral, nursery.slots[move.to])
}

pub spec fn adds_growth(nursery: Nursery, move: Move) -> Bool {
  can_be_made(nursery, move) and move.growth_there > move.growth_here
}

// It adds more than the other, or wins the tie by the leftmost colony and then the leftmost slot.
pub spec fn is_preferred(move: Move, other: Move) -> Bool {
  gain = move.growth_there - move.growth_here
  rival = other.growth_there - other.growth_here
  gain > rival
    or (gain == rival and move.from < other.from)
    or (gain == rival and move.from == other.from and move.to <= other.to)
}

// The move that adds the most growth, if any adds some.
pub fn best_move(nursery: Nursery) -> Move? {
  claim is_best_before(nursery, result, nursery.slots.size, 0)

  var best: Move? = none
  for from in 0..nursery.slots.size {
    for to in 0..nursery.slots.size {
      invariant is_best_before(nursery, best, from, to)

      move = move_between(nursery, from, to) else continue
      if move.gain() > (best?.gain() else 0) { best = move }
    }
  }

  best
}

// `best` is the one to offer, of the moves that come before this pair of slots.
spec fn is_best_before(nursery: Nursery, best: Move?, from: Int, to: Int) -> Bool {
  (if best is some(move) { adds_growth(nursery, move) and comes_before(move, from, to) })
    and every other: Move {
      if adds_growth(nursery, other) and comes_before(other, from, to) {
        best is some(move) and is_preferred(move, other)
      }
    }
}

spec fn comes_before(move: Move, from: Int, to: Int) -> Bool {
  move.from < from or (move.from == from and move.to < to)
}
