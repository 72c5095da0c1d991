// What the player is told about the tiles and the move, one piece at a time.
import ./dive { Dive, Mishap }
import ./moving { Move }

// A tile is `crowded_out` if it lay waiting while its frame's last slot went to another coral.
pub type Fate = tied(slot: Int) | landed_lost(Mishap) | crowded_out

pub type Piece = of_tile(tile: Int, fate: Fate) | of_move(Move)

pub fn Piece.tile(self) -> Int? {
  if self is :of_tile(tile, _) { tile } else { none }
}

pub fn Piece.is_tying(self) -> Bool { self is :of_tile(_, :tied(_)) }

// `pieces` has all of a dive's news, in the order that things happened. The first `passed` of
// them have been shown or dropped, and the rest are waiting.
pub type News {
  pub readonly pieces: List<Piece> = [],
  pub readonly passed: Int = 0,
  pub readonly showing: Piece? = none,
}
  // Neither the move nor a tile is told of twice, unless the tile was lost and has now been tied.
  claim every later, piece in @pieces {
    every earlier in 0..later {
      @pieces[earlier].tile() != piece.tile()
        or (piece.is_tying() and not @pieces[earlier].is_tying())
    }
  }
  claim 0 <= @passed <= @pieces.size

pub fn News.new() -> News {
  claim result.pieces.is_empty() and result.showing is none

  News {}
}

pub fn News.tells_of(self, tile: Int) -> Bool { @pieces.any(piece => piece.tile() == tile) }

pub fn News.tells_of_tying(self, tile: Int) -> Bool {
  @pieces.any(piece => piece.tile() == tile and piece.is_tying())
}

pub fn News.tells_of_move(self) -> Bool { @pieces.any(piece => piece is :of_move(_)) }
pub fn News.has_waiting(self) -> Bool { @passed < @pieces.size }

// Adds the move if it has just been made, and the tiles whose fate that or the last tick sealed.
pub fn News.gather(edit self, dive: Dive) {
  spec known = old @pieces.size
  claim @pieces.size >= known and @pieces[..known] == old @pieces
  claim @passed == old @passed and @showing == old @showing

  // No tile that's tied or lost is left out, and all that's added is true.
  claim every tile, whereabouts in dive.nursery.tiles {
    if whereabouts is :tied(_) {
      @pieces.any(piece => piece.tile() == tile and piece.is_tying())
    }
  }

  claim every tile in 0..dive.nursery.tiles.size {
    if dive.mishap_of(tile) is not none { @pieces.any(piece => piece.tile() == tile) }
  }

  claim if dive.move_made is not none { @pieces.any(piece => piece is :of_move(_)) }
  claim every i in known..@pieces.size { is_true(@pieces[i], dive) }
  claim every i in known + 1..@pieces.size { goes_before(@pieces[i - 1], @pieces[i]) }

  is_by_move = @gather_move(dive)
  @gather_tied(dive)
  @gather_lost(dive, is_by_move)
}

// Returns true if the move has just been made.
fn News.gather_move(edit self, dive: Dive) -> Bool {
  if @tells_of_move() { return false }
  move = dive.move_made else return false
  @pieces.push(:of_move(move))
  true
}

fn News.gather_tied(edit self, dive: Dive) {
  spec known = old @pieces.size

  for tile, whereabouts in dive.nursery.tiles {
    invariant every earlier in 0..tile {
      if dive.nursery.tiles[earlier] is :tied(_) {
        @pieces.any(piece => piece.tile() == earlier and piece.is_tying())
      }
    }

    invariant every i in known..@pieces.size {
      @pieces[i] is :of_tile(earlier, :tied(_)) and earlier < tile
    }

    :tied(errand) = whereabouts else continue
    if not @tells_of_tying(tile) { @pieces.push(:of_tile(tile, :tied(errand.slot))) }
  }
}

fn News.gather_lost(edit self, dive: Dive, is_by_move: Bool) {
  spec known = old @pieces.size

  for tile in 0..dive.nursery.tiles.size {
    invariant every earlier in 0..tile {
      if dive.mishap_of(earlier) is not none { @pieces.any(piece => piece.tile() == earlier) }
    }

    invariant every i in known..@pieces.size {
      @pieces[i] is :of_tile(earlier, _) and earlier < tile
    }

    if @tells_of(tile) { continue }
    mishap = dive.mishap_of(tile) else continue
    is_crowded_out = mishap == :frame_full and was_waiting(dive, tile, is_by_move)
    @pieces.push(:of_tile(tile, if is_crowded_out { :crowded_out } else { :landed_lost(mishap) }))
  }
}

// Whether a tile that has just been lost was already lying on the sand, with a hope of a slot.
// `is_by_move` says that it's the move, and not a tick, that has just happened.
fn was_waiting(dive: Dive, tile: Int, is_by_move: Bool) -> Bool {
  // A move comes between two ticks, so even a tile that landed in the last one was there before it.
  if is_by_move { return true }

  // A tile that has no slot as it lands is told of in that very tick, so an older one had a hope.
  dive.flights.any(flight => flight.tile == tile and flight.age > flight.landing_age())
}

spec fn is_true(piece: Piece, dive: Dive) -> Bool {
  match piece {
    :of_move(move) => dive.move_made == move
    :of_tile(tile, fate) => 0 <= tile < dive.nursery.tiles.size and match fate {
      :tied(slot) => dive.nursery.tile_in(slot) == tile
      :landed_lost(mishap) => dive.mishap_of(tile) == mishap
      :crowded_out => dive.mishap_of(tile) == :frame_full
    }
  }
}

// Within one instant, the move is first, tied tiles come before lost ones, and then it goes by the
// crate's order.
spec fn goes_before(first: Piece, second: Piece) -> Bool {
  :of_tile(second_tile, second_fate) = second else return false
  :of_tile(first_tile, first_fate) = first else return true
  if (first_fate is :tied(_)) == (second_fate is :tied(_)) {
    first_tile < second_tile
  } else {
    first_fate is :tied(_)
  }
}

// Shows the piece that has waited longest. The latest stays until there's another.
pub fn News.show_next(edit self) {
  claim @pieces == old @pieces
  claim if old @passed < @pieces.size {
    @showing == @pieces[old @passed] and @passed == old @passed + 1
  } else {
    identical(self, old self)
  }

  if not @has_waiting() { return }
  @showing = @pieces[@passed]
  @passed += 1
}

pub fn News.drop_waiting(edit self) {
  claim @pieces == old @pieces and @passed == @pieces.size and @showing == old @showing

  @passed = @pieces.size
}
