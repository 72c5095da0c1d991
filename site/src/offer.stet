// The button that offers to move a colony.
import ./game

// While there's no offer, a note keeps its place, so that the controls below don't jump.
pub view Offer() {
  if game.offer is some(move) {
    <button class="offer" on.click={game.make_move(move)}>
      <b>"Move {move.coral.label.lower_ascii()} to slot {move.to + 1}. "</b>
      "It would grow {move.growth_there} cm, not {move.growth_here}."
    </button>
  } else if game.visit.stayed.any(colony => colony is not none) {
    <p class="no-offer">
      if game.dive.move_made is none {
        "No move would add growth."
      } else {
        "You’ve made your move."
      }
    </p>
  }
}

pub fn has_focus() -> Bool {
  Window.find(".offer", "").any(((_, is_focused)) => is_focused)
}
