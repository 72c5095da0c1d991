// Just after the panel changes by itself, a click or a key may be meant for what was there before.
// The buttons that come with such a change ask here whether to take it.
import ./controls
import ./game
import ./offer

// This is half a second, and a little more for the frame that draws the change.
const reaction_time = 600ms

// When a dive is over, "Grow the reef" takes the place of the controls, and the focus too.
// `controls_top` is where they began, and `took_focus` says that a control had the focus to lose.
// When the summers are over, buttons that start a visit take the place of "Skip to the end".
type Change = dive_over(controls_top: F64?, took_focus: Bool) | summers_over

// A change that the player hasn't yet had time to see.
var unseen: Change? = none

action note(change: Change) {
  restart if running

  @unseen = change
  await sleep(reaction_time)
  @unseen = none
}

pub fn note_summers_over() { note(:summers_over) }

// A file's tasks start before the page is drawn again, so the controls can still be measured.
task watch_dive {
  restart on game.dive.is_played_out()

  if game.dive.is_played_out() {
    is_on_control = Window.find("button, input", "").any(((_, is_focused)) => is_focused)
    note(:dive_over(controls.top(), is_on_control and not offer.has_focus()))
  } else if @unseen is :dive_over(_, _) {
    // That dive has been left, or a move has given a diver more to do.
    @unseen = none
  }
}

pub live is_too_soon_for_a_visit = @unseen is :summers_over

pub fn is_too_soon_to_grow(click: PointerEvent) -> Bool {
  some(:dive_over(controls_top, took_focus)) = @unseen else return false
  is_by_key = click.click_count == 0
  if is_by_key { took_focus } else { controls_top is some(top) and click.client_y >= top }
}
