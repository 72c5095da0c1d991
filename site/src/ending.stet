// "Grow the reef", which comes by itself when the dive ends.
import page
import ./closing
import ./game

// What the player could have been about to press, at the moment when the dive ended.
// `was_on_control` says that the focus was on one that would lose it.
data Ending { at: MonotonicTime, controls_top: F64?, was_on_control: Bool }

var ending: Ending? = none

fn has_focus(selector: Str) -> Bool {
  Window.find(selector, "").any(((_, is_focused)) => is_focused)
}

// A file's tasks start before the page is drawn again, so the controls can still be measured.
task note_ending {
  run while game.dive.is_over()

  // Toss is above the sliders while it's stuck to an edge of the panel.
  tops = [".sliders", ".toss"].filter_map(control => page.rect(control)?.y)
  was_on_control = has_focus("button:not(.offer), input")
  @ending = Ending { at: Clock.monotonic(), controls_top: tops.min(), was_on_control }
}

fn is_meant_for_another(click: PointerEvent) -> Bool {
  // A dive with no toss was over from its start, so the button didn't come by itself.
  if game.dive.flights.is_empty() { return false }
  last = @ending else return false
  if Clock.monotonic() - last.at >= closing.reaction_time { return false }
  is_by_key = click.click_count == 0
  if is_by_key { return last.was_on_control }
  last.controls_top is some(top) and click.client_y >= top
}

pub view GrowButton() {
  // This is settled once, or the button would take the focus as soon as the move was made.
  var takes_focus = not has_focus(".offer")

  <button
    class="primary large"
    autofocus={@takes_focus}
    on.click={if not is_meant_for_another(event) { closing.begin() }}
  >
    "Grow the reef"
  </button>
}
