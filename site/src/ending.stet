// "Grow the reef", which comes by itself when the dive ends.
import page
import ./closing
import ./game

// What the player could have been about to press, at the moment when the dive ended.
data Ending { at: MonotonicTime, controls_top: F64? }

var ending: Ending? = none

// A file's tasks start before the page is drawn again, so the controls can still be measured.
task note_ending {
  run while game.dive.is_over() and not game.dive.flights.is_empty()

  // Toss is above the sliders while it's stuck to an edge of the panel.
  tops = [".sliders", ".toss"].filter_map(control => page.rect(control)?.y)
  @ending = Ending { at: Clock.monotonic(), controls_top: tops.min() }
}

fn is_meant_for_another(click: PointerEvent) -> Bool {
  last = @ending else return false
  if Clock.monotonic() - last.at >= closing.reaction_time { return false }
  last.controls_top is some(top) and click.client_y >= top
}

pub view GrowButton() {
  <button
    class="primary large"
    autofocus
    on.click={if not is_meant_for_another(event) { closing.begin() }}
  >
    "Grow the reef"
  </button>
}
