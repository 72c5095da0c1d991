// The panel beside the sea, which changes as the dive goes on.
import ./closing
import ./controls { Controls }
import ./crate { Crate, Preferences }
import ./game
import ./late_presses
import ./logbook/kept_reefs
import ./offer { Offer }
import ./report { Report }
import ./rules/coral { summers }
import ./rules/growing { best_visit_growth, total_after }
import ./rules/sites
import ./rules/tide { tide_of }
import ./voyage

pub view Panel() {
  // The panel takes the focus if the offer goes while it has that.
  <aside class="panel" tabindex="-1">
    <hgroup>
      <h2>{game.place.name}</h2>
      <p class="visit">"Visit {game.visit.number}, {tide_of(game.visit.number).label}"</p>
    </hgroup>
    if closing.is_showing {
      <Report/>
      <ClosingButtons/>
    } else {
      <Offer/>
      <Crate/>
      <NextStep/>
      <Tally/>
    }
  </aside>
}

view NextStep() {
  if game.tile_in_hand is some(tile) {
    <Preferences tile={tile}/>
    <Controls/>
    <Legend/>
  } else if game.dive.is_over() {
    <p class="prompt">
      if game.dive.slots_filled() == game.plots.size {
        "Every slot is filled. "
      } else {
        "The crate is empty. "
      }
      "Now it’s up to the sea."
    </p>
    <GrowButton/>
  } else {
    <p class="prompt">"The crate is empty. Wait for the divers to finish."</p>
  }
}

view GrowButton() {
  // This is settled once, or the button would take the focus as soon as the move was made.
  var takes_focus = not offer.has_focus()

  <button
    class="primary large"
    autofocus={@takes_focus}
    on.click={if not late_presses.is_too_soon_to_grow(event) { closing.begin() }}
  >
    "Grow the reef"
  </button>
}

view Legend() {
  <ul class="legend">
    <li>
      <span class="gold" aria-hidden="true">{best_visit_growth}</span>
      "Centimeters that this coral would grow in a slot. Gold is the best."
    </li>
    <li><span class="band"></span> "The bright band marks the depths it likes."</li>
    if game.place.is_murky() {
      <li>
        <span class="murk"></span>
        "The dots stop at the murk, {game.place.sight.to_fixed(1)} m down."
      </li>
    }
    if not game.visit.sand.is_empty() {
      <li><span class="plinth"></span> "A colony that was planted out stands on this."</li>
    }
    <li><span class="dome"></span> "A diver fetches whatever lands in here."</li>
  </ul>
}

view Tally() {
  filled = game.dive.slots_filled()

  <footer class="progress">
    <p class="tally">
      "{filled} of {game.plots.size} slots filled, for {total_after(game.plots, summers)} cm"
    </p>
    if filled > 0 and game.tile_in_hand is not none {
      <button class="small" disabled={not game.dive.is_settled()} on.click={closing.begin()}>
        "Grow now"
      </button>
    }
  </footer>
}

view ClosingButtons() {
  <footer class="choices">
    if not game.dive.is_over() {
      <button on.click={closing.leave()}>"Back to the boat"</button>
    }
    if closing.is_playing {
      <button on.click={closing.stop_at(summers)}>"Skip to the end"</button>
    } else {
      is_held = late_presses.is_too_soon_for_a_visit
      <button disabled={is_held} on.click={voyage.dive_again()}>"Dive again"</button>
      if kept_reefs.at(game.place) is not none {
        <button disabled={is_held} on.click={voyage.sail_to(:kept_reef(game.site_number))}>
          "Return"
        </button>
      }
      if game.site_number + 1 < sites.all.size {
        <button
          class="primary"
          disabled={is_held}
          on.click={voyage.sail_to(:first_visit(game.site_number + 1))}
        >
          "Next site"
        </button>
      }
    }
  </footer>
}
