// The panel beside the sea, which changes as the dive goes on.
import ./closing
import ./controls { Controls }
import ./crate { Crate, Preferences }
import ./game
import ./report { Report }
import ./rules/coral { summers }
import ./rules/reef { best_total, total_after }
import ./rules/sites
import ./voyage

pub view Panel() {
  <aside class="panel">
    <h2>{game.place.name}</h2>
    if closing.is_showing {
      <Report/>
      <ClosingButtons/>
    } else {
      <Crate/>
      <NextStep/>
      <Tally/>
    }
  </aside>
}

view NextStep() {
  if game.tile_in_hand is some(tile) {
    <Preferences tile={tile}/>
    <Controls/>
    <Legend/>
  } else if game.dive.is_over() {
    <p class="prompt">
      if game.dive.tiles_tied() == game.plots.size {
        "Every slot is filled. "
      } else {
        "The crate is empty. "
      }
      "Now it’s up to the sea."
    </p>
    <button class="primary large" autofocus on.click={closing.begin()}>"Grow the reef"</button>
  } else {
    <p class="prompt">"The crate is empty. Wait for the divers to finish."</p>
  }
}

view Legend() {
  <ul class="legend">
    <li>
      <span class="gold" aria-hidden="true">{best_total(1)}</span>
      "Centimeters that this coral would grow in a slot. Gold is the best."
    </li>
    <li><span class="dome"></span> "A diver fetches whatever lands in here."</li>
  </ul>
}

view Tally() {
  tied = game.dive.tiles_tied()

  <footer>
    <p class="tally">
      "{tied} of {game.plots.size} slots filled, for {total_after(game.plots, summers)} cm"
    </p>
    if tied > 0 and game.tile_in_hand is not none {
      <button class="small" disabled={not game.dive.is_settled()} on.click={closing.begin()}>
        "Grow now"
      </button>
    }
  </footer>
}

view ClosingButtons() {
  <footer class="choices">
    if not game.dive.is_over() {
      <button on.click={closing.leave()}>"Back to the boat"</button>
    }
    if closing.is_playing {
      <button on.click={closing.stop_at(summers)}>"Skip to the end"</button>
    } else {
      <button on.click={voyage.sail_to(game.site_number)}>"Dive again"</button>
      if game.site_number + 1 < sites.all.size {
        <button class="primary" on.click={voyage.sail_to(game.site_number + 1)}>"Next site"</button>
      }
    }
  </footer>
}
