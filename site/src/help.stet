// How to play, and a guide to the corals.
import widgets/dialog
import widgets/shortcuts
import ./crate { Likes }
import ./keys
import ./portraits { CoralPortrait }
import ./rules/coral { Coral, best_growth, least_growth, loss_per_light_step, loss_per_meter }

pub view Help(on.close) {
  <dialog.Dialog class="wide-dialog" aria-label="How to play" on.close={on.close()}>
    <header>
      <h2>"How to play"</h2>
      <button class="ghost" on.click={on.close()}>"Close"</button>
    </header>
    <ol>
      <li>
        <strong>"Aim. "</strong>
        "Pick a tile from the crate. Drag the sea to move the boat, drag the knob to set the "
        "angle, and add some spin. The dots show the tile’s true path, as far down as you can see."
      </li>
      <li>
        <strong>"Toss. "</strong>
        "Each diver takes the nearest tile that has landed inside the dashed circle, and ties "
        "it to the empty slot that’s closest to where it lay. A slot holds one cutting, for good."
      </li>
      <li class="growth-rule">
        <strong>"Grow. "</strong>
        "A cutting gains {best_growth} cm a summer in the depth and light that it likes. It loses "
        "{loss_per_meter} for each meter, or part of one, outside its range, and "
        "{loss_per_light_step} for each step between sun, dapple and shade. It always gains "
        "at least {least_growth}."
      </li>
    </ol>
    <ul class="corals" aria-label="Corals">
      for coral in Coral.all {
        <li>
          <CoralPortrait coral={coral}/>
          <div><h3>{coral.label}</h3><Likes coral={coral}/></div>
        </li>
      }
    </ul>
    <shortcuts.Sheet commands={keys.commands} class="keys wide-only"/>
  </dialog.Dialog>
}
