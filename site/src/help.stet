// How to play, and a guide to the corals.
import widgets/dialog
import widgets/shortcuts
import ./crate { Likes }
import ./keys
import ./portraits { CoralPortrait }
import ./rules/colony { planting_out_size }
import ./rules/coral { Coral, best_growth, least_growth, loss_per_light_step, loss_per_meter }
import ./rules/tide { Tide }

pub view Help(on.close) {
  <dialog.Dialog class="wide-dialog" aria-label="How to play" on.close={on.close()}>
    <header>
      <h2>"How to play"</h2>
      <button class="ghost" on.click={on.close()}>"Close"</button>
    </header>
    <ol>
      <li>
        <strong>"Aim. "</strong>
        "Pick a tile from the crate. Drag the sea to move the boat, drag the knob to set the "
        "angle, and add some spin. The dots show the tile’s true path, down to where the water "
        "turns murky. The bright band marks the depths that the coral likes."
      </li>
      <li>
        <strong>"Toss. "</strong>
        "Each diver takes the nearest tile that has landed inside the dashed circle, and ties "
        "it to the empty slot that’s closest to where it lay. A slot holds just one coral."
      </li>
      <li class="growth-rule">
        <strong>"Grow. "</strong>
        "A cutting gains {best_growth} cm a summer in the depth and light that it likes. It loses "
        "{loss_per_meter} for each meter, or part of one, outside its range, and "
        "{loss_per_light_step} for each step between sun, dapple and shade. It always gains "
        "at least {least_growth}."
      </li>
      <li class="keeping-rule">
        <strong>"Keep. "</strong>
        "Each site keeps one reef in this browser: the one from the highest visit, then the "
        "largest, then the earliest. A reef’s size is the sum of its colonies’ sizes."
      </li>
      <li class="return-rule">
        <strong>"Return. "</strong>
        "Choose Return, in Sites or after the summers, to visit the kept reef with a full crate. "
        "Colonies of {planting_out_size} cm or more are planted out on white plinths on the sand, "
        "and keep their size. Smaller ones stay in their slots, with a white tag, and grow on. "
        "A visit’s score is the growth on the frames. Choosing a site itself starts visit 1, "
        "and only that sets its best. Start over and Dive again replay the same visit."
      </li>
      <li class="move-rule">
        <strong>"Move. "</strong>
        "Once in each return visit, you can move a colony that stayed to an empty slot. The green "
        "button offers the move that adds the most growth, if any does, and the picture marks both "
        "slots. It needs no diver and no tile, and the colony keeps its size. If it empties a slot "
        "within reach of a lost tile, the diver fetches that tile after all. Start over and Dive "
        "again put the colony back, and give you the move again."
      </li>
      <li class="tide-rule">
        <strong>"Mind the tide. "</strong>
        "Visit 2 is at flood, which adds {Tide.flood.push} cm/s toward the right to every current. "
        "Visit 3 is at ebb, which adds {-Tide.ebb.push} toward the left. Visit 4 has the usual "
        "currents, and so on round."
      </li>
    </ol>
    <ul class="corals" aria-label="Corals">
      for coral in Coral.all {
        <li>
          <CoralPortrait coral={coral}/>
          <div><h3>{coral.label}</h3><Likes coral={coral}/></div>
        </li>
      }
    </ul>
    <shortcuts.Sheet commands={keys.commands} class="keys wide-only"/>
  </dialog.Dialog>
}
