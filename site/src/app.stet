import widgets/tooltips
import ./controls { Controls }
import ./crate { Crate, Preferences }
import ./game
import ./keys
import ./stage { Stage }

view Page() {
  <main class="game dark" on.keydown={keys.press(event)}>
    <header class="top">
      <h1>"Flutter Down to the Reef"</h1>
    </header>
    <Stage/>
    <aside class="panel">
      <h2>{game.place.name}</h2>
      <Crate/>
      if game.tile_in_hand is some(tile) {
        <Preferences tile={tile}/>
        <Controls/>
      }
    </aside>
    <tooltips.Tooltips/>
  </main>
}
