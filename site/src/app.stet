import ./game
import ./stage { Stage }

view Page() {
  <main class="game dark">
    <header class="top">
      <h1>"Flutter Down to the Reef"</h1>
    </header>
    <Stage/>
    <aside class="panel">
      <h2>{game.dive.site.name}</h2>
    </aside>
  </main>
}
