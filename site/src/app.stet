import widgets/tooltips
import ./closing
import ./keys
import ./panel { Panel }
import ./stage { Stage }

view Page() {
  <main class="game dark" on.keydown={if not closing.is_showing { keys.press(event) }}>
    <header class="top">
      <h1>"Flutter Down to the Reef"</h1>
    </header>
    <Stage/>
    <Panel/>
    <tooltips.Tooltips/>
  </main>
}
