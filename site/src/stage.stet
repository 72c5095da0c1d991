// The canvas that shows the sea.
import browser
import ./chart { Chart }
import ./dragging
import ./game
import ./picture/camera
import ./picture/scene

fn animate(canvas: HTMLCanvasElement) {
  pen = canvas.get_context("2d") else return
  loop {
    now = await Window.next_frame()
    camera.match_screen(canvas)
    scene.draw_dive(pen, game.dive, game.aim, game.tile_in_hand, game.foreseen, now / 1000.0)
  }
}

pub view Stage() {
  <div class="stage">
    <canvas
      role="img"
      aria-label="{game.place.name}, seen from the side"
      on.mount={await animate(element)}
    ></canvas>
    <div
      class="chart"
      on.pointerdown={dragging.begin(event)}
      on.pointermove={dragging.follow(event)}
      on.pointerup={dragging.end(event)}
      on.pointercancel={dragging.end(event)}
    >
      <Chart/>
    </div>
    <p class="news" role="status">{game.news}</p>
  </div>
}
