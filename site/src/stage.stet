// The canvas that shows the sea, and what lies over it.
import browser
import ./chart { Chart }
import ./closing
import ./dragging
import ./game
import ./picture/camera
import ./picture/scene
import ./wording

fn animate(canvas: HTMLCanvasElement) {
  pen = canvas.get_context("2d") else return
  loop {
    now = await Window.next_frame()

    // For someone who asks for less motion, the scenery and the camera hold still.
    is_calm = Window.matches_media("(prefers-reduced-motion: reduce)")
    seconds = if is_calm { 0.0 } else { now / 1000.0 }
    camera.match_screen(canvas)
    if closing.years is some(years) {
      scene.draw_reef(pen, game.dive, years, seconds, closing.is_playing and not is_calm)
    } else {
      scene.draw_dive(pen, game.dive, game.aim, game.tile_in_hand, game.foreseen, seconds)
    }
  }
}

pub view Stage() {
  <div class="sea">
    <div class="stage">
      <canvas
        role="img"
        aria-label="{game.place.name}, seen from the side"
        on.mount={await animate(element)}
      ></canvas>
      if not closing.is_showing {
        <div
          class="chart"
          on.mount={dragging.forget()}
          on.pointerdown={dragging.begin(event)}
          on.pointermove={dragging.follow(event)}
          on.pointerup={dragging.end(event)}
          on.pointercancel={dragging.end(event)}
        >
          <Chart/>
        </div>
      }
    </div>
    if closing.is_showing {
      <p class="season" role="status">{wording.summer_title(closing.summers_done)}</p>
    } else {
      <p class="news" role="status">{game.news}</p>
    }
  </div>
}
