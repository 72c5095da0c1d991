// The canvas that shows the sea, and what lies over it.
import browser
import tab
import ./chart { Chart }
import ./closing
import ./dragging
import ./game
import ./picture/camera
import ./picture/scene
import ./tapping
import ./wording

// A piece of news gets two seconds, and a little more for the frame that draws it.
const reading_time = 2.25s

fn animate(canvas: HTMLCanvasElement) {
  pen = canvas.get_context("2d") else return
  loop {
    now = await Window.next_frame()

    // For someone who asks for less motion, the scenery and the camera hold still.
    is_calm = Window.matches_media("(prefers-reduced-motion: reduce)")
    seconds = if is_calm { 0.0 } else { now / 1000.0 }
    camera.match_screen(canvas)
    if closing.years is some(years) {
      scene.draw_reef(
        pen,
        game.dive,
        game.visit.sand,
        years,
        seconds,
        closing.is_playing and not is_calm,
      )
    } else {
      scene.draw_dive(
        pen, game.dive, game.visit.sand, game.aim, game.tile_in_hand, game.foreseen, seconds,
      )
    }
  }
}

// `is_covered` says that a dialog is open over the stage.
pub view Stage(is_covered: Bool) {
  <div class="sea">
    <div class="stage">
      <canvas
        role="img"
        aria-label="{game.place.name}, seen from the side"
        on.mount={await animate(element)}
      ></canvas>
      if not closing.is_showing {
        <div
          class="chart"
          on.mount={dragging.forget()}
          on.pointerdown={dragging.begin(event)}
          on.pointermove={if not tapping.follow(event) { dragging.follow(event) }}
          on.pointerup={
            tapping.end(event)
            dragging.end(event)
          }
          on.pointercancel={
            tapping.cancel(event)
            dragging.end(event)
          }
        >
          <Chart/>
        </div>
      }
    </div>
    if closing.is_showing {
      <p class="season" role="status">{wording.summer_title(closing.summers_done)}</p>
    } else {
      <NewsLine is_covered={is_covered}/>
    }
  </div>
}

view NewsLine(is_covered: Bool) {
  // Nobody can read the news in a hidden tab, and a dialog keeps it from a screen reader too.
  task move_on {
    run while tab.visible and not is_covered

    loop {
      await sleep(reading_time)
      await until game.news.has_waiting()
      game.show_next_news()
    }
  }

  <p class="news" role="status">
    if game.news.showing is some(piece) {
      // Each piece is a new element, so that it's announced even if its words repeat the last's.
      <span key={piece.tile()}>{wording.news_of(piece, game.dive)}</span>
    } else if game.visit.number > 1 {
      {wording.opening_text(game.visit)}
    } else {
      {game.place.briefing}
    }
  </p>
}
