// The state of the closing scene, in which five summers pass.
import ./game
import ./late_presses
import ./logbook/best_scores
import ./logbook/kept_reefs
import ./rules/coral { Summer, summers }
import ./rules/growing { total_after }
import ./sound

const seconds_per_summer = 3.6

// The time since the dive, which is none until the scene begins.
pub var years: F64? = none
pub var is_playing = false

pub live is_showing = @years is not none
pub live summers_done: Summer = (@years else 0.0).floor().to_int_clamped(0, summers)

// The reef as it will be after all five summers.
pub live grown_reef = game.visit.grow(game.plots, summers)

// The reef never grows while a tile is still on its way.
tested claim not @is_showing or game.dive.is_settled()

pub fn begin() {
  if not game.dive.is_settled() { return }
  if game.visit.number == 1 {
    best_scores.record(game.place, total_after(game.plots, summers))
  }

  kept_reefs.keep_if_best(game.place, @grown_reef)
  game.drop_waiting_news()
  @years = 0.0
  @is_playing = true
}

pub fn stop_at(summer: Summer) {
  @years = F64(summer)
  @is_playing = false
}

pub fn leave() {
  @years = none
  @is_playing = false
}

task pass_time {
  run while @is_playing

  var last_frame = await Window.next_frame()
  while @years is some(before) and before < F64(summers) {
    now = await Window.next_frame()
    passed = game.seconds_between(last_frame, now) / seconds_per_summer
    summers_before = @summers_done
    @years = @years.map(years => min(years + passed, F64(summers)))
    if @summers_done > summers_before { sound.chime(@summers_done + 3) }
    last_frame = now
  }

  @is_playing = false
  late_presses.note_summers_over()
}
