// The cuttings that are tied to the frames, and the colonies that they grow into.
import browser
import /site/src/rules/coral { best_growth }
import /site/src/rules/dive { Dive }
import /site/src/rules/reef { Plot, best_total }
import /site/src/rules/site { position_of }
import /site/src/rules/vector { Vector, ease, mix }
import ./brush { Pen, line, placed }
import ./corals { Look }
import ./tiles

// Colonies are drawn much larger than life, so that they show from the boat.
const largest_size = 2.0

// How far a plot has come toward the best growth, from 0 to 1. Corals grow in the middle of a year.
pub fn progress_of(plot: Plot, years: F64) -> F64 {
  summers_grown = years.floor() + ease(years.floor_mod(1.0), 0.1, 0.9)
  F64(plot.growth_after(1)) * summers_grown / F64(best_total(1))
}

pub fn draw(pen: Pen, dive: Dive, plots: [Plot], years: F64, seconds: F64) {
  for number, plot in plots {
    tile = dive.site.crate[dive.nursery.tile_in(number) else continue]
    progress = progress_of(plot, years)
    health = F64(plot.growth_after(1)) / F64(best_growth)
    look = Look {
      seed: number,
      maturity: progress,
      health: mix(1.0, health, ease(years, 0.0, 2.0)),
      sway: (seconds * 0.9 + F64(number)).sin(),
    }

    placed(pen, position_of(plot.slot.spot), () => {
      size = mix(tiles.cutting_size, largest_size, progress)
      corals.draw(pen, tile.coral, Vector { y: -0.04 }, size, look)
      tiles.draw_plate(pen, tile.shape)
      for x in [-0.18, 0.18] { line(pen, [(x, -0.05), (x, 0.17)], 0.04, "#ffd23f") }
    })
  }
}
