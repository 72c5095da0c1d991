// The cuttings that are tied to the frames, and the colonies that they grow into.
import browser
import /site/src/rules/colony { size_of }
import /site/src/rules/coral { best_growth }
import /site/src/rules/growing { Plot, best_visit_growth }
import /site/src/rules/site { position_of }
import /site/src/rules/vector { Vector, ease, mix }
import ./brush { Pen, line, placed }
import ./corals { Look }
import ./tiles

// Colonies are drawn much larger than life, so that they show from the boat.
const grown_size = 2.0

// A plot's size, where 1 is one visit's best growth. Corals grow in the middle of a year.
pub fn progress_of(plot: Plot, years: F64) -> F64 {
  summers_grown = years.floor() + ease(years.floor_mod(1.0), 0.1, 0.9)
  (F64(size_of(plot.colony)) + F64(plot.growth_after(1)) * summers_grown) / F64(best_visit_growth)
}

// How many meters high a colony is drawn. Past 50 cm that rises slowly, to spare its neighbors.
pub fn drawn_size(progress: F64) -> F64 {
  mix(tiles.cutting_size, grown_size, min(progress, 1.0)) + 0.7 * max(progress - 1.0, 0.0)
}

pub fn draw(pen: Pen, plots: [Plot], years: F64, seconds: F64) {
  for number, plot in plots {
    colony = plot.colony else continue
    progress = progress_of(plot, years)
    health = F64(plot.growth_after(1)) / F64(best_growth)
    look = Look {
      seed: number,
      maturity: min(progress, 1.0),
      health: if colony.size > 0 { health } else { mix(1.0, health, ease(years, 0.0, 2.0)) },
      sway: (seconds * 0.9 + F64(number)).sin(),
    }

    placed(pen, position_of(plot.slot.spot), () => {
      corals.draw(pen, colony.tile.coral, Vector { y: -0.04 }, drawn_size(progress), look)
      tiles.draw_plate(pen, colony.tile.shape)
      for x in [-0.18, 0.18] { line(pen, [(x, -0.05), (x, 0.17)], 0.04, "#ffd23f") }
    })
  }
}
