// The young corals that settle on the sand round a thriving colony. They don't count in the score.
import /site/src/rules/coral { Coral }
import /site/src/rules/growing { Plot }
import /site/src/rules/site { Site, position_of, spot_at }
import /site/src/rules/vector { Vector, ease }
import ./brush { Pen, oval, scatter }
import ./colonies { progress_of }
import ./corals { Look }

// The back row stands behind the frames, and the front row is lower down on the sand.
pub table Row | salt: Int | setback: F64 | size: F64 {
  back        | 61        | 0.08         | 1.25
  front       | 65        | 0.42         | 0.85
}

const per_row = 4

pub fn draw(pen: Pen, place: Site, plots: [Plot], row: Row, years: F64, seconds: F64) {
  for number, plot in plots {
    parent = plot.coral() else continue
    progress = progress_of(plot, years)
    for child in 0..per_row {
      seed = number * per_row + child
      first_seen = 0.2 + 0.15 * F64(child) + 0.1 * scatter(seed, row.salt)
      grown = ease(progress, first_seen, first_seen + 0.35)
      if grown == 0.0 { continue }

      side = if (number + child) % 2 == 0 { 1.0 } else { -1.0 }
      x = position_of(plot.slot.spot).x
        + side * (0.3 + 0.85 * F64(child) + scatter(seed, row.salt + 1))
      foot = Vector { x, y: place.floor_at(x) + row.setback * (0.6 + scatter(seed, row.salt + 2)) }
      size = row.size * grown * (0.5 + 0.5 * scatter(seed, row.salt + 3))
      kind = if child == 0 { parent } else { wild_coral(place, foot, seed + row.salt) }
      oval(pen, foot.x, foot.y, 0.36 * size, 0.08 * size, "rgb(10 48 80 / 0.3)")
      look = Look { seed, maturity: 0.6 * grown, health: 0.85, sway: (seconds + F64(seed)).sin() }
      corals.draw(pen, kind, foot, size, look)
    }
  }
}

// One of the three corals that would do best at this place.
fn wild_coral(place: Site, foot: Vector, seed: Int) -> Coral {
  (depth, light) = (spot_at(foot).depth, place.light_at(foot.x))
  ranked = Coral.all.sorted_by(coral => -coral.growth(depth, light))
  ranked[(3.0 * scatter(seed, 69)).to_int_clamped(0, 2)]
}
