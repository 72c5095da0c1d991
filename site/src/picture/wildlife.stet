// The animals that come to the reef. The more it has grown, the more of them there are.
import browser
import /site/src/rules/coral { summers }
import /site/src/rules/growing { Plot, stars_for, total_after }
import /site/src/rules/site { position_of }
import /site/src/rules/vector { Vector, ease }
import ./brush { Pen, dot, line, oval, placed, polygon, scatter }
import ./camera { Bounds }
import ./colonies { progress_of }

table Fish  | body: Str | fins: Str | stripe: Str? | length: F64 | plumpness: F64 {
  clown     | "#ff8a2b" | "#ffb15e" | "#ffffff"    | 0.17        | 0.55
  tang      | "#2f55e8" | "#ffe03f" | none         | 0.22        | 0.62
  butterfly | "#ffe03f" | "#fff6c9" | "#22304a"    | 0.2         | 0.75
  anthias   | "#ff7fae" | "#ffc2a1" | none         | 0.15        | 0.42
  sardine   | "#d5f1f7" | "#a9d8e6" | none         | 0.15        | 0.26
}

const residents = [Fish.clown, Fish.tang, Fish.butterfly, Fish.anthias]
const fish_per_colony = 5

pub fn draw(pen: Pen, bounds: Bounds, plots: [Plot], years: F64, seconds: F64) {
  for number, plot in plots {
    progress = progress_of(plot, years)
    for fish in 0..fish_per_colony {
      first_seen = 0.1 + 0.2 * F64(fish)
      pen.global_alpha = ease(progress, first_seen, first_seen + 0.08)
      if progress <= first_seen { break }
      draw_resident(pen, position_of(plot.slot.spot), number * fish_per_colony + fish, seconds)
    }
  }

  // A school of fish comes to a reef that earns two stars, and a turtle to one that earns three.
  stars = stars_for(total_after(plots, summers), plots.size)
  pen.global_alpha = 0.8 * ease(years, 3.3, 3.8)
  if stars >= 2 { draw_school(pen, bounds, seconds) }
  pen.global_alpha = ease(years, 4.2, 4.7)
  if stars >= 3 { draw_turtle(pen, seconds) }
  pen.global_alpha = 1
}

// A resident circles above its colony.
fn draw_resident(pen: Pen, home: Vector, seed: Int, seconds: F64) {
  turn = seconds * (0.3 + 0.35 * scatter(seed, 71)) + 40.0 * scatter(seed, 72)
  x = home.x + (0.8 + 1.6 * scatter(seed, 73)) * turn.sin()
  y = home.y - 0.7 - min(2.2, home.y - 1.4) * scatter(seed, 74) + 0.2 * (turn * 1.7).sin()
  facing = (3.0 * turn.cos()).clamp(-1.0, 1.0)
  draw_fish(pen, residents[seed % residents.size], Vector { x, y }, facing, seconds + F64(seed))
}

fn draw_school(pen: Pen, bounds: Bounds, seconds: F64) {
  lead = bounds.right + 1.0 - (seconds * 0.9).floor_mod(bounds.width() + 6.0)
  for fish in 0..34 {
    behind = scatter(fish, 75)
    x = lead + 4.0 * behind
    thickness = 1.3 * (behind * (1.0 - behind)).sqrt()
    y = 1.5 + 0.35 * (x * 0.6).sin() + thickness * (2.0 * scatter(fish, 76) - 1.0)
    draw_fish(pen, :sardine, Vector { x, y }, -1.0, seconds + F64(fish))
  }
}

// `facing` runs from -1 to 1, and a fish looks thin as it turns.
fn draw_fish(pen: Pen, fish: Fish, position: Vector, facing: F64, seconds: F64) {
  placed(pen, position, () => {
    pen.scale(fish.length * facing, fish.length)
    tail = -1.55 + 0.15 * (seconds * 9.0).sin()
    polygon(pen, [(-0.7, 0.0), (tail, -0.5), (tail + 0.15, 0.0), (tail, 0.5)], fish.fins)
    oval(pen, -0.15, -0.6 * fish.plumpness, 0.55, 0.6 * fish.plumpness, fish.fins)
    oval(pen, 0.0, 0.0, 1.0, fish.plumpness, fish.body)
    if fish.stripe is some(color) { oval(pen, 0.15, 0.0, 0.14, 0.97 * fish.plumpness, color) }
    dot(pen, 0.6, -0.08, 0.1, "#14243c")
  })
}

fn draw_turtle(pen: Pen, seconds: F64) {
  turn = seconds * 0.09
  stroke_angle = 0.55 * (seconds * 1.6).sin()
  placed(pen, Vector { x: 10.5 + 4.5 * turn.sin(), y: 2.3 + 0.3 * (seconds * 0.4).sin() }, () => {
    pen.scale((8.0 * turn.cos()).clamp(-1.0, 1.0), 1)
    oval(pen, -0.66, 0.17, 0.24, 0.08, "#8fbf8a", tilt: -0.4 + 0.3 * stroke_angle)
    line(pen, [(0.45, 0.05), (0.75, -0.02)], 0.17, "#a5d196")
    oval(pen, 0.85, -0.05, 0.19, 0.135, "#a5d196")
    dot(pen, 0.91, -0.09, 0.025, "#14243c")
    oval(pen, 0.0, 0.08, 0.6, 0.16, "#efe3b0")
    oval(pen, 0.0, -0.08, 0.63, 0.24, "#6b6a32")
    for x in [-0.34, 0.0, 0.34] { oval(pen, x, -0.15 + 0.15 * x.abs(), 0.15, 0.11, "#9a8f45") }
    pen.translate(0.36, 0.1)
    pen.rotate(2.3 + stroke_angle)
    oval(pen, 0.3, 0.0, 0.4, 0.11, "#a5d196")
  })
}
