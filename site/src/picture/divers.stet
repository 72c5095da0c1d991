import browser
import math { tau }
import /site/src/rules/dive { Dive }
import /site/src/rules/diver { Diver }
import /site/src/rules/flight { Pose }
import /site/src/rules/vector { Vector }
import ./brush { Pen, dot, line, oval, placed, polygon, scatter, stroke }
import ./tiles

const wetsuit = "#14243c"
const far_limb = "#0e3557"
const gear_colors: List<Text> = ["#ffd23f", "#ff7d5c", "#8ef0d0", "#f8a8e0"]

pub fn draw(pen: Pen, dive: Dive, seconds: F64) {
  for number, diver in dive.divers {
    // Each diver keeps their own time, so that they don't kick in step.
    own_time = seconds + 1.7 * F64(number)
    draw_diver(pen, diver, gear_colors[number % gear_colors.size], own_time)
    draw_bubbles(pen, diver.hands + Vector { x: -0.3 * diver.facing, y: -0.6 }, own_time)
    if diver.held_tile() is some(tile) {
      wiggle = if diver.chore is :tying(_, _) { 0.12 * (seconds * 16.0).sin() } else { 0.0 }
      tiles.draw(pen, dive.site.crate[tile], Pose { position: diver.hands, tilt: wiggle })
    }
  }
}

// The origin is at the hands, and the body trails up and away behind them, clear of the sand.
fn draw_diver(pen: Pen, diver: Diver, gear: Str, seconds: F64) {
  is_swimming = diver.chore is :collecting(_) | :carrying(_)
  kick = if is_swimming { 0.17 * (seconds * 8.0).sin() } else { 0.08 * (seconds * 2.4).sin() }
  placed(pen, diver.hands, () => {
    pen.scale(max(diver.facing.abs(), 0.15).copysign(diver.facing), 1)
    pen.rotate(0.2 + 0.04 * (seconds * 0.9).sin())
    draw_leg(pen, -kick, far_limb, gear)
    line(pen, [(-0.62, -0.56), (-1.08, -0.56)], 0.19, gear)
    line(pen, [(-0.56, -0.36), (-1.1, -0.36)], 0.27, wetsuit)
    line(pen, [(-0.84, -0.64), (-0.84, -0.24)], 0.04, "#51708f")
    draw_leg(pen, kick, wetsuit, gear)
    line(pen, [(-0.56, -0.33), (-0.4, -0.07), (-0.1, -0.02)], 0.1, wetsuit)
    dot(pen, -0.06, -0.01, 0.06, "#e7b48c")
    draw_head(pen, gear)
  })
}

fn draw_leg(pen: Pen, kick: F64, color: Str, fin: Str) {
  ankle = (-1.72, -0.42 + kick)
  line(pen, [(-1.1, -0.35), (-1.42, -0.32 + kick * 0.5), ankle], 0.14, color)
  polygon(
    pen,
    [ankle, (-2.15, -0.58 + kick * 2.0), (-2.12, -0.36 + kick * 2.0), (-1.7, -0.35 + kick)],
    fin,
  )
}

fn draw_head(pen: Pen, gear: Str) {
  dot(pen, -0.32, -0.44, 0.15, wetsuit)
  dot(pen, -0.26, -0.4, 0.1, "#e7b48c")
  oval(pen, -0.21, -0.45, 0.085, 0.06, "#c8f6ff", tilt: 0.3)
  stroke(pen, 0.025, gear)
  dot(pen, -0.22, -0.31, 0.04, "#51708f")
}

fn draw_bubbles(pen: Pen, mouth: Vector, seconds: F64) {
  for bubble in 0..6 {
    part = (seconds / 3.2 - 0.05 * F64(bubble)).floor_mod(1.0)
    x = mouth.x + 0.25 * part * (part * 9.0 + F64(bubble) * 2.0).sin()
    pen.begin_path()
    pen.arc(
      x,
      mouth.y - min(2.2, mouth.y) * part,
      0.025 + 0.07 * part * scatter(bubble, 51),
      0,
      tau,
    )
    stroke(pen, 0.018, "rgb(255 255 255 / {0.7 * (1.0 - part)})")
  }
}
