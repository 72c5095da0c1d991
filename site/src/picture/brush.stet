// Small strokes that the rest of the picture is made from.
import browser
import math { tau }
import /site/src/rules/vector { Vector }
import ./camera { Bounds }

pub type Pen = CanvasRenderingContext2D

// A number from 0 to 1 that looks random, and is the same each time for the same arguments.
pub fn scatter(index: Int, salt: Int) -> F64 {
  ((F64(index) * 12.9898 + F64(salt) * 78.233).sin() * 43758.5453).floor_mod(1.0)
}

pub fn dot(pen: Pen, x: F64, y: F64, radius: F64, color: Str) {
  oval(pen, x, y, radius, radius, color)
}

pub fn oval(pen: Pen, x: F64, y: F64, across: F64, down: F64, color: Str, tilt: F64 = 0.0) {
  pen.fill_style = color
  pen.begin_path()
  pen.ellipse(x, y, across, down, tilt, 0, tau)
  pen.fill()
}

pub fn line(pen: Pen, points: [(F64, F64)], width: F64, color: Str) {
  pen.begin_path()
  for (x, y) in points { pen.line_to(x, y) }
  stroke(pen, width, color)
}

pub fn polygon(pen: Pen, points: [(F64, F64)], color: Str) {
  pen.fill_style = color
  pen.begin_path()
  for (x, y) in points { pen.line_to(x, y) }
  pen.fill()
}

pub fn stroke(pen: Pen, width: F64, color: Str) {
  pen.line_width = width
  pen.stroke_style = color
  pen.stroke()
}

// A gradient that runs down from `from` to `to`, through evenly spaced colors.
pub fn fade(pen: Pen, from: F64, to: F64, colors: [Str]) -> CanvasGradient {
  gradient = pen.create_linear_gradient(0, from, 0, to)
  for i, color in colors {
    gradient.add_color_stop(F64(i) / F64(colors.size - 1), color)
  }

  gradient
}

// Begins a path that follows `y_at` from one side of the picture to the other.
pub fn trace_across(pen: Pen, bounds: Bounds, y_at: fn(F64) -> F64) {
  pen.begin_path()
  var x = bounds.left.floor()
  while x < bounds.right + 0.2 {
    pen.line_to(x, y_at(x))
    x += 0.2
  }
}

// Fills from the path that trace_across made down to the bottom of the picture.
pub fn fill_below(pen: Pen, bounds: Bounds) {
  pen.line_to(bounds.right + 1.0, bounds.bottom)
  pen.line_to(bounds.left - 1.0, bounds.bottom)
  pen.fill()
}

// Runs `draw` with the origin at `position`, and then puts the pen back as it was.
pub fn placed(pen: Pen, position: Vector, draw: fn()) {
  pen.save()
  pen.translate(position.x, position.y)
  draw()
  pen.restore()
}
