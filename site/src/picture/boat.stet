// The boat, and the planter who stands in it.
import browser
import math { pi }
import /site/src/rules/flight { Aim, Pose, hand_height }
import /site/src/rules/tile { Tile }
import /site/src/rules/vector { Vector }
import ./brush { Pen, dot, line, oval, placed, polygon }
import ./tiles
import ./water { surface_at }

const skin = "#b9774e"

pub fn draw(pen: Pen, aim: Aim, tile: Tile?, swing_left: F64, seconds: F64) {
  slope = surface_at(aim.boat_x + 1.0, seconds) - surface_at(aim.boat_x - 1.0, seconds)
  placed(pen, Vector { x: aim.boat_x, y: 0.5 * surface_at(aim.boat_x, seconds) }, () => {
    pen.rotate(0.25 * slope)
    pen.scale(aim.side(), 1)
    draw_planter(pen, (pi * swing_left).sin())
    draw_hull(pen)
  })

  if tile is some(held) and swing_left == 0.0 {
    tiles.draw(pen, held, Pose { position: aim.hand(), tilt: aim.tilt() }, side: aim.side())
  }
}

fn draw_planter(pen: Pen, swing: F64) {
  (x, y) = (-0.6 + 0.12 * swing, -1.16)
  line(pen, [(-0.78, -0.3), (-0.66, -0.72), (-0.48, -0.3)], 0.16, "#27496d")
  line(pen, [(-0.66, -0.76), (x, y)], 0.3, "#ffffff")
  dot(pen, x + 0.04, y - 0.3, 0.15, skin)
  oval(pen, x + 0.03, y - 0.43, 0.16, 0.13, "#f2c661")
  line(pen, [(x - 0.24, y - 0.37), (x + 0.32, y - 0.4)], 0.06, "#e0a93e")
  elbow = (-0.3 + 0.1 * swing, -0.98 - 0.4 * swing)
  line(pen, [(x + 0.03, y + 0.03), elbow, (0.0, 0.08 - hand_height - 0.6 * swing)], 0.09, skin)
}

fn draw_hull(pen: Pen) {
  polygon(pen, [(0.12, -0.62), (0.72, -0.62), (0.72, -0.3), (0.12, -0.3)], "#b98a55")
  line(pen, [(0.12, -0.54), (0.72, -0.54)], 0.025, "#8a6238")
  line(pen, [(-1.42, -0.5), (-1.42, 0.3)], 0.07, "#33424f")
  line(pen, [(-1.5, -0.56), (-1.34, -0.56)], 0.24, "#33424f")

  pen.fill_style = "#ee6048"
  pen.begin_path()
  pen.move_to(-1.35, -0.42)
  pen.quadratic_curve_to(0.3, -0.3, 1.45, -0.56)
  pen.quadratic_curve_to(1.2, 0.24, 0.5, 0.26)
  pen.line_to(-1.2, 0.24)
  pen.fill()
  line(pen, [(-1.35, -0.42), (-0.4, -0.38), (0.5, -0.42), (1.45, -0.56)], 0.09, "#fff6e6")
  dot(pen, 0.95, -0.27, 0.07, "#fff6e6")
  dot(pen, 0.965, -0.27, 0.035, "#33424f")
}
