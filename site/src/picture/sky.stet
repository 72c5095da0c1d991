import browser
import math
import /site/src/rules/site { Weather }
import ./weather { sky_colors }
import ./brush { Pen, dot, fade, oval, scatter }
import ./camera { Bounds }

pub fn draw(pen: Pen, bounds: Bounds, weather: Weather, seconds: F64) {
  pen.fill_style = fade(pen, -4.5, 0.0, sky_colors(weather))
  pen.fill_rect(bounds.left, bounds.top, bounds.width(), 0.5 - bounds.top)
  for ring in 0..4 {
    dot(pen, 8.0, -2.5, 0.5 + 0.28 * F64(ring), "rgb(255 250 220 / 0.22)")
  }

  dot(pen, 8.0, -2.5, 0.42, "#fffdf0")
  for number in 0..5 { draw_cloud(pen, bounds, number, seconds) }
  draw_islands(pen)
}

fn draw_cloud(pen: Pen, bounds: Bounds, number: Int, seconds: F64) {
  span = bounds.width() + 6.0
  drift = seconds * (0.03 + 0.04 * scatter(number, 1))
  x = bounds.left - 3.0 + (F64(number) * span / 5.0 + drift).floor_mod(span)
  y = -1.3 + (bounds.top + 1.7) * scatter(number, 2)
  size = 0.55 + 0.5 * scatter(number, 3)
  pen.fill_style = "rgb(255 255 255 / 0.7)"
  pen.begin_path()
  for (across, radius) in [(-0.8, 0.3), (-0.3, 0.55), (0.35, 0.42), (0.85, 0.24)] {
    pen.arc(x + across * size, y, radius * size, math.pi, 0)
  }

  pen.fill()
}

fn draw_islands(pen: Pen) {
  haze = "rgb(60 130 150 / 0.3)"
  oval(pen, 0.4, 0.2, 2.6, 0.75, haze)
  oval(pen, 2.6, 0.2, 1.8, 0.5, haze)
  oval(pen, 18.6, 0.2, 2.2, 0.48, haze)
}
