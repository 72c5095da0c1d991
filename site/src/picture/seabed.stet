import browser
import /site/src/rules/site { Site }
import ./brush { Pen, fade, fill_below, oval, scatter, stroke, trace_across }
import ./camera { Bounds }

// Hazy ridges, far behind the site.
pub fn draw_distance(pen: Pen, bounds: Bounds, place: Site) {
  for ridge in 1..=2 {
    far = F64(ridge)
    pen.fill_style = "rgb(10 70 120 / 0.16)"
    trace_across(pen, bounds, x => {
      lumps = 0.3 * (x * 0.9 + far * 2.0).sin() + 0.1 * (x * 2.7 + far).sin()
      place.floor_at(x - 2.0 * far) * 0.6 + 3.6 - far * 0.9 + lumps
    })

    fill_below(pen, bounds)
  }
}

pub fn draw(pen: Pen, bounds: Bounds, place: Site, seconds: F64) {
  for tuft in 0..46 { draw_seagrass(pen, place, tuft, seconds) }

  pen.fill_style = fade(pen, 2.5, 11.0, ["#f3e2b0", "#cfd2a8", "#8fb3a6", "#5b8c99"])
  trace_across(pen, bounds, x => place.floor_at(x))
  fill_below(pen, bounds)
  for stratum in 1..=4 {
    below = F64(stratum)
    pen.fill_style = "rgb(10 48 80 / {0.1 + 0.07 * below})"
    trace_across(pen, bounds, x => {
      place.floor_at(x) + 0.42 * below.pow(1.45) + 0.07 * below * (x * 1.1 + below * 2.0).sin()
    })

    fill_below(pen, bounds)
  }

  for pebble in 0..110 { draw_pebble(pen, place, pebble) }
}

// Scenery is strewn a little way past both ends of the site.
fn strewn_x(index: Int, salt: Int) -> F64 { -6.0 + 32.0 * scatter(index, salt) }

fn draw_pebble(pen: Pen, place: Site, pebble: Int) {
  x = strewn_x(pebble, 11)
  buried = scatter(pebble, 12).powi(2)
  size = 0.03 + (0.05 + 0.16 * buried) * scatter(pebble, 13)
  color = if pebble % 3 == 0 { "rgb(255 250 230 / 0.2)" } else { "rgb(10 48 80 / 0.16)" }
  oval(pen, x, place.floor_at(x) + 0.15 + 4.0 * buried, size * 1.5, size, color)
}

fn draw_seagrass(pen: Pen, place: Site, tuft: Int, seconds: F64) {
  x = strewn_x(tuft, 14)
  if place.frames.any(frame => (frame.x - x).abs() < frame.half_span() + 0.9) { return }
  floor = place.floor_at(x) + 0.2
  lean = place.current_at(floor) * 0.8
  pen.begin_path()
  for blade in -2..=2 {
    tall = 0.5 + 0.6 * scatter(tuft * 5 + blade, 15)
    sway = lean + 0.1 * F64(blade) + 0.08 * (seconds * 1.3 + F64(tuft + blade)).sin()
    root = x + 0.04 * F64(blade)
    pen.move_to(root, floor)
    pen.quadratic_curve_to(root, floor - tall * 0.6, root + sway * tall, floor - tall)
  }

  stroke(pen, 0.045, if tuft % 2 == 0 { "#2f9c86" } else { "#237f7c" })
}
