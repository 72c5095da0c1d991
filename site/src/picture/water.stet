// The sea itself, with the specks and arrows that show how each layer moves.
import browser
import /site/src/rules/site { Site, Weather }
import ./weather { water_colors }
import ./brush { Pen, fade, fill_below, line, oval, scatter, stroke, trace_across }
import ./camera { Bounds }

// The height of the waves, which are only for show.
pub fn surface_at(x: F64, seconds: F64) -> F64 {
  0.05 * (x * 1.3 - seconds * 1.4).sin() + 0.03 * (x * 2.9 + seconds * 1.9).sin()
}

pub fn draw(pen: Pen, bounds: Bounds, weather: Weather, seconds: F64) {
  pen.fill_style = fade(pen, 0.0, 11.0, water_colors(weather))
  trace_across(pen, bounds, x => surface_at(x, seconds))
  fill_below(pen, bounds)
  draw_sunbeams(pen, bounds, seconds)
}

// This goes in front of the boat, so that its hull sits in the water.
pub fn draw_surface(pen: Pen, bounds: Bounds, seconds: F64) {
  pen.fill_style = fade(pen, 0.0, 0.9, ["rgb(130 225 225 / 0.5)", "rgb(60 195 207 / 0)"])
  trace_across(pen, bounds, x => surface_at(x, seconds))
  fill_below(pen, Bounds { ..bounds, bottom: 0.9 })
  trace_across(pen, bounds, x => surface_at(x, seconds))
  stroke(pen, 0.05, "rgb(255 255 255 / 0.85)")
}

fn draw_sunbeams(pen: Pen, bounds: Bounds, seconds: F64) {
  pen.fill_style = fade(pen, 0.0, 9.0, ["rgb(255 255 225 / 0.17)", "rgb(255 255 225 / 0)"])
  for beam in 0..11 {
    x = bounds.left + bounds.width() * (F64(beam) + scatter(beam, 4)) / 11.0
    half = 0.1 + 0.35 * scatter(beam, 5)
    spread = (x - 8.0) * 0.08 + 0.3 * (seconds * 0.3 + F64(beam)).sin()
    pen.global_alpha = 0.6 + 0.4 * (seconds * 0.6 + F64(beam) * 2.1).sin()
    pen.begin_path()
    pen.line_to(x - half, 0.1)
    pen.line_to(x + half, 0.1)
    pen.line_to(x + spread + half * 2.2, 9.0)
    pen.line_to(x + spread - half * 2.2, 9.0)
    pen.fill()
  }

  pen.global_alpha = 1
}

// Silt fills the water from where sight ends, with a billowing top and clouds that drift in it.
pub fn draw_murk(pen: Pen, bounds: Bounds, place: Site, seconds: F64) {
  top = place.sight
  pen.fill_style = fade(pen, top, top + 5.0, ["rgb(74 96 58 / 0.6)", "rgb(44 72 56 / 0.6)"])
  for billow in 0..2 {
    below = F64(billow)
    trace_across(pen, bounds, x => {
      top + 0.16 * below + 0.05 * (x * (2.2 + below) - seconds * 0.3).sin()
    })

    fill_below(pen, bounds)
  }

  for cloud in 0..40 {
    depth = top + 0.5 + 5.0 * scatter(cloud, 81)
    span = bounds.width() + 4.0
    travelled = scatter(cloud, 82) * span + place.current_at(depth) * seconds
    x = bounds.left - 2.0 + travelled.floor_mod(span)
    size = 0.5 + 0.5 * scatter(cloud, 83)
    oval(pen, x, depth, 1.6 * size, 0.35 * size, "rgb(180 190 130 / 0.08)")
  }
}

// Each speck moves at the true speed of the water around it.
pub fn draw_specks(pen: Pen, bounds: Bounds, place: Site, seconds: F64) {
  pen.begin_path()
  for speck in 0..150 {
    depth = 0.3 + 10.0 * scatter(speck, 6)
    speed = place.current_at(depth)
    travelled = scatter(speck, 7) * bounds.width() + speed * seconds
    x = bounds.left + travelled.floor_mod(bounds.width())
    y = depth + 0.04 * (seconds + F64(speck)).sin()
    pen.move_to(x, y)
    pen.line_to(x - speed * 0.7 * scatter(speck, 8), y)
  }

  stroke(pen, 0.035, "rgb(230 255 255 / 0.3)")
}

// A faint line divides the layers, and arrowheads drift along each one that moves.
pub fn draw_layers(pen: Pen, bounds: Bounds, place: Site, seconds: F64) {
  for number, layer in place.currents {
    if number > 0 {
      trace_across(pen, bounds, x => layer.top + 0.05 * (x * 1.5 - seconds * 0.5).sin())
      stroke(pen, 0.025, "rgb(230 255 255 / 0.2)")
    }

    if layer.speed == 0.0 { continue }
    y = place.middle_of_layer(number)
    back = -0.14 * layer.speed.sign()
    var x = bounds.left - 2.5 + (layer.speed * seconds).floor_mod(2.5)
    while x < bounds.right + 0.5 {
      line(
        pen,
        [(x + back, y - 0.14), (x, y), (x + back, y + 0.14)],
        0.05,
        "rgb(255 255 255 / 0.3)",
      )
      x += 2.5
    }
  }
}
