// The weed and jetties on the surface, and the shadows that they cast straight down.
import browser
import /site/src/rules/site { Canopy, Site }
import ./brush { Pen, fade, line, oval, scatter, trace_across }
import ./camera { Bounds }
import ./water { surface_at }

// The shadows reach a little way into the sand, where they're easiest to see.
pub fn draw_shadows(pen: Pen, bounds: Bounds, place: Site, seconds: F64) {
  pen.save()
  trace_across(pen, bounds, x => place.floor_at(x) + 0.42)
  pen.line_to(bounds.right + 1.0, 0)
  pen.line_to(bounds.left - 1.0, 0)
  pen.clip()
  for canopy in place.canopies {
    darkness = 0.21 * F64(canopy.cover.light.darkness)
    pen.fill_style = "rgb(4 24 56 / {darkness})"
    pen.fill_rect(canopy.from, 0, canopy.to - canopy.from, bounds.bottom)
    if canopy.cover == :weed { draw_dapples(pen, canopy, seconds) }
  }

  pen.restore()
}

fn draw_dapples(pen: Pen, canopy: Canopy, seconds: F64) {
  pen.fill_style = fade(pen, 0.0, 10.0, ["rgb(225 255 220 / 0.22)", "rgb(225 255 220 / 0.02)"])
  gaps = ((canopy.to - canopy.from) * 2.5).to_int_clamped(1, 100)
  for gap in 0..gaps {
    x = canopy.from + (F64(gap) + 0.2 + 0.5 * scatter(gap, 21)) / 2.5
    pen.global_alpha = 0.55 + 0.45 * (seconds * 1.1 + F64(gap) * 2.4).sin()
    pen.fill_rect(x, 0.2, 0.03 + 0.07 * scatter(gap, 22), 9.8)
  }

  pen.global_alpha = 1
}

pub fn draw(pen: Pen, place: Site, seconds: F64) {
  for canopy in place.canopies {
    match canopy.cover {
      :weed => draw_weed(pen, canopy, seconds)
      :jetty => draw_jetty(pen, canopy)
    }
  }
}

const weed_colors: List<Text> = ["#8a7a24", "#b8972e", "#6f7a2a", "#d6b445"]

fn draw_weed(pen: Pen, canopy: Canopy, seconds: F64) {
  span = canopy.to - canopy.from - 0.2
  for leaf in 0..(span * 34.0).to_int_clamped(1, 600) {
    x = canopy.from + 0.1 + span * scatter(leaf, 23)
    y = surface_at(x, seconds) - 0.05 + 0.5 * scatter(leaf, 24).powi(2)
    tilt = 3.0 * scatter(leaf, 25) + 0.2 * (seconds + F64(leaf)).sin()
    oval(pen, x, y, 0.17, 0.055, weed_colors[leaf % 4], tilt: tilt)
  }
}

fn draw_jetty(pen: Pen, canopy: Canopy) {
  span = canopy.to - canopy.from
  bays = (span / 1.3).round().to_int_clamped(1, 40)
  bay = span / F64(bays)
  for number in 0..bays {
    x = canopy.from + bay * (F64(number) + 0.5)
    line(pen, [(x - bay * 0.22, 0.0), (x + bay * 0.22, 0.0)], 0.56, "#2d5f86")
    line(pen, [(x - bay * 0.25, -0.14), (x + bay * 0.25, -0.14)], 0.06, "#5d92b6")
    line(pen, [(x, -0.4), (x, -1.15)], 0.09, "#7c5433")
  }

  line(pen, [(canopy.from + bay / 2.0, -1.05), (canopy.to - bay / 2.0, -1.05)], 0.05, "#a3744a")
  pen.fill_style = "#a3744a"
  pen.fill_rect(canopy.from, -0.48, span, 0.24)
  pen.fill_style = "#d3a470"
  pen.fill_rect(canopy.from, -0.5, span, 0.08)
}
