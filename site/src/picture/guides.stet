// The marks that help the player to aim, and to see the move on offer.
import browser
import /site/src/rules/coral { Coral }
import /site/src/rules/flight { Aim, Pose }
import /site/src/rules/site { Site }
import /site/src/rules/vector { Vector, ease }
import ./brush { Pen, dot, line, polygon, stroke }
import ./camera { Bounds }
import ./water { surface_at }

const dot_spacing = 0.22

// A band of light across the depths that the coral prefers.
pub fn draw_preferred_depths(pen: Pen, bounds: Bounds, coral: Coral) {
  (from, to) = (F64(coral.from_meters), F64(coral.to_meters))

  // Yellow paint over blue would look like murk, so the band's light is added to the water's.
  pen.global_composite_operation = :lighter
  pen.fill_style = "rgb(62 52 26)"
  pen.fill_rect(bounds.left, from, bounds.width(), to - from)
  pen.global_composite_operation = :source_over
}

// The dots dim as they near the murk. A path that's seen to its end gets a ring.
pub fn draw_foreseen(pen: Pen, place: Site, path: [Pose]) {
  end = path.last()?.position else return
  var last_dot = path[0].position
  for pose in path {
    if (pose.position - last_dot).length() < dot_spacing { continue }
    last_dot = pose.position
    pen.global_alpha = 1.0 - 0.4 * ease(last_dot.y, place.sight - 1.2, place.sight)

    // A dark rim shows each dot against the band.
    if last_dot.y >= 0.0 { dot(pen, last_dot.x, last_dot.y, 0.08, "rgb(8 34 54 / 0.5)") }
    dot(pen, last_dot.x, last_dot.y, 0.05, if last_dot.y < 0.0 { "#d9533c" } else { "#fffbe8" })
  }

  pen.global_alpha = 1
  if end.y >= place.floor_at(end.x) {
    dot(pen, end.x, end.y, 0.13, "#ee6048")
    stroke(pen, 0.05, "#fffbe8")
  }
}

// An arrow that arches from one slot to another, and stops short of the forecast there.
pub fn draw_move(pen: Pen, from: Vector, to: Vector) {
  (top, tip) = (min(from.y, to.y) - 3.2, to.y - 0.9)
  head = [(to.x - 0.26, tip - 0.4), (to.x, tip), (to.x + 0.26, tip - 0.4)]
  for (width, color) in [(0.2, "rgb(8 34 54 / 0.6)"), (0.11, "#a6ff7a")] {
    pen.begin_path()
    pen.move_to(from.x, from.y - 0.5)
    pen.bezier_curve_to(from.x, top, to.x, top, to.x, tip - 0.45)
    pen.line_to(to.x, tip)
    stroke(pen, width, color)
    line(pen, head, width, color)
  }
}

// The place of the knob that's dragged to set the angle.
pub fn knob_of(aim: Aim) -> Vector { aim.hand() + aim.direction() * 1.4 }

pub fn draw_knob_stem(pen: Pen, aim: Aim) {
  (from, to) = (aim.hand() + aim.direction() * 0.6, knob_of(aim))
  line(pen, [(from.x, from.y), (to.x, to.y)], 0.05, "#17405d")
}

// Two buoys mark how far the boat can go.
pub fn draw_lane(pen: Pen, place: Site, seconds: F64) {
  for x in [place.lane_from - 1.65, place.lane_to + 1.65] {
    y = surface_at(x, seconds)
    line(pen, [(x, y), (x, y - 0.75)], 0.035, "#33424f")
    polygon(pen, [(x, y - 0.77), (x + 0.32, y - 0.64), (x, y - 0.5)], "#ee6048")
    dot(pen, x, y - 0.02, 0.15, "#ffd23f")
  }
}
