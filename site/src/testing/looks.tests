// Telling from a few pixels what has been drawn.
import test_tabs { BrowserTab, TestColor }
import /site/src/rules/coral { Coral }
import /site/src/rules/tile { Shape }
import /site/src/rules/vector { Vector, heading }
import ./pixels { color_at }

// The hue in degrees, or none for a color that's too gray or too faint to have one.
fn hue_of(color: TestColor) -> F64? {
  (r, g, b) = (F64(color.r), F64(color.g), F64(color.b))
  top = max(r, max(g, b))
  range = top - min(r, min(g, b))
  if color.a < 200 or range < 20.0 { return none }
  sixths = if top == r {
    (g - b) / range
  } else if top == g {
    2.0 + (b - r) / range
  } else {
    4.0 + (r - g) / range
  }

  (60.0 * sixths).floor_mod(360.0)
}

// Red, orange, yellow, green, purple and pink.
const coral_hues = [
  (Coral.cup, 2.0), (Coral.staghorn, 27.0), (Coral.brain, 48.0), (Coral.scroll, 88.0),
  (Coral.fan, 278.0), (Coral.tabletop, 325.0),
]

// Each shape's plate has a color that no other has.
const plate_colors = [
  (Shape.disc, TestColor { r: 255, g: 246, b: 222, a: 255 }),
  (Shape.slab, TestColor { r: 141, g: 153, b: 166, a: 255 }),
  (Shape.slat, TestColor { r: 217, g: 116, b: 74, a: 255 }),
  (Shape.wing, TestColor { r: 217, g: 255, b: 244, a: 255 }),
]

// The coral whose color is the commonest along the stem of one that's `size` high. `color` is
// given how far to go to the right of its foot, and how far down.
pub fn coral_seen(size: F64, color: fn(F64, F64) -> TestColor) -> Coral? {
  hues = [0.12, 0.16, 0.2, 0.26, 0.32].filter_map(up => hue_of(color(0.0, -up * size)))
  votes = coral_hues.map(((coral, hue)) => (coral, hues.count(seen => seen.is_near(hue, 8.0))))
  (coral, count) = try votes.max_by(vote => vote.1)
  if count >= 2 { coral } else { none }
}

// `color` is given the meters to the right of the plate's middle, and below it.
pub fn shape_seen(color: fn(F64, F64) -> TestColor) -> Shape? {
  colors = [-0.01, 0.01, 0.025, 0.06].map(down => color(0.08, down))
  plate_colors.first_where(((_, plate)) => colors.has(plate))?.0
}

// The coral and the plate that are drawn at a place in the sea. A cutting is half a meter high.
pub fn tile_at(
  tab: BrowserTab,
  x: F64,
  y: F64,
  size: F64 = 0.5,
  tilt: F64 = 0.0,
) -> (Coral?, Shape?) {
  along = heading(tilt)
  (
    coral_seen(size, (right, down) => color_near(tab, Vector { x, y }, along, right, down - 0.04)),
    shape_seen((right, down) => color_near(tab, Vector { x, y }, along, right, down)),
  )
}

fn color_near(tab: BrowserTab, from: Vector, along: Vector, right: F64, down: F64) -> TestColor {
  point = from + along * right + along.turned() * down
  color_at(tab, point.x, point.y)
}

pub fn is_water(color: TestColor) -> Bool { color.b > color.r + 70 }
pub fn is_lighter(color: TestColor, other: TestColor) -> Bool { color.r > other.r + 10 }
