// How the closing scene is filmed: a slow pass along the frames, while the seasons turn.
import browser
import math { tau }
import /site/src/rules/growing { Plot }
import /site/src/rules/site { Site, position_of }
import /site/src/rules/vector { Vector, ease, mix }
import ./brush { Pen }
import ./camera { Bounds }

const closest_zoom = 1.9

// Moves in on the first cutting, pans to the last, and pulls back for the final summer.
pub fn move_camera(pen: Pen, bounds: Bounds, place: Site, plots: [Plot], years: F64) {
  planted = plots.filter(plot => plot.colony is not none)
  first = position_of(planted.first()?.slot.spot else return)
  last = position_of(planted[planted.size - 1].slot.spot)
  x = mix(first.x, last.x, ease(years, 1.0, 3.6))

  // The camera follows the seabed, averaged so that a steep slope doesn't jolt it.
  floor = (place.floor_at(x - 2.0) + place.floor_at(x) + place.floor_at(x + 2.0)) / 3.0
  target = Vector { x, y: floor - 1.3 }
  zoom = mix(1.0, closest_zoom, ease(years, 0.0, 0.8) - ease(years, 3.7, 4.8))

  // The view stays inside what's drawn.
  (across, down) = (bounds.width() / zoom, (bounds.bottom - bounds.top) / zoom)
  left = max(bounds.left, min(target.x - across / 2.0, bounds.right - across))
  top = max(bounds.top, min(target.y - down / 2.0, bounds.bottom - down))
  pen.translate(bounds.left, bounds.top)
  pen.scale(zoom, zoom)
  pen.translate(-left, -top)
}

// The light dims for the winter between each summer and the next.
pub fn dim_for_winter(pen: Pen, bounds: Bounds, years: F64) {
  winter = (0.5 + 0.5 * (tau * years).cos()).powi(2)
  between_summers = ease(years, 0.4, 0.6) - ease(years, 4.4, 4.6)
  pen.fill_style = "rgb(14 28 84 / {0.3 * winter * between_summers})"
  pen.fill_rect(bounds.left, bounds.top, bounds.width(), bounds.bottom - bounds.top)
}
