// The nursery frames, and how far each one's diver can reach.
import browser
import math { tau }
import /site/src/rules/nursery { Nursery }
import /site/src/rules/site { Site, frame_height, position_of }
import ./brush { Pen, line, stroke }

const steel = "#c8d6dc"
const shadowed_steel = "#6f93a6"

pub fn draw(pen: Pen, place: Site) {
  for frame in place.frames {
    floor = place.floor_at(frame.x)
    top = floor - frame_height + 0.12
    (left, right) = (frame.x - frame.half_span() - 0.5, frame.x + frame.half_span() + 0.5)
    pen.begin_path()
    for joint in 0..=frame.slots * 2 {
      x = left + (right - left) * F64(joint) / F64(frame.slots * 2)
      pen.line_to(x, if joint % 2 == 0 { floor } else { top })
    }

    stroke(pen, 0.045, shadowed_steel)
    legs = [(left - 0.12, floor + 0.05), (left, top), (right, top), (right + 0.12, floor + 0.05)]
    line(pen, legs, 0.13, "rgb(8 34 54 / 0.4)")
    stroke(pen, 0.075, steel)
  }
}

// The sand is drawn afterward, and hides the lower half of each circle.
pub fn draw_reach(pen: Pen, nursery: Nursery) {
  for diver, station in nursery.stations {
    if nursery.nearest_open_slot(diver, station.foot) is none { continue }
    foot = position_of(station.foot)
    pen.begin_path()
    pen.arc(foot.x, foot.y, F64(station.reach) / 100.0, 0, tau)
    pen.fill_style = "rgb(200 255 245 / 0.14)"
    pen.fill()
    pen.set_line_dash([0.14, 0.14])
    stroke(pen, 0.035, "rgb(225 255 250 / 0.8)")
    pen.set_line_dash([])
  }
}
