// Finding a place in the sea on the screen. These figures are the tests' own, and not the camera's.
import test_tabs { BoundingBox, BrowserTab, TestColor, css }

// A picture of a site fits 20 m by 13.8 m into its box, and is centered on x = 10 m, 4 m down.
pub fn pixels_per_meter(box: BoundingBox) -> F64 { min(box.width / 20.0, box.height / 13.8) }

// How far across and down a picture's box a place is, which is given in meters.
pub fn pixels_to(box: BoundingBox, x: F64, depth: F64) -> (F64, F64) {
  meter = pixels_per_meter(box)
  (box.width / 2.0 + (x - 10.0) * meter, box.height / 2.0 + (depth - 4.0) * meter)
}

// The same place, measured from the window's corner as a label's box is.
pub fn point_in_window(box: BoundingBox, x: F64, depth: F64) -> (F64, F64) {
  (across, down) = pixels_to(box, x, depth)
  (box.x + across, box.y + down)
}

pub fn middle_of(box: BoundingBox) -> (F64, F64) {
  (box.x + box.width / 2.0, box.y + box.height / 2.0)
}

pub const sea_canvas = css(".stage canvas")

pub fn color_at(tab: BrowserTab, x: F64, depth: F64, picture: Str = sea_canvas) -> TestColor {
  (across, down) = pixels_to(tab.bounding_box(picture), x, depth)
  tab.color_at(picture, across, down)
}
