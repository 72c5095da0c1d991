// Finding a place in the sea on the screen.
import test_tabs { BrowserTab, TestColor, css }

// The canvas's color at a place that's given in meters.
pub fn color_at(tab: BrowserTab, x: F64, depth: F64) -> TestColor {
  box = tab.bounding_box(css(".stage canvas"))
  scale = min(box.width / 20.0, box.height / 13.8)
  across = box.width / 2.0 + (x - 10.0) * scale
  down = box.height / 2.0 + (depth - 4.0) * scale
  tab.color_at(css(".stage canvas"), across, down)
}
