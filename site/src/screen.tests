// Helpers for the page tests.
import test_tabs { BrowserTab, TestColor, css, open_blank_tab, wait }

// Few frames keep a long dive quick to test.
pub fn open_game(has_touch: Bool = false) -> BrowserTab {
  tab = open_blank_tab()
  if has_touch { tab.add_touch_screen() }
  tab.set_frame_rate(4)
  tab.visit("/")
  wait(500ms)
  tab
}

// With the scenery held still, a pixel changes only for a reason.
pub fn open_still_game() -> BrowserTab {
  tab = open_game()
  tab.set_reduced_motion(true)
  wait(500ms)
  tab
}

pub fn pick(tab: BrowserTab, site_name: Str) {
  tab.click("Sites")
  tab.click(css(".site strong", text: site_name))
}

// The canvas's color at a place that's given in meters.
pub fn color_at(tab: BrowserTab, x: F64, depth: F64) -> TestColor {
  box = tab.bounding_box(css(".stage canvas"))
  scale = min(box.width / 20.0, box.height / 13.8)
  across = box.width / 2.0 + (x - 10.0) * scale
  down = box.height / 2.0 + (depth - 4.0) * scale
  tab.color_at(css(".stage canvas"), across, down)
}

pub fn take_aim(tab: BrowserTab, tile: Str, boat: Str, angle: Str = "0", spin: Str = "0") {
  tab.click(css(".crate button[aria-label^='Tile {tile}:']"))
  tab.type("Boat", boat)
  tab.type("Angle", angle)
  tab.type("Spin", spin)
}

pub fn toss(tab: BrowserTab, tile: Str, boat: Str, angle: Str = "0", spin: Str = "0") {
  take_aim(tab, tile, boat, angle: angle, spin: spin)
  tab.click("Toss")
  wait(1s)
}

// Drops one slab, and grows the reef once it has been tied.
pub fn grow_one(tab: BrowserTab, tile: Str, boat: Str) {
  toss(tab, tile, boat)
  wait(9s)
  tab.click("Grow now")
  tab.click("Skip to the end")
}

// A small picture is quicker to draw.
pub fn open_phone() -> BrowserTab {
  tab = open_game()
  tab.resize(390, 844)
  tab
}

pub fn text_of(tab: BrowserTab, selector: Str) -> Text { tab.texts(css(selector)).join(" | ") }

// The score, its stars and what's said of the whole reef.
pub fn outcome(tab: BrowserTab) -> (Text, Int, Text) {
  (text_of(tab, ".total strong"), tab.count(css(".score .earned")), text_of(tab, ".reef"))
}
