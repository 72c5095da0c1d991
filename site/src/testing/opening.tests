// Opening the game for a page test.
import test_tabs { BrowserTab, open_blank_tab, wait }

// A small picture is quicker to draw, so a long test uses this window where any would do.
pub const phone = (390, 844)

// Few frames keep a long dive quick to test. `is_still` holds the scenery still, so that a pixel
// changes only for a reason.
pub fn open_game(
  window: (Int, Int)? = none,
  has_touch: Bool = false,
  is_still: Bool = false,
) -> BrowserTab {
  tab = open_blank_tab()
  if has_touch { tab.add_touch_screen() }
  tab.set_frame_rate(4)
  tab.visit("/")
  wait(500ms)
  if window is some((width, height)) { tab.resize(width, height) }
  if is_still {
    tab.set_reduced_motion(true)
    wait(500ms)
  }

  tab
}
