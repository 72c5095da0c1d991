import test_tabs { BrowserTab, TestColor, wait }
import ./testing/opening { open_game }
import ./testing/pixels { color_at }

with test_tabs

fn waterline(tab: BrowserTab) -> List<TestColor> { [3.0, 4.0, 5.0].map(x => color_at(tab, x, 0.0)) }

test "the scenery moves, unless less motion is asked for" {
  tab = open_game()
  before = waterline(tab)
  wait(500ms)
  expect waterline(tab) != before

  tab.set_reduced_motion(true)
  wait(500ms)
  still = waterline(tab)
  wait(500ms)
  expect waterline(tab) == still
}
