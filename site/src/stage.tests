import test_tabs { BrowserTab, TestColor, wait }
import ./screen { color_at, open_game }

with test_tabs

fn is_water(color: TestColor) -> Bool { color.b > color.r + 70 }
fn waterline(tab: BrowserTab) -> List<TestColor> { [3.0, 4.0, 5.0].map(x => color_at(tab, x, 0.0)) }

test "the sand is drawn at the depth where tiles land" {
  tab = open_game()
  expect is_water(color_at(tab, 5.0, 4.55)) and not is_water(color_at(tab, 5.0, 4.85))
  expect is_water(color_at(tab, 13.0, 7.45)) and not is_water(color_at(tab, 13.0, 7.75))
}

test "the weed's shadow starts where the light turns dappled" {
  tab = open_game()
  expect color_at(tab, 14.1, 7.8).g > color_at(tab, 14.25, 7.8).g + 20
}

test "the scenery moves, unless less motion is asked for" {
  tab = open_game()
  before = waterline(tab)
  wait(500ms)
  expect waterline(tab) != before

  tab.set_reduced_motion(true)
  wait(500ms)
  still = waterline(tab)
  wait(500ms)
  expect waterline(tab) == still
}
