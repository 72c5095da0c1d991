import test_tabs { TestColor, wait }
import /site/src/testing/opening { open_game }
import /site/src/testing/pixels { color_at }
import /site/src/testing/playing { pick }

with test_tabs

test "the weed's shadow starts where the light turns dappled" {
  tab = open_game()
  expect color_at(tab, 14.1, 7.8).g > color_at(tab, 14.25, 7.8).g + 20
}

test "a jetty's shadow starts under its edge, and is darker than the weed's" {
  tab = open_game(is_still: true)
  pick(tab, "Old Jetty")
  wait(500ms)
  deck = TestColor { r: 163, g: 116, b: 74, a: 255 }
  expect color_at(tab, 15.5, -0.33) == deck and color_at(tab, 15.3, -0.33) != deck

  under_jetty = F64(color_at(tab, 15.47, 6.8).g) / F64(color_at(tab, 15.33, 6.8).g)
  under_weed = F64(color_at(tab, 2.25, 4.8).g) / F64(color_at(tab, 2.13, 4.8).g)
  expect under_jetty < 0.7 < under_weed < 0.9
}
