import test_tabs { TestColor, wait }
import /site/src/testing/opening { open_game }
import /site/src/testing/pixels { color_at }
import /site/src/testing/playing { toss }

with test_tabs

test "a diver is drawn at the slot while tying, and back home afterward" {
  set_time_limit(120s)
  tab = open_game(is_still: true)
  wetsuit = TestColor { r: 20, g: 36, b: 60, a: 255 }

  // This diver ends up facing left, so the wetsuit is to the right of the hands, and above them.
  toss(tab, 6, 6.3)
  wait(5.5s)
  expect color_at(tab, 5.6 + 0.62, 3.9 - 0.48) == wetsuit
  expect color_at(tab, 5.7 + 0.62, 2.4 - 0.48) != wetsuit
  wait(4s)
  expect color_at(tab, 5.6 + 0.62, 3.9 - 0.48) != wetsuit
  expect color_at(tab, 5.7 + 0.62, 2.4 - 0.48) == wetsuit
}
