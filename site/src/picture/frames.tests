import test_tabs { wait }
import /site/src/testing/looks { is_lighter }
import /site/src/testing/opening { open_game }
import /site/src/testing/pixels { color_at }
import /site/src/testing/playing { toss }

with test_tabs

test "the circle round a frame is as wide as its diver's reach, which is 2.3 m for three slots" {
  tab = open_game(is_still: true)
  expect is_lighter(color_at(tab, 12.2, 5.9), color_at(tab, 12.05, 5.75))
}

test "the circle round a frame goes once that frame has no slot to spare" {
  set_time_limit(120s)
  tab = open_game(is_still: true)
  toss(tab, 2, 5.4)
  wait(7s)
  expect is_lighter(color_at(tab, 3.9, 3.55), color_at(tab, 3.7, 3.4))
  toss(tab, 6, 4.4)
  wait(7s)
  expect not is_lighter(color_at(tab, 3.9, 3.55), color_at(tab, 3.7, 3.4))
  expect is_lighter(color_at(tab, 12.2, 5.9), color_at(tab, 12.05, 5.75))
}
