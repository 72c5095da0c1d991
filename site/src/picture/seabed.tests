import test_tabs
import /site/src/testing/looks { is_water }
import /site/src/testing/opening { open_game }
import /site/src/testing/pixels { color_at }

with test_tabs

test "the sand is drawn at the depth where tiles land" {
  tab = open_game()
  expect is_water(color_at(tab, 5.0, 4.55)) and not is_water(color_at(tab, 5.0, 4.85))
  expect is_water(color_at(tab, 13.0, 7.45)) and not is_water(color_at(tab, 13.0, 7.75))
}
