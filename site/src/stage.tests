import test_tabs { TestColor }
import ./screen { color_at, open_game }

with test_tabs

fn is_water(color: TestColor) -> Bool { color.b > color.r + 70 }

test "the sand is drawn at the depth where tiles land" {
  tab = open_game()
  expect is_water(color_at(tab, 5.0, 4.55)) and not is_water(color_at(tab, 5.0, 4.85))
  expect is_water(color_at(tab, 13.0, 7.45)) and not is_water(color_at(tab, 13.0, 7.75))
}

test "the weed's shadow starts where the light turns dappled" {
  tab = open_game()
  expect color_at(tab, 14.1, 7.8).g > color_at(tab, 14.25, 7.8).g + 20
}
