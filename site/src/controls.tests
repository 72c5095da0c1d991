import test_tabs { css, wait }
import ./testing/opening { open_game }
import ./testing/playing { toss }

with test_tabs

test "each slider says what it's set to" {
  tab = open_game()
  tab.type("Boat", "4.5")
  tab.type("Angle", "-20")
  tab.type("Spin", "3")
  expect tab.texts(css(".reading")) == ["4.5 m", "20° left", "3 right"]
  tab.type("Angle", "0")
  tab.type("Spin", "0")
  expect tab.texts(css(".reading")) == ["4.5 m", "straight up", "none"]
}

test "a tossed tile leaves the crate, and the next one is taken in hand" {
  tab = open_game()
  toss(tab, 2, 9.0)
  expect tab.is_disabled("Tile 2: Staghorn on a slab")
  expect tab.texts(css(".preferences h3")) == ["Sea fan"]
}

test "there's nothing to toss once the crate is empty" {
  set_time_limit(120s)
  tab = open_game()
  for _ in 0..7 {
    tab.click("Toss")
    wait(1s)
  }

  expect tab.count(css(".crate button:disabled")) == 7 and not tab.is_visible("Toss")
}

test "a double click tosses only one tile" {
  tab = open_game()
  tab.double_click("Toss")
  expect tab.count(css(".crate button:disabled")) == 1
}
