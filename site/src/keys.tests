import test_tabs { css, wait }
import ./testing/opening { open_game }

with test_tabs

test "the keys aim, choose and toss" {
  tab = open_game()
  for key in ["d", "d", "d", "a", "q", "q", "e", "z", "z", "c", "n"] { tab.press(key) }
  expect tab.texts(css(".reading")) == ["9.2 m", "33° right", "1 left"]
  tab.press("t")
  expect tab.is_disabled("Tile 2: Staghorn on a slab")
}

test "a held key goes on aiming until the end of the range" {
  tab = open_game()
  tab.key_down("c")
  for _ in 0..5 { tab.key_repeat("c") }
  expect tab.texts(css(".reading"))[2] == "3 right"
}

test "holding T tosses only one tile" {
  tab = open_game()
  tab.key_down("t")
  wait(1s)
  tab.key_repeat("t")
  expect tab.count(css(".crate button:disabled")) == 1
}

test "the guide names each key by what it does" {
  tab = open_game()
  tab.click("How to play")
  expect tab.texts(css(".keys")) == [
    "Toss T Take the next tile N Boat to the left A Boat to the right D "
      + "Angle to the left Q Angle to the right E Spin to the left Z Spin to the right C",
  ]
}
