import test_tabs { css, wait }
import ./screen { color_at, open_game, toss }

with test_tabs

test "a tile that lands by a frame is tied on, and the page says how it will do" {
  set_time_limit(120s)
  tab = open_game()
  toss(tab, "2", "5.4")
  expect tab.texts(css(".crate small"))[1] == "Sinking"
  wait(9s)
  expect tab.texts(css(".news"))
    == ["Staghorn tied on at 3.9 m in full sun: just right. It will grow 50 cm."]
  expect tab.texts(css(".crate small"))[1] == "Tied"

  // The slab is gray, and is drawn in the right-hand slot alone.
  expect color_at(tab, 5.6, 3.97).r > 120 and color_at(tab, 4.4, 3.93).r < 90

  // A sea fan is 2.1 m too shallow there and a step too bright, so it gains 10 - 6 - 3 a summer.
  toss(tab, "6", "5.4")
  wait(9s)
  expect tab.texts(css(".news"))
    == ["Sea fan tied on at 3.9 m in full sun: too shallow and too bright. It will grow 5 cm."]

  toss(tab, "1", "5")
  wait(9s)
  expect tab.texts(css(".news")) == ["Table coral landed by a frame with no slot to spare."]
  expect tab.texts(css(".crate small"))[0] == "Lost"
}

test "a tile that lands between the frames is lost" {
  tab = open_game()
  toss(tab, "2", "9")
  wait(6s)
  expect tab.texts(css(".news")) == ["Staghorn landed out of the divers’ reach."]
  expect tab.texts(css(".crate small"))[1] == "Lost"
}

test "on a phone, the sea and the Toss button are both in view" {
  tab = open_game()
  (width, height) = each((360, 640), (844, 390))
  tab.resize(width, height)
  expect not tab.overflows_horizontally(css("html"))
  (sea, button) = (tab.bounding_box(css(".stage")), tab.bounding_box("Toss"))
  expect sea.height > 240.0 and not sea.overlaps(button)
  expect button.y + button.height <= F64(height)
}
