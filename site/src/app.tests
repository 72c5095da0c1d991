// Playing on the page, from a toss to the end of a dive.
import test_tabs { css, role, wait }
import ./testing/opening { open_game }
import ./testing/pixels { color_at }
import ./testing/playing { fill_lagoon_perfectly, grow, plant, toss, wait_for_divers }
import ./testing/reading {
  boat_and_angle, news_line, offer_button, outcome, status_of, statuses, text_of,
}
import ./testing/reefs { first_offer }

with test_tabs

test "a tile that lands by a frame is tied on, and the page says how it will do" {
  set_time_limit(120s)
  tab = open_game()
  toss(tab, 2, 5.4)
  expect status_of(tab, 2) == "Sinking"
  wait(9s)
  expect text_of(tab, news_line)
    == "Staghorn tied on at 3.9 m in full sun: just right. It will grow 50 cm."
  expect status_of(tab, 2) == "Tied"

  // The slab is gray, and is drawn in the right-hand slot alone.
  expect color_at(tab, 5.6, 3.97).r > 120 and color_at(tab, 4.4, 3.93).r < 90

  // A sea fan is 2.1 m too shallow there and a step too bright, so it gains 10 - 6 - 3 a summer.
  toss(tab, 6, 5.4)
  wait(9s)
  expect text_of(tab, news_line)
    == "Sea fan tied on at 3.9 m in full sun: too shallow and too bright. It will grow 5 cm."

  toss(tab, 1, 5.0)
  wait(9s)
  expect text_of(tab, news_line) == "Table coral landed by a frame with no slot to spare."
  expect status_of(tab, 1) == "Lost"
}

test "a tile that lands between the frames is lost" {
  set_time_limit(120s)
  tab = open_game()
  toss(tab, 2, 9.0)
  wait(6s)
  expect text_of(tab, news_line) == "Staghorn landed out of the divers’ reach."
  expect status_of(tab, 2) == "Lost"
  expect not tab.is_visible("Grow now")
}

test "the first dive in README.md goes just as it says" {
  set_time_limit(180s)
  tab = open_game()
  tab.click("Tile 2: Staghorn on a slab")
  tab.type("Boat", "5.4")
  tab.type("Angle", "0")
  expect boat_and_angle(tab) == ["5.4 m", "straight up"]
  tab.click("Toss")
  wait_for_divers(tab)
  expect text_of(tab, news_line)
    == "Staghorn tied on at 3.9 m in full sun: just right. It will grow 50 cm."
  plant(tab, 1, 4.0)
  plant(tab, 6, 14.8)
  expect text_of(tab, ".tally") == "3 of 5 slots filled, for 140 cm"
  tab.click("Grow now")
  wait(20s)
  expect outcome(tab) == ("140 cm", 1, "The whole reef is 140 cm. It’s the kept one.")
  tab.click("Return")
  tab.click("Leave")
  expect text_of(tab, news_line) == "Two colonies were planted out and one stayed."
  expect tab.texts(offer_button) == [first_offer]
}

test "a perfect dive ends with tiles to spare, and earns three stars" {
  set_time_limit(180s)
  tab = open_game()
  fill_lagoon_perfectly(tab)
  expect tab.is_visible("Every slot is filled. Now it’s up to the sea.")

  // The spare tiles stay in the boat.
  tab.press("t")
  expect statuses(tab) == ["Tied", "Tied", "Disc", "Tied", "Wing", "Tied", "Tied"]

  grow(tab, button: "Grow the reef")
  expect tab.texts(css(".total")) == ["250 cm of a possible 250"]
  expect tab.is_visible(role(:img, "3 of 3 stars")) and not tab.is_visible("Back to the boat")

  // There's nothing left to lose, so nothing is asked.
  tab.click("Next site")
  expect tab.texts(css(".panel h2")) == ["Old Jetty"]
}

test "a dive in which every tile is lost still comes to an end" {
  set_time_limit(180s)
  tab = open_game()
  for tile in 1..=7 { toss(tab, tile, 18.0, angle: 50, spin: 1) }
  expect tab.is_visible("The crate is empty. Wait for the divers to finish.")
  wait(12s)
  expect statuses(tab).all(status => status == "Lost")
  expect tab.is_visible("The crate is empty. Now it’s up to the sea.")
  tab.click("Start over")
  tab.click("Stay")
  tab.click("Grow the reef")
  wait(1s)
  tab.click("Skip to the end")
  expect tab.texts(css(".total")) == ["0 cm of a possible 250"]
  tab.reload()
  expect tab.browser_messages() == []
}

test "the page stands up to random use" {
  set_time_limit(180s)
  open_game().run_random_steps(60)
}
