// Moving a colony that stayed to a better slot.
import test_tabs { BrowserTab, becomes_true, css, wait }
import ./testing/opening { open_game, phone }
import ./testing/playing {
  choose, fill_lagoon_poorly, grow, pick, plant, plant_first_reef, return_from_sites, return_to,
  toss, wait_for_divers,
}
import ./testing/reading {
  in_sites, news_line, news_over, offer_button, outcome, sentences_in, status_of, statuses, text_of,
}
import ./testing/reefs { first_offer, first_reef }

with test_tabs

const first_news = "Table coral moved to 6.8 m in full sun: just right. It will grow 50 cm."

fn open_second_visit() -> BrowserTab {
  tab = open_game(window: phone)
  return_to(tab, first_reef)
  tab
}

// Each slot's forecast, or the size of the colony that stayed there.
fn slots_of(tab: BrowserTab) -> List<Text> {
  [1, 2, 3, 4, 5].map(slot => text_of(tab, ".slots li:nth-child({slot}) :is(.forecast, .size-tag)"))
}

fn marked_slots(tab: BrowserTab) -> List<Int> {
  [1, 2, 3, 4, 5].filter(slot => tab.count(css(".slots li:nth-child({slot}) .marked")) == 1)
}

const tabletop = "Table coral stayed, and is 40 cm"

fn kept(score: Int, stars: Int, size: Int) -> (Text, Int, Text) {
  ("{score} cm", stars, "The whole reef is {size} cm. It’s the kept one.")
}

test "visit 1 offers no move, and visit 2 moves the table coral at once" {
  set_time_limit(180s)
  tab = open_game(window: phone)
  plant_first_reef(tab)
  expect tab.texts(offer_button) == [] and text_of(tab, ".no-offer") == ""
  grow(tab)
  tab.click("Return")
  tab.click("Leave")
  wait(3s)
  expect tab.texts(offer_button) == [first_offer] and marked_slots(tab) == [1, 3]
  expect text_of(tab, ".marked > :last-child") == ", where the move starts | , where the move ends"
  tab.click(offer_button)
  expect text_of(tab, news_line) == first_news
  expect slots_of(tab) == ["40", "40", tabletop, "50", "35"]
  expect tab.count(css(".crate button:enabled")) == 7
  expect text_of(tab, ".tally") == "1 of 5 slots filled, for 50 cm"
  expect tab.texts(offer_button) == [] and marked_slots(tab) == []
  expect text_of(tab, ".no-offer") == "You’ve made your move."
}

test "the move can be made by keyboard or by touch, and the panel stays where it was" {
  set_time_limit(120s)
  by_touch = each(true, false)
  tab = open_game(window: each((320, 568), (568, 320), (1280, 760)), has_touch: by_touch)
  return_to(tab, first_reef)
  crate = tab.bounding_box(css(".crate"))
  choose(tab, first_offer, by_touch)
  expect text_of(tab, ".tally") == "1 of 5 slots filled, for 50 cm"
  expect tab.bounding_box(css(".crate")) == crate
  if not by_touch {
    tab.press("tab")
    expect tab.is_focused("Tile 1: Table coral on a disc")
  }
}

test "a tile that's still sinking can be tied in the emptied slot, and the moved colony is kept" {
  set_time_limit(180s)
  tab = open_second_visit()
  toss(tab, 2, 3.6)
  expect status_of(tab, 2) == "Sinking"
  tab.click(offer_button)
  wait_for_divers(tab)
  grow(tab)
  expect outcome(tab) == kept(100, 1, 240)
  expect text_of(tab, ".name") == "Staghorn | Empty slot | Table coral | Empty slot | Empty slot"
  expect text_of(tab, ".size") == "now 50 cm | now 90 cm"
  tab.reload()
  return_from_sites(tab)
  expect text_of(tab, news_line)
    == "Two colonies were planted out and none stayed. The sand has four in all."
}

test "starting over gives the move again, and going back to the boat doesn't" {
  set_time_limit(120s)
  tab = open_second_visit()
  tab.click(offer_button)
  tab.click("Start over")
  expect slots_of(tab) == [tabletop, "40", "50", "50", "35"]
    and tab.texts(offer_button) == [first_offer]
  grow(tab)
  expect outcome(tab) == kept(40, 0, 180) and tab.texts(offer_button) == []
  tab.click("Back to the boat")
  tab.click(offer_button)
  grow(tab)
  expect outcome(tab) == kept(50, 0, 190)
  tab.click("Back to the boat")
  expect slots_of(tab) == ["40", "40", tabletop, "50", "35"] and tab.texts(offer_button) == []
}

test "the offer keeps up as the slots are filled" {
  set_time_limit(180s)
  tab = open_second_visit()
  plant(tab, 1, 10.0)
  expect tab.texts(offer_button) == ["Move table coral to slot 4. It would grow 50 cm, not 40."]
  expect marked_slots(tab) == [1, 4]
  plant(tab, 7, 8.0, spin: 1)
  expect tab.texts(offer_button) == [] and marked_slots(tab) == []
  expect text_of(tab, ".no-offer") == "No move would add growth."
}

test "a visit has one move, which is the best, or the leftmost colony's of two that are equal" {
  set_time_limit(300s)
  tab = open_game(window: phone)
  fill_lagoon_poorly(tab)
  grow(tab, button: "Grow the reef")
  tab.click("Return")
  expect tab.count(css(".size-tag")) == 5 and tab.texts(offer_button) == []
  grow(tab, button: "Grow the reef")
  tab.click("Return")
  expect slots_of(tab)[1..3] == ["Sea fan stayed, and is 10 cm", "Staghorn stayed, and is 40 cm"]
  expect tab.texts(offer_button) == ["Move sea fan to slot 5. It would grow 50 cm, not 5."]
  tab.click(offer_button)
  expect tab.texts(offer_button) == []
  grow(tab)
  expect outcome(tab) == kept(70, 0, 340) and text_of(tab, ".size") == "now 60 cm | now 60 cm"

  tab.click("Dive again")
  plant(tab, 6, 15.0)
  expect tab.texts(offer_button) == ["Move sea fan to slot 4. It would grow 35 cm, not 5."]
  tab.click(offer_button)
  grow(tab)
  expect outcome(tab) == kept(105, 1, 375)
}

test "a move can take the last slot from a sinking tile, and so lower the score" {
  set_time_limit(180s)
  tab = open_second_visit()
  plant(tab, 1, 10.0)
  plant(tab, 6, 14.8)
  toss(tab, 7, 8.0, spin: 1)
  expect status_of(tab, 7) == "Sinking"
  expect tab.texts(offer_button) == ["Move table coral to slot 4. It would grow 50 cm, not 40."]
  if each(true, false) {
    tab.click(offer_button)
    wait_for_divers(tab)
    wait(3s)
    expect text_of(tab, news_line) == "Table coral landed by a frame with no slot to spare."
    expect text_of(tab, ".tally") == "3 of 5 slots filled, for 150 cm"
  } else {
    wait_for_divers(tab)
    expect text_of(tab, ".tally") == "4 of 5 slots filled, for 190 cm"
  }
}

test "at the jetty, a moved colony grows large enough to plant out, and sets no best" {
  set_time_limit(180s)
  tab = open_game(window: phone)
  pick(tab, "Old Jetty")
  plant(tab, 2, 4.6)
  grow(tab)
  expect outcome(tab) == kept(5, 0, 5)
  tab.click("Return")
  tab.click("Leave")
  tab.click("Move scroll coral to slot 3. It would grow 50 cm, not 5.")
  wait(3s)
  expect text_of(tab, news_line)
    == "Scroll coral moved to 7.6 m in full sun: just right. It will grow 50 cm."
  grow(tab)
  expect outcome(tab) == kept(50, 0, 55)
  tab.click("Return")
  expect text_of(tab, ".visit") == "Visit 3, ebb tide"
  expect text_of(tab, news_line) == "One colony was planted out and none stayed."
  expect in_sites(tab)[1] == "Best: 5 of 350 cm | Visit 2, 55 cm"
}

test "the move is still offered once the crate is empty" {
  set_time_limit(180s)
  tab = open_second_visit()
  for tile in 1..=7 { toss(tab, tile, 18.0) }
  expect tab.is_visible("The crate is empty. Wait for the divers to finish.")
  expect tab.texts(offer_button) == [first_offer]
  expect becomes_true(30s, () => tab.is_visible("Grow the reef"))
  expect tab.texts(offer_button) == [first_offer]
  tab.click(offer_button)
  grow(tab, button: "Grow the reef")
  expect outcome(tab) == kept(50, 0, 190)
}

const fan_lost = "Sea fan landed by a frame with no slot to spare."

const fan_tied =
  "Sea fan tied on at 3.9 m in full sun: too shallow and too bright. It will grow 5 cm."

// A staghorn fills the shallow frame, and a sea fan is then lost beside it.
fn lose_a_fan() -> BrowserTab {
  tab = open_second_visit()
  plant(tab, 2, 3.6)
  wait(3s)
  plant(tab, 6, 4.0)
  expect text_of(tab, news_line) == fan_lost
  tab
}

test "a lost tile is tied in the slot that a move empties, and each piece of news waits its turn" {
  set_time_limit(180s)
  tab = lose_a_fan()
  tab.click(offer_button)
  expect tab.is_disabled("Grow now") and status_of(tab, 6) == "Landed"
  expect sentences_in(news_over(tab, 20s)) == [fan_lost, first_news, fan_tied]
  expect status_of(tab, 6) == "Tied"
  expect text_of(tab, ".tally") == "3 of 5 slots filled, for 105 cm"
  grow(tab)
  expect outcome(tab) == kept(105, 1, 245)
}

test "of two lost tiles the nearer gets the emptied slot, and the other gets no more news" {
  set_time_limit(180s)
  tab = lose_a_fan()
  plant(tab, 3, 2.0)
  wait(3s)
  expect text_of(tab, news_line) == fan_lost
  tab.click(offer_button)
  expect sentences_in(news_over(tab, 20s)) == [first_news, fan_tied]
  expect statuses(tab) == ["Disc", "Tied", "Lost", "Slat", "Wing", "Tied", "Slat"]
  expect text_of(tab, ".tally") == "3 of 5 slots filled, for 105 cm"
  grow(tab)
  expect text_of(tab, ".name") == "Sea fan | Staghorn | Table coral | Empty slot | Empty slot"
}

test "a dive that was over goes on until the tile that's found again has been tied" {
  set_time_limit(180s)
  tab = lose_a_fan()
  for tile in [1, 3, 4, 5, 7] { toss(tab, tile, 18.0) }
  expect becomes_true(30s, () => tab.is_visible("Grow the reef"))
  tab.click(offer_button)
  expect tab.is_visible("The crate is empty. Wait for the divers to finish.")
  expect becomes_true(30s, () => tab.is_visible("Grow the reef"))
  expect statuses(tab) == ["Lost", "Tied", "Lost", "Lost", "Lost", "Tied", "Lost"]
  grow(tab, button: "Grow the reef")
  expect outcome(tab) == kept(105, 1, 245)
}

test "a tile that's found again waits for a busy diver, and both tiles are tied" {
  set_time_limit(180s)
  tab = open_second_visit()
  toss(tab, 2, 3.6)
  toss(tab, 6, 4.0)
  expect becomes_true(30s, () => status_of(tab, 6) == "Lost")
  expect status_of(tab, 2) == "Landed"
  tab.click(offer_button)
  expect status_of(tab, 6) == "Landed"
  wait_for_divers(tab)
  expect status_of(tab, 2) == "Tied" and status_of(tab, 6) == "Tied"
  expect text_of(tab, ".tally") == "3 of 5 slots filled, for 105 cm"
}
