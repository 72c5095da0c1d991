// Coming back to a kept reef, visit after visit.
import test_tabs { BrowserTab, css, wait }
import ./testing/opening { open_game, phone }
import ./testing/playing {
  choose, fill_lagoon_perfectly, fill_lagoon_poorly, grow, pick, plant, plant_first_reef,
  return_from_sites, return_to, toss, wait_for_divers,
}
import ./testing/reading { in_sites, news_line, outcome, status_of, statuses, text_of }
import ./testing/reefs { file_of, first_reef, store_reef }

with test_tabs

fn expect_second_visit_begins(tab: BrowserTab) {
  expect text_of(tab, ".visit") == "Visit 2, flood tide"
  expect text_of(tab, ".currents li") == "45 cm/s to the right | 5 cm/s to the right"
  expect text_of(tab, news_line) == "Two colonies were planted out and one stayed."
  expect tab.count(css(".crate button:enabled")) == 7
  expect text_of(tab, ".forecast") == "40 | 50 | 50 | 35"
  expect tab.count(css(".slots li:first-child .forecast")) == 0
  expect text_of(tab, ".slots li:first-child .size-tag") == "Table coral stayed, and is 40 cm"
  expect tab.count(css(".size-tag")) == 1
  expect text_of(tab, ".tally") == "1 of 5 slots filled, for 40 cm"
}

fn play_second_visit(tab: BrowserTab) {
  plant(tab, 2, 3.6)
  plant(tab, 6, 4.0)
  wait(3s)
  expect text_of(tab, news_line) == "Sea fan landed by a frame with no slot to spare."
  grow(tab)
  expect outcome(tab) == ("90 cm", 0, "The whole reef is 230 cm. It’s the kept one.")
  expect tab.texts(css(".name"))[..3] == ["Table coral", "Staghorn", "Empty slot"]
  expect tab.texts(css(".growth"))[..2] == ["40 cm", "50 cm"]
  expect text_of(tab, ".size") == "now 80 cm | now 50 cm"

  tab.click("Back to the boat")
  plant(tab, 1, 10.0)
  plant(tab, 7, 8.0, spin: 1)
  grow(tab)
  expect outcome(tab) == ("190 cm", 2, "The whole reef is 330 cm. It’s the kept one.")
  expect text_of(tab, ".size") == "now 80 cm | now 50 cm | now 50 cm | now 50 cm"
}

test "a reef is kept, tended on visit 2, outlasts lesser ones and is planted out on visit 3" {
  set_time_limit(400s)
  tab = open_game(window: phone)
  tab.click("Sites")
  expect tab.count(css(".kept")) == 0
  tab.click("Close")
  expect text_of(tab, ".visit") == "Visit 1, usual currents"
  plant_first_reef(tab)
  grow(tab)
  expect outcome(tab) == ("140 cm", 1, "The whole reef is 140 cm. It’s the kept one.")
  expect text_of(tab, ".name") == "Table coral | Staghorn | Empty slot | Empty slot | Sea fan"
  expect text_of(tab, ".growth") == "40 cm | 50 cm | 0 cm | 0 cm | 50 cm"
  tab.reload()
  expect in_sites(tab)[0] == "Best: 140 of 250 cm | Visit 1, 140 cm"
  expect text_of(tab, ".visit") == "Visit 1, usual currents"

  return_from_sites(tab)
  expect_second_visit_begins(tab)
  play_second_visit(tab)
  expect in_sites(tab)[0] == "Best: 140 of 250 cm | Visit 2, 330 cm"
  tab.click("Sites")
  expect tab.count(css(".site .earned")) == 1
  tab.click("Close")

  tab.click("Dive again")
  tab.click("Leave")
  expect_second_visit_begins(tab)
  grow(tab)
  beaten = "It isn’t kept. The kept one is from visit 2, at 330 cm."
  expect outcome(tab) == ("40 cm", 0, "The whole reef is 180 cm. {beaten}")

  pick(tab, "Sandy Lagoon")
  expect text_of(tab, ".visit") == "Visit 1, usual currents"
  fill_lagoon_perfectly(tab)
  grow(tab, button: "Grow the reef")
  expect outcome(tab) == ("250 cm", 3, "The whole reef is 250 cm. {beaten}")
  expect in_sites(tab)[0] == "Best: 250 of 250 cm | Visit 2, 330 cm"

  tab.click("Return")
  expect text_of(tab, ".visit") == "Visit 3, ebb tide"
  expect text_of(tab, ".currents li") == "5 cm/s to the right | 35 cm/s to the left"
  expect text_of(tab, news_line)
    == "Four colonies were planted out and none stayed. The sand has six in all."
  expect text_of(tab, ".tally") == "0 of 5 slots filled, for 0 cm"
  expect tab.count(css(".forecast")) == 5
}

test "if every colony stays, the dive is over at once, and they grow on" {
  set_time_limit(240s)
  tab = open_game(window: phone)
  fill_lagoon_poorly(tab)
  grow(tab, button: "Grow the reef")
  expect text_of(tab, ".growth") == "40 cm | 5 cm | 20 cm | 35 cm | 35 cm"

  tab.click("Return")
  expect text_of(tab, news_line) == "No colonies were planted out and five stayed."
  tab.press("t")
  expect tab.count(css(".crate button:enabled")) == 0 and not tab.is_visible("Toss")
  expect not statuses(tab).has("Sinking") and tab.is_focused("Grow the reef")
  grow(tab, button: "Grow the reef")
  expect outcome(tab) == ("135 cm", 1, "The whole reef is 270 cm. It’s the kept one.")
  expect text_of(tab, ".size") == "now 80 cm | now 10 cm | now 40 cm | now 70 cm | now 70 cm"

  tab.click("Return")
  expect text_of(tab, news_line) == "Three colonies were planted out and two stayed."
  expect [1, 2, 3, 4, 5].map(slot => tab.count(css(".slots li:nth-child({slot}) .forecast")))
    == [1, 0, 0, 1, 1]
  expect text_of(tab, ".size-tag b") == "10 | 40"
}

test "a tab that's still on the same visit can't replace another's larger reef" {
  set_time_limit(400s)
  (tab, other) = (open_game(window: phone), open_game(window: phone))
  return_to(tab, first_reef)
  return_from_sites(other)
  other.hide()
  play_second_visit(tab)
  other.show()
  expect_second_visit_begins(other)
  grow(other)
  for either in [tab, other] {
    either.reload()
    expect in_sites(either)[0] == "No best yet | Visit 2, 330 cm"
  }
}

test "Return goes to a reef that another tab kept while the question was open" {
  set_time_limit(240s)
  (tab, other) = (open_game(window: phone), open_game(window: phone))
  plant(tab, 2, 5.4)
  grow(tab)
  if each(true, false) { tab.click("Return") } else { return_from_sites(tab) }
  expect tab.is_visible("Leave this dive?")
  tab.hide()
  plant_first_reef(other)
  grow(other)
  other.hide()
  tab.show()
  tab.click("Leave")
  expect_second_visit_begins(tab)
  plant(tab, 2, 3.6)
  grow(tab)
  expect in_sites(tab)[0] == "Best: 140 of 250 cm | Visit 2, 230 cm"
}

test "if the kept reef is removed while the question is open, the dive stays" {
  set_time_limit(120s)
  tab = open_game(window: phone)
  store_reef(tab, first_reef)
  plant(tab, 2, 5.4)
  return_from_sites(tab)
  expect tab.is_visible("Leave this dive?")
  tab.store_file(file_of(first_reef).0, none)
  wait(250ms)
  tab.click("Leave")
  expect text_of(tab, ".visit") == "Visit 1, usual currents"
  expect text_of(tab, ".tally") == "1 of 5 slots filled, for 50 cm"
}

test "a reef with no colonies is kept, and its return has neither an offer nor a note" {
  set_time_limit(180s)
  tab = open_game(window: phone)
  for tile in 1..=7 { toss(tab, tile, 18.0, angle: 50, spin: 1) }
  wait_for_divers(tab)
  grow(tab, button: "Grow the reef")
  expect text_of(tab, ".reef") == "The whole reef is 0 cm. It’s the kept one."
  expect in_sites(tab)[0] == "Best: 0 of 250 cm | Visit 1, 0 cm"
  tab.click("Return")
  expect text_of(tab, ".visit") == "Visit 2, flood tide"
  expect text_of(tab, news_line) == "No colonies were planted out and none stayed."
  expect tab.count(css(".offer, .no-offer")) == 0
}

test "Return asks before it clears tossed tiles away, and waits for the summers to end" {
  set_time_limit(120s)
  tab = open_game(window: phone)
  store_reef(tab, first_reef)
  plant(tab, 2, 5.4)
  return_from_sites(tab)
  tab.click("Stay")
  tab.click("Grow now")
  expect not tab.is_visible("Return")
  tab.click("Skip to the end")
  tab.click("Return")
  tab.click("Stay")
  expect text_of(tab, ".visit") == "Visit 1, usual currents" and outcome(tab).0 == "50 cm"
  tab.click("Return")
  tab.click("Leave")
  expect_second_visit_begins(tab)
}

test "starting over replays the visit even once its reef is kept, and the next site is on visit 1" {
  set_time_limit(120s)
  tab = open_game(window: phone)
  return_to(tab, first_reef)
  for again in ["Start over", "Dive again"] {
    grow(tab)
    expect outcome(tab) == ("40 cm", 0, "The whole reef is 180 cm. It’s the kept one.")
    tab.click(again)
    expect_second_visit_begins(tab)
  }

  grow(tab)
  tab.click("Next site")
  expect text_of(tab, "hgroup") == "Old Jetty Visit 1, usual currents"
  expect text_of(tab, ".tally") == "0 of 7 slots filled, for 0 cm"
}

test "a return from a summer part way through still finds all five summers' growth" {
  tab = open_game(window: phone)
  return_to(tab, first_reef)
  tab.click("Grow now")
  tab.type("Summer", "1")
  expect text_of(tab, ".reef-size") == "The whole reef is 148 cm."
  expect text_of(tab, ".size") == "now 48 cm"
  tab.click("Return")
  expect text_of(tab, news_line)
    == "One colony was planted out and none stayed. The sand has three in all."
}

test "Return works by keyboard and by touch in the smallest windows" {
  set_time_limit(120s)
  by_touch = each(true, false)
  tab = open_game(window: each((320, 568), (568, 320)), has_touch: by_touch)
  store_reef(tab, first_reef)
  for button in ["Sites", "Return to Sandy Lagoon", "Grow now", "Skip to the end", "Return"] {
    choose(tab, button, by_touch)
    expect not tab.overflows_horizontally(css(".panel, dialog"))
  }

  expect text_of(tab, ".visit") == "Visit 3, ebb tide"
  expect tab.bounding_box(css("hgroup")).y >= tab.bounding_box(css(".panel")).y
  tab.press("t")
  expect status_of(tab, 1) == "Sinking"
}
