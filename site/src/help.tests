import test_tabs { css }
import ./testing/opening { open_game }

with test_tabs

test "the guide gives the rule for growth, and every coral's preferences" {
  tab = open_game()
  tab.click("How to play")
  expect tab.has_text(css(".growth-rule"), "gains 10 cm a summer")
  expect tab.has_text(css(".growth-rule"), "loses 2 for each meter")
  expect tab.has_text(css(".growth-rule"), "3 for each step")
  expect tab.has_text(css(".growth-rule"), "always gains at least 1.")
  expect tab.texts(css(".corals .likes")) == [
    "Likes 2–4 m deep in full sun",
    "Likes 4–7 m deep in full sun",
    "Likes 7–10 m deep in full sun",
    "Likes 3–6 m deep in dappled light",
    "Likes 6–10 m deep in dappled light",
    "Likes 3–9 m deep in full shade",
  ]
}

test "the guide explains keeping a reef, returning to it, moving a colony and the tides" {
  tab = open_game()
  tab.click("How to play")
  expect tab.has_text(css(".keeping-rule"), "highest visit, then the largest, then the earliest")
  expect tab.has_text(css(".return-rule"), "Colonies of 50 cm or more are planted out")
  expect tab.has_text(css(".move-rule"), "Once in each return visit, you can move a colony")
  expect tab.has_text(css(".move-rule"), "a lost tile, the diver fetches that tile after all.")
  expect tab.has_text(css(".tide-rule"), "Visit 2 is at flood, which adds 20 cm/s toward the right")
  expect tab.has_text(css(".tide-rule"), "Visit 3 is at ebb, which adds 20 toward the left")
}

test "the keys do nothing while the guide is open" {
  tab = open_game()
  tab.click("How to play")
  tab.press("t")
  tab.press("escape")
  expect tab.count(css(".crate button:disabled")) == 0
  tab.press("t")
  expect tab.count(css(".crate button:disabled")) == 1
}
