import test_tabs { css }
import ./screen { open_game }

with test_tabs

test "the guide gives the rule for growth, and every coral's preferences" {
  tab = open_game()
  tab.click("How to play")
  expect tab.has_text(css(".growth-rule"), "gains 10 cm a summer")
  expect tab.has_text(css(".growth-rule"), "loses 2 for each meter")
  expect tab.has_text(css(".growth-rule"), "3 for each step")
  expect tab.has_text(css(".growth-rule"), "always gains at least 1.")
  expect tab.texts(css(".corals .likes")) == [
    "Likes 2–4 m deep in full sun",
    "Likes 4–7 m deep in full sun",
    "Likes 7–10 m deep in full sun",
    "Likes 3–6 m deep in dappled light",
    "Likes 6–10 m deep in dappled light",
    "Likes 3–9 m deep in full shade",
  ]
}

test "the keys do nothing while the guide is open" {
  tab = open_game()
  tab.click("How to play")
  tab.press("t")
  tab.press("escape")
  expect tab.count(css(".crate button:disabled")) == 0
  tab.press("t")
  expect tab.count(css(".crate button:disabled")) == 1
}
