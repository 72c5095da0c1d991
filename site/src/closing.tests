import test_tabs { BrowserTab, css, role, wait }
import ./testing/opening { open_game }
import ./testing/pixels { color_at }
import ./testing/playing { pick, plant, toss }
import ./testing/reading { text_of }

with test_tabs

// A staghorn goes where it gains 10 cm a summer, and a sea fan into full sun, where it gains 7.
fn plant_two() -> BrowserTab {
  tab = open_game()
  toss(tab, 2, 5.4)
  plant(tab, 6, 12.2)
  tab
}

test "the reef grows a summer at a time, by what was forecast, and stops after five" {
  set_time_limit(120s)
  tab = plant_two()
  expect tab.texts(css(".tally")) == ["2 of 5 slots filled, for 85 cm"]
  tab.click("Grow now")
  expect text_of(tab, ".total strong") == "0 cm"
  wait(8s)
  expect text_of(tab, ".total strong") == "34 cm" and tab.is_visible("The third summer")
  wait(15s)
  expect text_of(tab, ".total strong") == "85 cm" and tab.is_visible("Five summers later")
  expect tab.texts(css(".name"))
    == ["Empty slot", "Staghorn", "Sea fan", "Empty slot", "Empty slot"]
  expect tab.texts(css(".growth")) == ["0 cm", "50 cm", "35 cm", "0 cm", "0 cm"]
  expect tab.texts(css("td small"))[2] == "6.8 m, full sun: too bright"
  expect tab.is_visible("Stars at 100, 175, 225 cm") and tab.is_visible(role(:img, "0 of 3 stars"))
}

test "the slider stops time at any summer, and the picture follows it" {
  set_time_limit(120s)
  tab = plant_two()
  tab.click("Grow now")
  tab.type("Summer", "5")
  wait(500ms)
  expect color_at(tab, 5.6, 3.25).r > 200
  tab.type("Summer", "0")
  wait(4s)
  expect color_at(tab, 5.6, 3.25).r < 100 and text_of(tab, ".total strong") == "0 cm"
}

test "the reef can't be grown with a tile on its way, and no tile is tossed while it grows" {
  set_time_limit(120s)
  tab = plant_two()
  tab.click("Grow now")
  tab.press("t")
  tab.click("Back to the boat")
  expect tab.count(css(".crate button:disabled")) == 2 and tab.is_enabled("Grow now")
  tab.click("Toss")
  expect tab.is_disabled("Grow now")
}

test "the report at a larger site has its own goals, and earns each star as the summers pass" {
  set_time_limit(180s)
  tab = open_game()
  pick(tab, "Old Jetty")
  toss(tab, 1, 10.0)
  toss(tab, 2, 9.0)
  plant(tab, 7, 3.5)
  tab.click("Grow now")
  expect tab.is_visible("Stars at 140, 245, 315 cm")
  titles = [
    "The first summer", "The second summer", "The third summer", "The fourth summer",
    "The fifth summer", "Five summers later",
  ]
  for summer in reverse 0..=5 {
    tab.type("Summer", "{summer}")
    grown = "{10 * summer} cm"
    expect tab.texts(css(".season")) == [titles[summer]]
    expect tab.texts(css(".growth")) == [grown, "0 cm", grown, "0 cm", "0 cm", grown, "0 cm"]
    expect tab.texts(css(".total")) == ["{30 * summer} cm of a possible 350"]
    expect tab.is_visible(role(:img, if summer == 5 { "1 of 3 stars" } else { "0 of 3 stars" }))
    expect tab.count(css(".stars .earned")) == if summer == 5 { 1 } else { 0 }
  }

  expect tab.texts(css(".name")).filter(name => name != "Empty slot")
    == ["Brain coral", "Scroll coral", "Cup coral"]
  expect tab.texts(css("td small"))[4..]
    == ["5.8 m, full sun", "5.8 m, full shade: just right", "5.8 m, full shade"]
}
