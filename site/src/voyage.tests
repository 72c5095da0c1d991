import test_tabs { BrowserTab, css, role, wait }
import ./screen { grow_one, open_game, pick, toss }

with test_tabs

fn site_name(tab: BrowserTab) -> List<Text> { tab.texts(css(".panel h2")) }

test "another site has its own crate, slots and lane" {
  tab = open_game()
  pick(tab, "Harbor Channel")
  expect site_name(tab) == ["Harbor Channel"] and tab.count(css(".crate button")) == 10
  expect tab.texts(css(".forecast")) == ["5", "5", "30", "5", "5", "50", "20", "20"]
  expect tab.value("Boat") == "10"
  tab.press("d")
  for _ in 0..12 { tab.press("a") }
  expect tab.texts(css(".reading"))[0] == "9.0 m"
}

test "starting over asks first, and then no tile from the old dive comes down" {
  set_time_limit(120s)
  tab = open_game()
  toss(tab, "2", "5.4")
  tab.click("Start over")
  tab.click("Stay")
  expect tab.is_disabled("Tile 2: Staghorn on a slab")

  tab.click("Start over")
  tab.click("Leave")
  wait(7s)
  expect tab.count(css(".crate button:disabled")) == 0
  expect tab.texts(css(".tally")) == ["0 of 5 slots filled, for 0 cm"]
}

test "the best reef at each site is remembered, and a worse one doesn't replace it" {
  set_time_limit(120s)
  tab = open_game()
  grow_one(tab, "2", "5.4")
  tab.click("Dive again")
  grow_one(tab, "6", "5.4")
  tab.click("Next site")
  expect site_name(tab) == ["Old Jetty"] and tab.is_visible("Toss")

  tab.reload()
  tab.click("Sites")
  expect tab.texts(css(".site small"))[..2] == ["Best: 50 of 250 cm", "Not planted yet"]
}

test "the stars in the list of sites come from the logbook, and a broken one is ignored" {
  tab = open_game()
  tab.click("Sites")
  tab.store(:local, "logbook", `{"best":{"Old Jetty":245}}`)
  wait(250ms)
  expect tab.count(role(:img, "2 of 3 stars")) == 1 and tab.count(role(:img, "0 of 3 stars")) == 4
  tab.store(:local, "logbook", "seaweed")
  tab.reload()
  tab.click("Sites")
  expect tab.count(role(:img, "0 of 3 stars")) == 5
}
