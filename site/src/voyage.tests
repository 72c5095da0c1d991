import test_tabs { css, wait }
import ./testing/opening { open_game }
import ./testing/playing { grow, pick, plant, toss }
import ./testing/reading { in_sites, news_line, text_of, unplanted }

with test_tabs

test "another site has its own crate, slots and lane" {
  set_time_limit(120s)
  tab = open_game()
  pick(tab, "Harbor Channel")
  expect text_of(tab, ".panel h2") == "Harbor Channel" and tab.count(css(".crate button")) == 10
  expect tab.texts(css(".forecast")) == ["5", "5", "30", "5", "5", "50", "20", "20"]
  expect tab.value("Boat") == "10"
  tab.press("d")
  for _ in 0..12 { tab.press("a") }
  expect tab.texts(css(".reading"))[0] == "9.0 m"
  for _ in 0..22 { tab.press("d") }
  expect tab.texts(css(".reading"))[0] == "11.0 m"
  expect tab.attribute("Boat", "min") == "9" and tab.attribute("Boat", "max") == "11"
}

test "starting over asks first, and then no tile from the old dive comes down" {
  set_time_limit(120s)
  tab = open_game()
  toss(tab, 2, 5.4)
  tab.click("Start over")
  tab.click("Stay")
  expect tab.is_disabled("Tile 2: Staghorn on a slab")

  tab.click("Start over")
  tab.click("Leave")
  wait(7s)
  expect tab.count(css(".crate button:disabled")) == 0
  expect tab.texts(css(".tally")) == ["0 of 5 slots filled, for 0 cm"]
}

test "a new dive starts with the first tile, the first aim and the site's own briefing" {
  set_time_limit(120s)
  tab = open_game()
  toss(tab, 3, 17.0, angle: -10, spin: 2)
  pick(tab, "The Drop-off")
  tab.click("Leave")
  expect text_of(tab, ".panel h2") == "The Drop-off"
  expect tab.texts(css(".reading")) == ["4.0 m", "35° right", "none"]
  expect tab.texts(css(".crate [aria-pressed=true]")) == ["Wing"]
  expect tab.texts(css(".preferences h3")) == ["Scroll coral"]
  expect tab.has_text(css(news_line), "The boat has to stay over the shallows")
  expect tab.texts(css(".currents li"))
    == ["30 cm/s to the right", "20 cm/s to the left", "35 cm/s to the right"]
}

test "the list of sites leaves a dive alone, unless the player agrees to go elsewhere" {
  set_time_limit(120s)
  tab = open_game()
  toss(tab, 2, 5.4)
  pick(tab, "Sandy Lagoon")
  expect not tab.is_visible("Leave") and tab.is_disabled("Tile 2: Staghorn on a slab")
  pick(tab, "Old Jetty")
  tab.click("Stay")
  expect text_of(tab, ".panel h2") == "Sandy Lagoon"
    and tab.is_disabled("Tile 2: Staghorn on a slab")
}

test "starting over and diving again stay at the site, and the last site has no next one" {
  set_time_limit(180s)
  tab = open_game()
  pick(tab, "The Drop-off")
  tab.click("Start over")
  expect text_of(tab, ".panel h2") == "The Drop-off"
  plant(tab, 5, 3.0)
  grow(tab)
  tab.click("Next site")
  tab.click("Leave")
  expect text_of(tab, ".panel h2") == "Harbor Channel"

  plant(tab, 1, 9.0)
  grow(tab)
  expect not tab.is_visible("Next site")
  tab.click("Dive again")
  tab.click("Leave")
  expect text_of(tab, ".panel h2") == "Harbor Channel"
  expect tab.texts(css(".tally")) == ["0 of 8 slots filled, for 0 cm"]
}

test "a reload forgets a dive that's under way, and scores nothing for it" {
  set_time_limit(120s)
  tab = open_game()
  plant(tab, 2, 5.4)
  expect tab.texts(css(".tally")) == ["1 of 5 slots filled, for 50 cm"]
  tab.reload()
  expect tab.texts(css(".tally")) == ["0 of 5 slots filled, for 0 cm"]
  expect in_sites(tab)[0] == unplanted
}

test "the browser asks before a reload throws a dive away, but not before the first toss" {
  tab = open_game()
  tab.reload()
  expect tab.browser_messages() == []
  toss(tab, 2, 5.4)
  tab.reload()
  expect tab.browser_messages() == ["Leave site?"]
}

test "a dive that can go on isn't thrown away unasked while its reef is being looked at" {
  set_time_limit(120s)
  tab = open_game()
  plant(tab, 2, 5.4)
  grow(tab)
  for button in ["Start over", "Dive again", "Next site"] {
    tab.click(button)
    expect tab.is_visible("Leave this dive?")
    tab.click("Stay")
  }

  tab.click("Back to the boat")
  expect tab.texts(css(".tally")) == ["1 of 5 slots filled, for 50 cm"]
  tab.click("Grow now")
  tab.reload()
  expect tab.browser_messages() == ["Leave site?"]
}
