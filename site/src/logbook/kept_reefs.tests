// Saving the reef that each site keeps.
import test_tabs { css, wait }
import /site/src/rules/colony { Colony }
import /site/src/rules/sites
import /site/src/rules/visit { Reef }
import /site/src/testing/opening { open_game, phone }
import /site/src/testing/playing { grow, pick, plant, plant_first_reef, toss, wait_for_divers }
import /site/src/testing/reading { in_sites, news_line, text_of, unplanted }
import /site/src/testing/reefs { colony_of, file_of, first_reef, store_reef }

with test_tabs

test "a reef is kept as soon as it starts to grow, and outlasts a reload" {
  set_time_limit(120s)
  tab = open_game()
  plant_first_reef(tab)
  expect in_sites(tab)[0] == unplanted
  tab.click("Grow now")
  expect tab.texts(css(".reef")) == ["The whole reef is 0 cm. It’s the kept one."]
  tab.reload()
  expect in_sites(tab)[..2] == ["Best: 140 of 250 cm | Visit 1, 140 cm", unplanted]
}

test "of two reefs of one size the earlier is kept, until a larger one takes its place" {
  set_time_limit(120s)
  tab = open_game()
  earlier = Reef { visit: 1, frames: [none, none, none, none, colony_of(6, 50)], sand: [] }
  store_reef(tab, earlier)
  plant(tab, 2, 5.4)
  grow(tab)
  expect tab.texts(css(".keeping")) == ["It isn’t kept. The kept one is from visit 1, at 50 cm."]
  expect tab.stored_file(file_of(earlier).0) is not none

  tab.click("Back to the boat")
  plant(tab, 1, 4.0)
  grow(tab)
  expect tab.texts(css(".reef")) == ["The whole reef is 90 cm. It’s the kept one."]
  wait(250ms)
  expect tab.stored_file(file_of(earlier).0) is none
}

test "when three tabs grow reefs at once, each is told which one is kept" {
  set_time_limit(180s)
  tabs = [open_game(), open_game(), open_game()]
  toss(tabs[0], 6, 12.2)
  toss(tabs[1], 2, 5.4)
  toss(tabs[2], 6, 14.8)
  for tab in tabs { wait_for_divers(tab) }
  for tab in tabs { tab.click("Grow now") }
  wait(500ms)
  beaten = "It isn’t kept. The kept one is from visit 1, at 50 cm."
  expect tabs.flat_map(tab => tab.texts(css(".keeping"))) == [beaten, "It’s the kept one.", beaten]
}

test "a later visit that was under way replaces another tab's larger reef, but not its best" {
  set_time_limit(240s)
  (tab, other) = (open_game(window: phone), open_game(window: phone))
  plant(tab, 2, 5.4)
  grow(tab)
  tab.click("Return")
  tab.click("Leave")
  tab.hide()
  plant_first_reef(other)
  grow(other)
  expect text_of(other, ".reef") == "The whole reef is 140 cm. It’s the kept one."
  tab.show()
  plant(tab, 2, 3.6)
  grow(tab)
  expect text_of(tab, ".reef") == "The whole reef is 100 cm. It’s the kept one."
  wait(250ms)
  expect text_of(other, ".keeping") == "It isn’t kept. The kept one is from visit 2, at 100 cm."
  expect in_sites(other)[0] == "Best: 140 of 250 cm | Visit 2, 100 cm"
}

test "a damaged reef is ignored, spoils no other reef or score, and makes way for a new one" {
  set_time_limit(120s)
  tab = open_game()
  tab.store(:local, "logbook", `{"best":{"Sandy Lagoon":140}}`)
  bare = Reef { visit: 4, frames: List<Colony?>.filled(7, none), sand: [] }
  store_reef(tab, bare, place: sites.all[1])
  (name, text) = file_of(first_reef)
  for damaged in ["seaweed", text[..text.size - 9], text.replace("40", "41"), "null"] {
    tab.store_file(name, damaged.bytes)
    tab.reload()
    expect in_sites(tab)[..2] == ["Best: 140 of 250 cm", "No best yet | Visit 4, 0 cm"]
  }

  plant(tab, 2, 5.4)
  grow(tab)
  expect in_sites(tab)[..2]
    == ["Best: 140 of 250 cm | Visit 1, 50 cm", "No best yet | Visit 4, 0 cm"]
}

test "a reef that can't be saved doesn't cost the player the one that was" {
  set_time_limit(120s)
  tab = open_game()
  store_reef(tab, Reef { visit: 1, frames: [none, none, none, none, colony_of(1, 35)], sand: [] })
  tab.set_storage_full(true)
  plant(tab, 2, 5.4)
  grow(tab)
  wait(1s)
  expect tab.is_visible("Your changes couldn't be saved on this device.")
  tab.reload()
  expect in_sites(tab)[0] == "No best yet | Visit 1, 35 cm"
}

const not_saved = "It couldn’t be saved, and will be gone when the page closes."

test "each reef that can't be saved says so, and can be returned to until the page closes" {
  set_time_limit(180s)
  tab = open_game(window: phone)
  tab.set_storage_full(true)
  plant(tab, 2, 5.4)
  grow(tab)
  expect text_of(tab, ".reef") == "The whole reef is 50 cm. {not_saved}"
  tab.click("Dismiss")
  tab.click("Back to the boat")
  plant(tab, 6, 14.8)
  grow(tab)
  expect text_of(tab, ".reef") == "The whole reef is 100 cm. {not_saved}"
  tab.click("Return")
  tab.click("Leave")
  expect text_of(tab, ".visit") == "Visit 2, flood tide"
  expect text_of(tab, news_line) == "Two colonies were planted out and none stayed."
  tab.reload()
  expect in_sites(tab)[0] == unplanted
}

test "a reef and a score whose save failed are saved along with the next that works" {
  set_time_limit(180s)
  tab = open_game(window: phone)
  tab.set_storage_full(true)
  plant(tab, 2, 5.4)
  grow(tab)
  expect text_of(tab, ".keeping") == not_saved
  tab.click("Dismiss")
  tab.set_storage_full(false)
  tab.click("Next site")
  tab.click("Leave")
  plant(tab, 2, 9.0)
  grow(tab)
  tab.reload()
  expect in_sites(tab)[..2]
    == ["Best: 50 of 250 cm | Visit 1, 50 cm", "Best: 50 of 350 cm | Visit 1, 50 cm"]
}

// The last two reefs are a lesser one and the first one again, so neither is sent to be saved.
test "whichever saves fail, a report speaks of the kept one exactly when a new tab would find it" {
  set_time_limit(400s)
  (tab, fresh) = (open_game(window: phone), open_game(window: phone))
  fresh.hide()
  for turn, (site, tile, boat) in [(0, 2, 5.4), (1, 2, 9.0), (0, 6, 12.2), (0, 2, 5.4)] {
    if turn < 2 { tab.set_storage_full(each(true, false)) }
    if turn > 0 {
      if turn == 3 { tab.click("Dive again") } else { pick(tab, sites.all[site].name) }
      tab.click("Leave")
    }

    plant(tab, tile, boat)
    grow(tab)
    fresh.show()
    fresh.reload()
    is_on_disk = in_sites(fresh)[site].ends_with("Visit 1, 50 cm")
    fresh.hide()
    report = text_of(tab, ".keeping")
    expect report.contains("kept one") == is_on_disk
    expect report.contains("couldn’t be saved") == not is_on_disk
    if tab.is_visible("Dismiss") { tab.click("Dismiss") }
  }
}
