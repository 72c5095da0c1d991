// Saving scores, and reading those that this version or an earlier one saved.
import json
import test_tabs { css, role, wait }
import /site/src/testing/opening { open_game }
import /site/src/testing/playing { grow, pick, plant, toss, wait_for_divers }
import /site/src/testing/reading { in_sites, text_of, unplanted }

with test_tabs

test "a score belongs to the site where it was grown, and to no other" {
  set_time_limit(120s)
  (number, name, tile, boat, card) = each(
    (0, "Sandy Lagoon", 6, 12.2, "Best: 35 of 250 cm | Visit 1, 35 cm"),
    (1, "Old Jetty", 2, 9.0, "Best: 50 of 350 cm | Visit 1, 50 cm"),
    (2, "Sargassum Drift", 7, 3.8, "Best: 30 of 400 cm | Visit 1, 30 cm"),
    (3, "The Drop-off", 5, 3.0, "Best: 40 of 350 cm | Visit 1, 40 cm"),
    (4, "Harbor Channel", 1, 9.0, "Best: 5 of 400 cm | Visit 1, 5 cm"),
  )
  tab = open_game()
  pick(tab, name)
  plant(tab, tile, boat)
  grow(tab)
  expected = List<Text>.filled_by(5, other => if other == number { card } else { unplanted })
  expect in_sites(tab) == expected
  tab.reload()
  expect in_sites(tab) == expected
}

test "a reef counts in full as soon as it starts to grow, and a better one replaces it" {
  set_time_limit(120s)
  tab = open_game()
  plant(tab, 6, 12.2)
  expect in_sites(tab)[0] == unplanted
  tab.click("Grow now")
  expect in_sites(tab)[0] == "Best: 35 of 250 cm | Visit 1, 35 cm"

  tab.click("Back to the boat")
  plant(tab, 2, 5.4)
  grow(tab)
  expect in_sites(tab)[0] == "Best: 85 of 250 cm | Visit 1, 85 cm"
}

test "dives in three tabs at once keep the best score at each site" {
  set_time_limit(180s)
  tabs = [open_game(), open_game(), open_game()]
  pick(tabs[1], "Old Jetty")
  toss(tabs[0], 2, 5.4)
  toss(tabs[1], 7, 9.0)
  toss(tabs[2], 6, 12.2)
  for tab in tabs { wait_for_divers(tab) }
  for tab in tabs { tab.click("Grow now") }
  wait(500ms)
  for tab in tabs {
    expect in_sites(tab)[..3]
      == ["Best: 50 of 250 cm | Visit 1, 50 cm", "Best: 15 of 350 cm | Visit 1, 15 cm", unplanted]
  }
}

test "a saved score that no reef could reach is ignored, and the next reef replaces it" {
  set_time_limit(120s)
  tab = open_game()
  impossible = each("251", "-5", "9223372036854775807")
  tab.store(:local, "logbook", `{"best":{"Old Jetty":350,"Sandy Lagoon":` + impossible + "}}")
  tab.reload()
  expect in_sites(tab)[..2] == [unplanted, "Best: 350 of 350 cm"]
  plant(tab, 2, 5.4)
  grow(tab)
  expect in_sites(tab)[..2] == ["Best: 50 of 250 cm | Visit 1, 50 cm", "Best: 350 of 350 cm"]
}

test "a damaged score doesn't cost the player those of the other sites" {
  set_time_limit(120s)
  tab = open_game()
  tab.store(:local, "logbook", `{"best":{"Old Jetty":350,"Sandy Lagoon":9223372036854775808}}`)
  tab.reload()
  plant(tab, 2, 5.4)
  grow(tab)
  expect in_sites(tab)[..2] == ["Best: 50 of 250 cm | Visit 1, 50 cm", "Best: 350 of 350 cm"]
}

test "whatever is saved for one site, each of the others keeps its score" {
  set_time_limit(180s)
  tab = open_game()
  tab.click("Sites")
  names = ["Sandy Lagoon", "Old Jetty", "Sargassum Drift", "The Drop-off", "Harbor Channel"]
  intact = [250, 350, 400, 350, 400].map(possible => "Best: 100 of {possible} cm")

  // These are every kind of JSON value, apart from a possible score.
  for turn, damage in ["null", "true", "-1", "12.5", "1e30", `"50"`, "[50]", `{"cm":50}`] {
    damaged = turn % names.size
    entries = List<Text>.filled_by(names.size, number => {
      "{json.quote(names[number])}:{if number == damaged { damage } else { "100" }}"
    })

    tab.store(:local, "logbook", `{"best":{` + entries.join(",") + "}}")
    wait(250ms)
    expect tab.texts(css(".site small")) == intact[..damaged] + [unplanted] + intact[damaged + 1..]
  }
}

// A tab's view of storage can lag, so the other tab saves without having seen this one's score.
test "a score outlasts another tab's save at the same moment" {
  set_time_limit(120s)
  tab = open_game()
  plant(tab, 2, 5.4)
  grow(tab)
  tab.store(:local, "logbook", `{"best":{"Old Jetty":15}}`)
  tab.reload()
  expect in_sites(tab)[..2] == ["Best: 50 of 250 cm | Visit 1, 50 cm", "Best: 15 of 350 cm"]
}

test "a score outlasts a browser that's killed, and loses its last minute of local storage" {
  set_time_limit(120s)
  tab = open_game()
  plant(tab, 2, 5.4)
  grow(tab)
  for key in tab.stored_keys(:local) { tab.store(:local, key, none, is_heard: false) }
  tab.reload()
  expect in_sites(tab)[0] == "Best: 50 of 250 cm | Visit 1, 50 cm"
}

test "a site's best is the better of an earlier version's score and a new one" {
  set_time_limit(120s)
  tab = open_game()
  plant(tab, 2, 5.4)
  grow(tab)
  for (old_total, best) in [(45, 50), (55, 55)] {
    tab.store(:local, "logbook", `{"best":{"Sandy Lagoon":` + "{old_total}" + "}}")
    tab.reload()
    expect in_sites(tab)[0] == "Best: {best} of 250 cm | Visit 1, 50 cm"
  }
}

test "a record that's damaged is ignored, and the others are read" {
  tab = open_game()
  tab.store_file("scores/50 at Sandy Lagoon", `{"site_name":"Sandy Lagoon","total":50}`.bytes)
  tab.store_file("scores/90 at Sandy Lagoon", "seaweed".bytes)
  tab.store_file("scores/15 at Old Jetty", `{"site_name":"Old Jetty","total":351}`.bytes)
  tab.reload()
  expect in_sites(tab)[..2] == ["Best: 50 of 250 cm", unplanted]
}

test "if a score can't be saved, the player is told, and it's still listed" {
  set_time_limit(120s)
  tab = open_game()
  tab.set_storage_full(true)
  plant(tab, 2, 5.4)
  grow(tab)
  expect tab.is_visible("Your changes couldn't be saved on this device.")
  expect in_sites(tab)[0] == "Best: 50 of 250 cm | Visit 1, 50 cm"
}

test "the best score at each site is remembered, and a worse one doesn't replace it" {
  set_time_limit(120s)
  tab = open_game()
  plant(tab, 2, 5.4)
  grow(tab)
  tab.click("Dive again")
  tab.click("Leave")
  plant(tab, 6, 5.4)
  grow(tab)
  tab.click("Next site")
  tab.click("Leave")
  expect text_of(tab, ".panel h2") == "Old Jetty" and tab.is_visible("Toss")

  tab.reload()
  expect in_sites(tab)[..2] == ["Best: 50 of 250 cm | Visit 1, 50 cm", unplanted]
}

test "the stars in the list of sites come from an earlier version's scores, unless those are broken" {
  tab = open_game()
  tab.click("Sites")
  tab.store(:local, "logbook", `{"best":{"Old Jetty":245}}`)
  wait(250ms)
  expect tab.count(role(:img, "2 of 3 stars")) == 1 and tab.count(role(:img, "0 of 3 stars")) == 4
  tab.store(:local, "logbook", "seaweed")
  tab.reload()
  tab.click("Sites")
  expect tab.count(role(:img, "0 of 3 stars")) == 5
}

test "the stars in the list of sites go by the size of each site" {
  tab = open_game()
  tab.store(
    :local,
    "logbook",
    `{"best":{"Sandy Lagoon":225,"Old Jetty":225,"Sargassum Drift":159,"Harbor Channel":280}}`,
  )
  tab.click("Sites")
  expect [1, 2, 3, 4, 5].map(site => tab.count(css(".site:nth-child({site}) .earned")))
    == [3, 1, 0, 0, 2]
}

test "a score from before reefs were kept still counts, and offers no return" {
  tab = open_game()
  tab.store_file("scores/250 at Sandy Lagoon", `{"site_name":"Sandy Lagoon","total":250}`.bytes)
  tab.store(:local, "logbook", `{"best":{"Old Jetty":350}}`)
  tab.reload()
  expect in_sites(tab)[..2] == ["Best: 250 of 250 cm", "Best: 350 of 350 cm"]
  tab.click("Sites")
  expect tab.count(css(".kept")) == 0
}
