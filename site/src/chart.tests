import test_tabs { BrowserTab, css, role, wait }
import ./rules/sites
import ./testing/opening { open_game }
import ./testing/pixels { middle_of, pixels_per_meter, point_in_window, sea_canvas }
import ./testing/playing { begin_visit, pick, plant, toss }
import ./testing/reading { status_of }

with test_tabs

test "each slot shows its depth and light, and each layer its current" {
  tab = open_game()
  expect tab.texts(css(".depth")) == ["3.9 m", "3.9 m", "6.8 m", "6.8 m", "6.8 m"]
  expect tab.texts(css(".conditions .sr-only"))
    == [", full sun", ", full sun", ", full sun", ", full sun", ", dappled light"]
  expect tab.texts(css(".currents li")) == ["25 cm/s to the right", "15 cm/s to the left"]
}

test "each empty slot forecasts the growth of the coral in hand" {
  tab = open_game()
  expect tab.texts(css(".forecast")) == ["40", "40", "50", "50", "35"]
  expect tab.count(css(".forecast.ideal")) == 2 and tab.texts(css(".legend .gold")) == ["50"]
  expect tab.texts(css(".ruler .liked")) == ["4 m", "6 m"]

  tab.click("Tile 3: Sea fan on a disc")
  expect tab.texts(css(".forecast")) == ["5", "5", "35", "35", "50"]
  expect tab.attribute(css(".forecast.ideal"), "data-tip")
    == "Sea fan would grow 50 cm here, at 6.8 m: just right."
  expect tab.attribute(css(".slots li:nth-child(1) .forecast"), "data-tip")
    == "Sea fan would grow 5 cm here, at 3.9 m: too shallow and too bright."
}

test "a filled slot has no forecast" {
  set_time_limit(120s)
  tab = open_game()
  plant(tab, 6, 14.8)
  expect tab.texts(css(".forecast")) == ["40", "40", "50", "50"]
}

test "a slot loses its forecast as soon as it's kept for a tile" {
  set_time_limit(120s)
  tab = open_game()
  toss(tab, 2, 5.4)
  expect tab.texts(css(".forecast")) == ["5", "5", "35", "35", "50"]
  wait(3s)
  expect status_of(tab, 2) == "Landed"
  expect tab.texts(css(".forecast")) == ["5", "35", "35", "50"]
}

test "a slot's label lies over that slot in the picture" {
  tab = open_game()
  label = middle_of(tab.bounding_boxes(css(".forecast"))[4])
  over_slot = point_in_window(tab.bounding_box(sea_canvas), 14.8, 6.5)
  expect label.0.is_near(over_slot.0, 1.5) and label.1.is_near(over_slot.1, 1.5)
}

fn icon_in(tab: BrowserTab, selector: Str) -> Text? {
  tab.attribute(css("{selector} svg path"), "d")
}

test "a slot's icon is the one that's shown for the corals that like its light" {
  tab = open_game()
  pick(tab, "Old Jetty")
  likes = ["2", "3", "1"].map(tile => {
    tab.click(css(".crate button:nth-child({tile})"))
    icon_in(tab, ".likes")
  })

  (sun, dappled, shade) = (likes[0], likes[1], likes[2])
  expect sun != dappled and dappled != shade and shade != sun
  expect [1, 2, 3, 4, 5, 6, 7].map(slot => icon_in(tab, ".slots li:nth-child({slot})"))
    == [dappled, dappled, sun, sun, sun, shade, shade]
}

test "each current's label points the way that it flows" {
  tab = open_game()

  // A chevron's first stroke goes toward its tip, so its sign gives the direction.
  (upper, lower) =
    (icon_in(tab, ".currents li:first-child"), icon_in(tab, ".currents li:last-child"))
  expect [upper, lower].map(path => path?.cut('l').1?.starts_with("-")) == [false, true]
}

test "at the jetty's ebb the top layer shows 0 with no arrow, and visit 4 is as usual" {
  tab = open_game()
  begin_visit(tab, 3, place: sites.all[1])
  expect tab.texts(css(".currents li"))
    == ["0 cm/s and still", "50 cm/s to the left", "5 cm/s to the left"]
  expect [1, 2, 3].map(layer => tab.count(css(".currents li:nth-child({layer}) svg"))) == [0, 1, 1]
  expect icon_in(tab, ".currents li:last-child")?.cut('l').1?.starts_with("-") == true

  begin_visit(tab, 4, place: sites.all[1])
  expect tab.texts(css(".currents li"))
    == ["20 cm/s to the right", "30 cm/s to the left", "15 cm/s to the right"]
  expect tab.texts(css(".visit")) == ["Visit 4, usual currents"]
}

fn expect_at_depths(tab: BrowserTab, selector: Str, depths: [F64]) {
  (canvas, labels) = (tab.bounding_box(sea_canvas), tab.bounding_boxes(css(selector)))
  for i, depth in depths {
    (_, level) = point_in_window(canvas, 0.0, depth)
    expect middle_of(labels[i]).1.is_near(level, 0.05 * pixels_per_meter(canvas))
  }
}

test "the ruler's marks lie at their depths, and each current's label in the middle of its layer" {
  tab = open_game()
  pick(tab, "Old Jetty")
  expect tab.texts(css(".ruler span")) == ["2 m", "4 m", "6 m", "8 m", "10 m"]
  expect_at_depths(tab, ".ruler span", [2.0, 4.0, 6.0, 8.0, 10.0])
  expect_at_depths(tab, ".currents li", [1.25, 4.0, 6.75])
}

test "the keyboard can find out a slot's depth, and why a coral would do badly there" {
  tab = open_game(window: (390, 800))
  tab.press_in("Mute", "tab")
  wait(1s)
  expect tab.texts(role(:tooltip)) == ["Table coral would grow 40 cm here, at 3.9 m: too shallow."]
}

test "at every site, Tab comes to each thing that has a tooltip" {
  set_time_limit(180s)
  tab = open_game()
  for place in sites.all {
    pick(tab, place.name)
    var tips_seen = 0
    tab.focus("Sites")
    while not tab.is_focused("Toss") {
      tab.press("tab")
      tips_seen += tab.count(css("[data-tip]:focus"))
    }

    expect tips_seen == tab.count(css("[data-tip]")) and tips_seen >= place.slot_count()
  }
}
