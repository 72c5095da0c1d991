import test_tabs { css, wait }
import ./rules/flight
import ./rules/sites
import ./screen { color_at, open_game, toss }

with test_tabs

test "each slot shows its depth and light, and each layer its current" {
  tab = open_game()
  expect tab.texts(css(".depth")) == ["3.9 m", "3.9 m", "6.8 m", "6.8 m", "6.8 m"]
  expect tab.texts(css(".conditions .sr-only"))
    == [", full sun", ", full sun", ", full sun", ", full sun", ", dappled light"]
  expect tab.texts(css(".currents li")) == ["25 cm/s to the right", "15 cm/s to the left"]
}

test "each empty slot forecasts the growth of the coral in hand" {
  tab = open_game()
  expect tab.texts(css(".forecast")) == ["40", "40", "50", "50", "35"]
  expect tab.count(css(".forecast.ideal")) == 2
  expect tab.texts(css(".ruler .liked")) == ["4 m", "6 m"]

  tab.click("Tile 3: Sea fan on a disc")
  expect tab.texts(css(".forecast")) == ["5", "5", "35", "35", "50"]
  expect tab.attribute(css(".forecast.ideal"), "data-tip")
    == "Sea fan would grow 50 cm here, at 6.8 m: just right."
}

test "a filled slot has no forecast" {
  set_time_limit(120s)
  tab = open_game()
  toss(tab, "6", "14.8")
  wait(10s)
  expect tab.texts(css(".forecast")) == ["40", "40", "50", "50"]
}

test "a slot loses its forecast as soon as it's kept for a tile" {
  set_time_limit(120s)
  tab = open_game()
  toss(tab, "2", "5.4")
  expect tab.texts(css(".forecast")) == ["5", "5", "35", "35", "50"]
  wait(3s)
  expect tab.texts(css(".crate small"))[1] == "Landed"
  expect tab.texts(css(".forecast")) == ["5", "35", "35", "50"]
}

test "a slot's label lies over that slot in the picture" {
  tab = open_game()
  (canvas, label) =
    (tab.bounding_box(css(".stage canvas")), tab.bounding_boxes(css(".forecast"))[4])
  scale = min(canvas.width / 20.0, canvas.height / 13.8)
  expect (label.x + label.width / 2.0).is_near(canvas.x + canvas.width / 2.0 + 4.8 * scale, 1.5)
  expect (label.y + label.height / 2.0).is_near(canvas.y + canvas.height / 2.0 + 2.5 * scale, 1.5)
}

test "the ring on the sand marks where the tile will land" {
  tab = open_game()
  tab.type("Boat", "10")
  tab.type("Spin", "2")
  wait(500ms)
  path = flight.path_of(sites.lagoon, :disc, flight.Aim { boat_x: 10.0, angle: 35, spin: 2 })
  end = path[path.size - 1].position
  expect color_at(tab, end.x, end.y).r == 238
}
