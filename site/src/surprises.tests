// Nothing that happens by itself turns a click or a key into a toss, a grown reef or a new visit.
import test_tabs { BoundingBox, BrowserTab, becomes_true, css, wait }
import ./reefs { first_reef, plant, return_to }
import ./screen { open_game, take_aim, text_of, toss }

with test_tabs

fn open_window(width: Int, height: Int, has_touch: Bool = false) -> BrowserTab {
  tab = open_game(has_touch: has_touch)
  tab.resize(width, height)
  tab
}

fn middle_of(box: BoundingBox) -> (F64, F64) { (box.x + box.width / 2.0, box.y + box.height / 2.0) }

// Presses whatever is at this point of the window by now.
fn press_at(tab: BrowserTab, point: (F64, F64), by_touch: Bool = false) {
  if by_touch {
    tab.finger_down(css("main"), point.0, point.1)
    tab.finger_up()
  } else {
    tab.point_at(css("main"), point.0, point.1)
    tab.pointer_down()
    tab.pointer_up()
  }
}

test "a click that's meant for Spin sets the spin, even as a landing tile ends the offer" {
  set_time_limit(180s)
  (width, height, by_touch) = each((1280, 760, false), (390, 844, true))
  tab = open_window(width, height, has_touch: by_touch)
  return_to(tab, first_reef)
  plant(tab, 1, "10")
  toss(tab, "7", "8", spin: "1")
  tab.click("Tile 2: Staghorn on a slab")
  spin = middle_of(tab.bounding_box("Spin"))
  expect tab.count(css(".offer")) == 1 and tab.value("Spin") == "1"
  expect becomes_true(30s, () => tab.count(css(".offer")) == 0)
  press_at(tab, spin, by_touch: by_touch)
  expect tab.texts(css(".crate small"))[1] == "Slab" and tab.texts(css(".reading"))[2] == "none"
}

test "a click that's meant for Skip to the end leaves the report, just after the summers end" {
  set_time_limit(180s)
  tab = open_window(1280, 760)
  for (tile, boat) in [(1, "4"), (3, "5"), (2, "12.4"), (6, "13.6")] { plant(tab, tile, boat) }
  plant(tab, 7, "11", spin: "1")
  tab.click("Grow the reef")
  skip = middle_of(tab.bounding_box("Skip to the end"))
  expect becomes_true(30s, () => tab.is_visible("Five summers later"))
  wait(100ms)
  press_at(tab, skip)
  expect text_of(tab, ".visit") == "Visit 1, usual currents"
  expect text_of(tab, ".total strong") == "135 cm" and tab.value("Summer") == "5"
}
