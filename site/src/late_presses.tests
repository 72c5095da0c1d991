// Nothing that happens by itself turns a click or a key into a toss, a grown reef or a new visit.
import test_tabs { BoundingBox, BrowserTab, becomes_true, css, wait }
import ./rules/visit { Reef }
import ./testing/opening { open_game, phone }
import ./testing/pixels { middle_of }
import ./testing/playing { fill_lagoon_poorly, grow, plant, return_to, toss }
import ./testing/reading { offer_button, outcome, status_of, text_of }
import ./testing/reefs { colony_of, first_reef }

with test_tabs

// Presses whatever is at this point of the window by now.
fn press_at(tab: BrowserTab, point: (F64, F64), by_touch: Bool = false) {
  if by_touch {
    tab.finger_down(css("main"), point.0, point.1)
    tab.finger_up()
  } else {
    tab.point_at(css("main"), point.0, point.1)
    tab.pointer_down()
    tab.pointer_up()
  }
}

test "a click that's meant for Spin sets the spin, even as a landing tile ends the offer" {
  set_time_limit(180s)
  (width, height, by_touch) = each((1280, 760, false), (390, 844, true))
  tab = open_game(window: (width, height), has_touch: by_touch)
  return_to(tab, first_reef)
  plant(tab, 1, 10.0)
  toss(tab, 7, 8.0, spin: 1)
  tab.click("Tile 2: Staghorn on a slab")
  spin = middle_of(tab.bounding_box("Spin"))
  expect tab.count(offer_button) == 1 and tab.value("Spin") == "1"
  expect becomes_true(30s, () => tab.count(offer_button) == 0)
  press_at(tab, spin, by_touch: by_touch)
  expect status_of(tab, 2) == "Slab" and tab.texts(css(".reading"))[2] == "none"
}

test "a click that's meant for Skip to the end leaves the report, just after the summers end" {
  set_time_limit(180s)
  tab = open_game(window: (1280, 760))
  fill_lagoon_poorly(tab)
  tab.click("Grow the reef")
  skip = middle_of(tab.bounding_box("Skip to the end"))
  expect becomes_true(30s, () => tab.is_visible("Five summers later"))
  wait(100ms)
  press_at(tab, skip)
  expect text_of(tab, ".visit") == "Visit 1, usual currents"
  expect text_of(tab, ".total strong") == "135 cm" and tab.value("Summer") == "5"
}

test "just after the summers end, no button starts a visit, but Back to the boat works" {
  set_time_limit(120s)
  tab = open_game(window: phone)
  plant(tab, 2, 5.4)
  tab.click("Grow now")
  expect becomes_true(30s, () => tab.is_visible("Five summers later"))
  wait(100ms)
  expect ["Dive again", "Return", "Next site"].all(button => tab.is_disabled(button))
  tab.click("Back to the boat")
  expect text_of(tab, ".tally") == "1 of 5 slots filled, for 50 cm" and tab.is_visible("Toss")
}

test "Skip to the end holds up none of the buttons that take its place" {
  set_time_limit(120s)
  tab = open_game(window: phone)
  return_to(tab, first_reef)
  grow(tab)
  expect ["Dive again", "Return", "Next site"].all(button => tab.is_enabled(button))
}

const windows = [(320, 568), (568, 320), (390, 844), (1280, 760)]

fn holds(box: BoundingBox, point: (F64, F64)) -> Bool {
  box.x <= point.0 <= box.x + box.width and box.y <= point.1 <= box.y + box.height
}

// Places all over these controls, as far as they're in view.
fn points_on(tab: BrowserTab, selector: Str) -> List<(F64, F64)> {
  var points = List<(F64, F64)>()
  for box in tab.bounding_boxes(css(selector)) {
    for (across, down) in [(0.1, 0.1), (0.9, 0.1), (0.5, 0.5), (0.1, 0.9), (0.9, 0.9)] {
      points.push((box.x + across * box.width, box.y + down * box.height))
    }
  }

  panel = tab.bounding_box(css(".panel"))
  points.filter(point => holds(panel, point))
}

const every_control = ".crate, .slider input, .sliders + button"

// Three tiles are on their way to the last three slots, for which the sea fan has an offer.
fn open_filling_frames(width: Int, height: Int) -> BrowserTab {
  tab = open_game(window: (width, height), has_touch: height != 760)
  frames = [some(colony_of(1, 40)), some(colony_of(6, 10)), none, none, none]
  return_to(tab, Reef { visit: 1, frames, sand: [] })
  for (tile, boat) in [(6, 14.8), (2, 11.6), (1, 10.0)] { toss(tab, tile, boat) }
  tab
}

fn open_dive_that_will_end() -> BrowserTab {
  (width, height) = each(windows)
  tab = open_filling_frames(width, height)
  tab.scroll_by(css(".panel"), 0.0, each(-2000.0, 2000.0))
  wait(250ms)
  tab
}

test "in any window, the controls stay put while tiles land, news comes and the offer changes" {
  set_time_limit(240s)
  tab = open_dive_that_will_end()
  boxes = tab.bounding_boxes(css(every_control))
  var offers = Set<Text>()
  while tab.is_visible("Toss") {
    expect tab.bounding_boxes(css(every_control)) == boxes
    _ = offers.add(text_of(tab, ".offer b"))
    wait(500ms)
  }

  expect offers.size == 4 and offers.has("")
}

test "in any window, no click that's meant for a control grows the reef as the dive ends" {
  set_time_limit(240s)
  tab = open_dive_that_will_end()
  expect becomes_true(30s, () => tab.count(offer_button) == 0)
  points = points_on(tab, every_control)
  expect becomes_true(30s, () => not tab.is_visible("Toss"))
  wait(400ms)
  for point in points {
    press_at(tab, point)
    expect not tab.is_visible("Skip to the end")
  }

  wait(500ms)
  tab.click("Grow the reef")
  expect tab.is_visible("Skip to the end")
}

test "in any window, no click or key that's meant for the summers starts a visit as they end" {
  set_time_limit(240s)
  (width, height) = each(windows)
  tab = open_game(window: (width, height), has_touch: height != 760)

  // With every slot filled, there's no "Back to the boat".
  frames = List.filled(5, some(colony_of(1, 10)))
  is_over = each(true, false)
  return_to(tab, if is_over { Reef { visit: 1, frames, sand: [] } } else { first_reef })
  tab.click(if is_over { "Grow the reef" } else { "Grow now" })
  tab.focus("Skip to the end")
  wait(17s)
  points = points_on(tab, ".choices button")
  expect becomes_true(5s, () => not tab.is_visible("Skip to the end"))
  wait(400ms)
  tab.press("enter")
  for point in points {
    if not is_over and holds(tab.bounding_box("Back to the boat"), point) { continue }
    press_at(tab, point)
    expect tab.is_visible("Five summers later")
  }

  wait(500ms)
  tab.click("Return")
  expect text_of(tab, ".visit") == "Visit 3, ebb tide"
}

// The crate is empty, and its last tiles are sinking out of reach.
fn open_emptied_crate() -> BrowserTab {
  tab = open_game(window: phone)
  return_to(tab, first_reef)
  for tile in 1..=7 { toss(tab, tile, 18.0) }
  tab
}

test "Enter makes the move if the offer had the focus when the last tile landed" {
  set_time_limit(180s)
  tab = open_emptied_crate()
  while not tab.is_focused(offer_button) { tab.press("tab") }
  expect not tab.is_visible("Grow the reef")
  expect becomes_true(30s, () => tab.is_visible("Grow the reef"))
  tab.press("enter")
  expect not tab.is_visible("Skip to the end")
  expect text_of(tab, ".slots li:nth-child(3) .size-tag") == "Table coral stayed, and is 40 cm"
  tab.press("tab")
  expect tab.is_focused("Grow the reef")
  grow(tab, button: "Grow the reef")
  expect outcome(tab) == ("50 cm", 0, "The whole reef is 190 cm. It’s the kept one.")
}

test "whichever control has the focus as the dive ends, a key that's meant for it grows no reef" {
  set_time_limit(300s)
  (control, is_crate_empty) = each(
    ("Toss", false),
    ("Spin", false),
    ("Tile 3: Sea fan on a disc", false),
    ("Mute", false),
    ("Start over", true),
    (offer_button, true),
  )
  tab = if is_crate_empty { open_emptied_crate() } else { open_filling_frames(390, 844) }
  tab.focus(control)
  expect becomes_true(30s, () => tab.is_visible("Grow the reef"))
  wait(400ms)
  expect tab.is_focused(if control == offer_button { offer_button } else { "Grow the reef" })
  for key in ["enter", "space"] {
    tab.press(key)
    expect not tab.is_visible("Skip to the end")
  }

  wait(500ms)
  tab.press_in("Grow the reef", "enter")
  expect tab.is_visible("Skip to the end")
}

test "with the focus on no control, Enter grows the reef as soon as the last tile lands" {
  set_time_limit(180s)
  tab = open_emptied_crate()
  expect becomes_true(30s, () => tab.is_visible("Grow the reef"))
  tab.press("enter")
  expect tab.is_visible("Skip to the end")
}

test "the offer keeps the focus through each change, for as long as it's there" {
  set_time_limit(180s)
  tab = open_filling_frames(390, 844)
  tab.focus(offer_button)
  var offers = Set<Text>()
  while tab.count(offer_button) == 1 {
    expect tab.is_focused(offer_button)
    _ = offers.add(text_of(tab, ".offer b"))
    wait(250ms)
  }

  tab.press("enter")
  expect offers.size == 3 and tab.count(css(".crate button:disabled")) == 3
}
