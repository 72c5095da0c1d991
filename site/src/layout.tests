// What can be seen and read in each window that the game supports.
import test_tabs { BoundingBox, BrowserTab, css, wait }
import ./rules/site { Site }
import ./rules/sites
import ./testing/opening { open_game, phone }
import ./testing/pixels { middle_of }
import ./testing/playing { choose, grow, pick, plant, return_to, toss }
import ./testing/reading { news_line, offer_button, text_of }
import ./testing/reefs { busy_reef, first_offer, first_reef }

with test_tabs

fn overlapping(boxes: [BoundingBox]) -> List<BoundingBox> {
  boxes.filter(box => boxes.count(other => other.overlaps(box)) > 1)
}

test "on a phone, the sea and the Toss button are both in view" {
  tab = open_game()
  (width, height) = each((360, 640), (844, 390))
  tab.resize(width, height)
  expect not tab.overflows_horizontally(css("html"))
  (sea, button) = (tab.bounding_box(css(".stage")), tab.bounding_box("Toss"))
  expect sea.height > 240.0 and not sea.overlaps(button)
  expect button.y + button.height <= F64(height)
}

test "on a phone held sideways, the forecasts are apart and clear of the current's arrow" {
  tab = open_game(has_touch: each(true, false))
  pick(tab, "Harbor Channel")
  tab.resize(568, 320)
  expect tab.texts(css(".forecast")) == ["5", "5", "30", "5", "5", "50", "20", "20"]
  expect tab.texts(css(".currents li"))[1] == "45 cm/s to the left"
  expect overlapping(tab.bounding_boxes(css(".forecast, .currents svg"))) == []
}

// The slots' depths that are drawn, leaving out any that are only there for a screen reader.
fn depths_in_view(tab: BrowserTab) -> List<(Text, BoundingBox)> {
  (texts, boxes) = (tab.texts(css(".depth")), tab.bounding_boxes(css(".depth")))
  icons = tab.bounding_boxes(css(".conditions svg"))
  List
    .filled_by(texts.size, i => (texts[i], boxes[i]))
    .filter(((_, box)) => box.height > 10.5 and not icons.any(icon => icon.overlaps(box)))
}

fn depths_from_the_left(tab: BrowserTab) -> List<Text> {
  depths_in_view(tab).sorted_by(depth => depth.1.x).map(depth => depth.0)
}

test "a phone shows each frame's depth without a tap, even once its slots are filled" {
  set_time_limit(120s)
  tab = open_game(window: phone, has_touch: true)
  expect depths_from_the_left(tab) == ["3.9 m", "6.8 m"]
  toss(tab, 2, 5.4)
  plant(tab, 6, 4.4)
  expect tab.count(css(".forecast")) == 3 and depths_from_the_left(tab) == ["3.9 m", "6.8 m"]
  pick(tab, "Harbor Channel")
  tab.click("Leave")
  expect depths_from_the_left(tab) == ["5.6 m", "8.2 m", "3.8 m"]
}

// The smallest windows and some common ones, and then a spread of every shape between them.
fn windows() -> List<(Int, Int)> {
  var sizes: List<(Int, Int)> = [(320, 568), (390, 844), (568, 320), (667, 375), (1280, 760)]
  for width in [320, 350, 545, 568, 600, 720, 840, 890, 930, 1100, 1920] {
    for height in [320, 360, 445, 481, 568, 705, 1080] {
      if width >= 568 or height >= 568 { sizes.push((width, height)) }
    }
  }

  // In a wide window, it's the height that decides how near the news comes to the deepest labels.
  sizes.push((1024, 500))
  for height in 385..=865 by 40 { sizes.push((1400, height)) }
  sizes
}

// The browser rounds an edge to a 64th of a pixel.
fn is_inside(inner: BoundingBox, outer: BoundingBox) -> Bool {
  inner.x > outer.x - 0.02
    and inner.y > outer.y - 0.02
    and inner.x + inner.width < outer.x + outer.width + 0.02
    and inner.y + inner.height < outer.y + outer.height + 0.02
}

fn gap_between(a: BoundingBox, b: BoundingBox) -> F64 {
  (from, to) = (middle_of(a), middle_of(b))
  (to.0 - from.0).hypot(to.1 - from.1)
}

// The depth that a player would take for each slot's, which is the one that's next to its icon.
fn depths_by_slot(tab: BrowserTab, depths: [(Text, BoundingBox)]) -> List<Text> {
  tab.bounding_boxes(css(".conditions svg")).map(icon => {
    beside = depths.filter(((_, box)) => gap_between(box, icon) < 4.0 * icon.width)
    beside.min_by(((_, box)) => gap_between(box, icon))?.0 else "none"
  })
}

fn shows_beneath(button: BoundingBox, sliders: [BoundingBox], panel: BoundingBox) -> Bool {
  y = button.y + button.height
  strip = BoundingBox { ..panel, y, height: panel.y + panel.height - y }
  strip.height > 0.02 and sliders.any(slider => slider.overlaps(strip))
}

// Names what a player couldn't see or read in a window of this size.
fn faults_at(tab: BrowserTab, place: Site, width: Int, height: Int) -> List<Text> {
  tab.resize(width, height)
  window = BoundingBox { x: 0.0, y: 0.0, width: F64(width), height: F64(height) }
  (stage, news) = (tab.bounding_box(css(".stage")), tab.bounding_box(css(".news")))
  (panel, button) = (tab.bounding_box(css(".panel")), tab.bounding_box("Toss"))
  sliders = tab.bounding_boxes(css(".slider"))
  depths = depths_in_view(tab)
  true_depths = place.empty_nursery().slots
    .map(slot => { "{slot.spot.depth / 100}.{slot.spot.depth % 100 / 10} m" })

  // A depth is a label of its own unless it's a part of one slot's.
  conditions = tab.bounding_boxes(css(".conditions"))
  labels = conditions
    + depths.map(depth => depth.1).filter(box => not conditions.any(own => is_inside(box, own)))
    + tab.bounding_boxes(css(".forecast, .size-tag, .ruler span, .currents li"))
  checks = [
    ("a slot's depth can't be read", depths_by_slot(tab, depths) == true_depths),
    ("labels overlap", overlapping(labels).is_empty()),
    ("a label is cut off", labels.all(label => is_inside(label, stage))),
    ("the lettering has shrunk", labels.all(label => label.height > 10.5)),
    ("the news covers a label", not labels.any(label => label.overlaps(news))),
    ("the sea or its news is out of view", is_inside(stage, window) and is_inside(news, window)),
    ("Toss is out of view", is_inside(button, panel) and is_inside(panel, window)),
    ("the tally covers Toss", not tab.bounding_box(css(".progress")).overlaps(button)),
    ("a slider shows beneath Toss", not shows_beneath(button, sliders, panel)),
    ("the news pushes the controls down", width > height or news.height < 42.0),
    ("the panel covers the sea", not panel.overlaps(stage)),
    ("the panel is too narrow", not tab.overflows_horizontally(css(".panel, .offer, .no-offer"))),
  ]

  checks.filter(check => not check.1).map(check => "{width} by {height}: {check.0}")
}

fn faults_in_any_window(tab: BrowserTab, place: Site) -> List<Text> {
  windows().flat_map(((width, height)) => faults_at(tab, place, width, height))
}

test "at every site and in any supported window, each label is clear, and Toss is in view" {
  set_time_limit(180s)
  tab = open_game(has_touch: each(true, false))
  place = sites.all[each(0..sites.all.size)]
  pick(tab, place.name)
  expect faults_in_any_window(tab, place) == []
}

test "on a return to any site, the sizes of the colonies that stayed are clear too" {
  set_time_limit(180s)
  tab = open_game(has_touch: each(true, false))
  place = sites.all[each(0..sites.all.size)]

  // Slot 2 is left empty, so that there's a tile to toss.
  var reef = busy_reef(place, [45, 5, 20], 30)
  reef.frames[1] = none
  return_to(tab, reef, place: place)
  expect tab.count(css(".size-tag")) == place.slot_count() - 1
  expect faults_in_any_window(tab, place) == []
}

test "on a small picture, a tag is clear of the other labels however tall its colony is" {
  set_time_limit(180s)
  tab = open_game(has_touch: true)
  place = sites.all[each(0..sites.all.size)]
  for size in 5..50 by 10 {
    var reef = busy_reef(place, [size], 0)
    reef.frames[1] = none
    return_to(tab, reef, place: place)
    expect tab.texts(css(".size-tag b"))[0] == "{size}"
    expect faults_at(tab, place, 320, 568) + faults_at(tab, place, 568, 320) == []
  }
}

test "the longest news leaves room for the labels, in any supported window" {
  set_time_limit(180s)
  tab = open_game(has_touch: each(true, false))
  pick(tab, "Sargassum Drift")
  plant(tab, 5, 11.0)
  expect text_of(tab, news_line)
    == "Scroll coral tied on at 3.6 m in dappled light: too shallow and too dark. It will grow 5 cm."
  expect faults_in_any_window(tab, sites.all[2]) == []
}

test "the sea and Toss stay in view when the panel is scrolled to its end" {
  set_time_limit(120s)
  tab = open_game(has_touch: each(true, false))
  plant(tab, 2, 5.4)
  for (width, height) in [(320, 568), (568, 320), (568, 568)] {
    tab.resize(width, height)
    tab.scroll_by(css(".panel"), 0.0, 2000.0)
    wait(500ms)
    expect is_inside(tab.bounding_box("Grow now"), tab.bounding_box(css(".panel")))
    expect faults_at(tab, sites.lagoon, width, height) == []
  }
}

test "a return's long legend pushes neither Toss off a phone, nor Grow now off a laptop" {
  set_time_limit(120s)
  has_touch = each(true, false)
  tab = open_game(has_touch: has_touch)
  channel = sites.all[4]
  tab.resize(1280, if has_touch { 800 } else { 760 })
  return_to(tab, busy_reef(channel, [45, none, 20], 30), place: channel)
  expect is_inside(tab.bounding_box("Grow now"), tab.bounding_box(css(".panel")))
  for (width, height) in [(320, 568), (568, 320)] {
    tab.resize(width, height)
    tab.scroll_by(css(".panel"), 0.0, 2000.0)
    wait(500ms)
    expect faults_at(tab, channel, width, height) == []
    expect is_inside(tab.bounding_box("Grow now"), tab.bounding_box(css(".panel")))
  }

  // The report starts at its top, however far the panel was scrolled.
  tab.click("Grow now")
  wait(500ms)
  panel = tab.bounding_box(css(".panel"))
  expect tab.bounding_boxes(css(".total, .reef")).all(box => is_inside(box, panel))
}

test "no slider shows beneath Toss as the panel scrolls, or hides behind it when it has the focus" {
  set_time_limit(120s)
  tab = open_game(has_touch: each(true, false))
  channel = sites.all[4]
  return_to(tab, busy_reef(channel, [45, none, 20], 30), place: channel)
  for (width, height) in [(320, 568), (568, 320)] {
    for _ in 0..8 {
      expect faults_at(tab, channel, width, height) == []
      tab.scroll_by(css(".panel"), 0.0, 17.0)
      wait(250ms)
    }

    tab.focus("Tile 10: Sea fan on a slat")
    for slider in ["Boat", "Angle", "Spin"] {
      tab.press("tab")
      expect tab.is_focused(slider)
        and not tab.bounding_box(slider).overlaps(tab.bounding_box("Toss"))
    }

    tab.focus("Tile 1: Staghorn on a slab")
  }
}

test "the report fits across the narrowest panels" {
  set_time_limit(120s)
  tab = open_game(has_touch: each(true, false))
  plant(tab, 2, 5.4)
  grow(tab)
  for (width, height) in [(320, 568), (568, 320)] {
    tab.resize(width, height)
    expect not tab.overflows_horizontally(css(".panel"))
  }
}

test "a move is offered in plain view, and the labels are clear before and after it" {
  set_time_limit(120s)
  (width, height) = each((320, 568), (568, 320), (1280, 760))
  tab = open_game(window: (width, height), has_touch: each(true, false))
  return_to(tab, first_reef)
  button = tab.bounding_box(first_offer)
  expect is_inside(button, tab.bounding_box(css(".panel")))
  expect not button.overlaps(tab.bounding_box("Toss")) and tab.count(css(".marked")) == 2
  expect faults_at(tab, sites.lagoon, width, height) == []
  tab.click(first_offer)
  wait(3s)
  expect tab.has_text(css(news_line), "Table coral moved")
  expect faults_at(tab, sites.lagoon, width, height) == []
}

test "the longest offer fits across the narrowest panels" {
  set_time_limit(120s)
  tab = open_game(has_touch: each(true, false))
  jetty = sites.all[1]
  return_to(tab, busy_reef(jetty, [none, 5, none, none, none, none, none], 0), place: jetty)
  expect tab.texts(offer_button) == ["Move scroll coral to slot 3. It would grow 50 cm, not 5."]
  expect faults_at(tab, jetty, 320, 568) + faults_at(tab, jetty, 568, 320) == []
}

// The closing scene's buttons, so long as they're whole and leave the score and slider in view.
fn closing_buttons_in_view(tab: BrowserTab) -> List<Text> {
  (panel, buttons) = (tab.bounding_box(css(".panel")), tab.bounding_boxes(css(".choices button")))
  boxes = buttons + tab.bounding_boxes(css(".score, .summers"))
  expect boxes.all(box => is_inside(box, panel)) and overlapping(boxes) == []
  tab.texts(css(".choices button"))
}

test "on the smallest upright phone, the closing scene shows its buttons without a scroll" {
  set_time_limit(180s)
  by_touch = each(true, false)
  tab = open_game(window: (320, 568), has_touch: by_touch)
  return_to(tab, first_reef)
  tab.set_storage_full(each(false, true))

  // The second reef isn't kept, which takes another line to say.
  for steps in [[first_offer, "Grow now"], ["Dive again", "Grow now"]] {
    for label in steps { choose(tab, label, by_touch) }
    if tab.is_visible("Dismiss") { choose(tab, "Dismiss", by_touch) }
    expect closing_buttons_in_view(tab) == ["Back to the boat", "Skip to the end"]
    choose(tab, "Skip to the end", by_touch)
    expect closing_buttons_in_view(tab) == ["Back to the boat", "Dive again", "Return", "Next site"]
  }

  // The buttons hide none of the table once the panel is scrolled.
  tab.scroll_by(css(".panel"), 0.0, 2000.0)
  wait(500ms)
  expect overlapping(tab.bounding_boxes(css(".colonies, .choices"))) == []
}
