// Reading a forecast's sentence with a finger.
import test_tabs { BrowserTab, css, role, wait }
import ./rules/sites
import ./testing/opening { open_game, phone }
import ./testing/pixels { pixels_per_meter, sea_canvas }
import ./testing/playing { pick, toss }
import ./testing/reading { boat_and_angle }

with test_tabs

fn forecast_of(slot: Int) -> Text { css(".slots li:nth-child({slot + 1}) .forecast") }

fn sentences(tab: BrowserTab) -> List<Text> {
  wait(500ms)
  tab.texts(role(:tooltip))
}

test "a tap on a forecast shows its sentence for the coral in hand, and leaves the aim alone" {
  tab = open_game(window: phone, has_touch: true)
  tab.tap(forecast_of(0))
  expect sentences(tab) == ["Table coral would grow 40 cm here, at 3.9 m: too shallow."]
  expect boat_and_angle(tab) == ["9.0 m", "35° right"]
  tab.tap("Tile 3: Sea fan on a disc")
  expect sentences(tab) == []
  tab.tap(forecast_of(0))
  expect sentences(tab) == ["Sea fan would grow 5 cm here, at 3.9 m: too shallow and too bright."]
}

// A real finger slides a few pixels between touching and lifting.
fn tap_unsteadily(tab: BrowserTab, target: Str) {
  tab.finger_down(target, 7.0, 9.0)
  tab.finger_move(target, 12.0, 10.0)
  tab.finger_up()
}

test "at every site, a finger can open each tooltip, wholly on the screen, without aiming" {
  set_time_limit(180s)
  tab = open_game(window: phone, has_touch: true)
  place = sites.all[each(0..sites.all.size)]
  pick(tab, place.name)
  aim = boat_and_angle(tab)
  expect tab.count(css("[data-tip]")) == place.slot_count()
  for (width, height) in [(320, 568), (390, 844), (568, 320)] {
    tab.resize(width, height)
    for slot in 0..place.slot_count() {
      tap_unsteadily(tab, forecast_of(slot))
      expect sentences(tab).map(text => some(text))
        == [tab.attribute(forecast_of(slot), "data-tip")]
      box = tab.bounding_box(role(:tooltip))
      expect box.x >= 0.0 and box.x + box.width <= F64(width)
      expect box.y >= 0.0 and box.y + box.height <= F64(height)
      expect not tab.overflows_horizontally(role(:tooltip))
      expect boat_and_angle(tab) == aim
    }
  }
}

test "however a sentence was opened, it's never left describing the coral before" {
  set_time_limit(120s)
  opener = each("finger", "mouse", "keyboard")
  tab = open_game(window: phone, has_touch: opener == "finger")
  for step in 0..4 {
    match opener {
      "finger" => tab.tap(forecast_of(0))
      "mouse" => {
        tab.hover("Mute")
        tab.hover(forecast_of(0))
      }
      else => tab.press_in("Mute", "tab")
    }

    before = sentences(tab)
    expect before.size == 1

    // A screen reader or voice control clicks with no pointer and no key.
    match step {
      0 => tab.press("n")
      1 => tab.fire_event("Tile 3: Sea fan on a disc", "click")
      2 => tab.press("t")
      else => tab.fire_event("Toss", "click")
    }

    now = tab.attribute(forecast_of(0), "data-tip")
    expect now != before[0] and sentences(tab).all(sentence => now == sentence)
  }
}

test "a tapped sentence stays until a tap elsewhere, or until its slot is taken" {
  set_time_limit(120s)
  tab = open_game(window: phone, has_touch: true)
  for elsewhere in [css(".ruler span:last-child"), css(".panel h2"), css("h1")] {
    tab.tap(forecast_of(0))
    wait(3s)
    expect sentences(tab).size == 1
    tab.tap(elsewhere)
    expect sentences(tab) == []
  }

  toss(tab, 2, 5.4)
  tab.tap(forecast_of(1))
  expect sentences(tab).size == 1
  wait(3s)
  expect sentences(tab) == []
}

test "a drag from a forecast moves the boat the whole way, and isn't a tap even if it comes back" {
  tab = open_game(window: phone, has_touch: true)
  meter = pixels_per_meter(tab.bounding_box(sea_canvas))
  tab.finger_down(forecast_of(0), 9.0, 9.0)
  tab.finger_move(forecast_of(0), 9.0 + 2.0 * meter, 9.0)
  expect boat_and_angle(tab)[0] == "11.0 m"
  tab.finger_move(forecast_of(0), 9.0 + 0.1 * meter, 9.0)
  tab.finger_up()
  expect boat_and_angle(tab)[0] == "9.1 m" and sentences(tab) == []

  tab.finger_down(forecast_of(0), 9.0, 9.0)
  tab.cancel_touch()
  expect sentences(tab) == []
}

test "a mouse can still nudge the boat from a forecast" {
  tab = open_game(window: phone)
  tab.point_at(forecast_of(0), 9.0, 9.0)
  tab.pointer_down()
  tab.point_at(forecast_of(0), 13.0, 9.0)
  tab.pointer_up()
  expect boat_and_angle(tab)[0] == "9.2 m"
}
