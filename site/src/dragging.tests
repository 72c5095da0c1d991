import test_tabs { BrowserTab, css }
import ./testing/opening { open_game }
import ./testing/pixels { pixels_per_meter, pixels_to }
import ./testing/playing { plant }
import ./testing/reading { boat_and_angle }

with test_tabs

const chart = css(".chart")

fn point(tab: BrowserTab, x: F64, depth: F64) {
  (across, down) = pixels_to(tab.bounding_box(chart), x, depth)
  tab.point_at(chart, across, down)
}

test "a drag moves the boat as far as the pointer goes, within its lane, until it's let go" {
  tab = open_game()
  point(tab, 12.0, 2.0)
  tab.pointer_down()
  point(tab, 9.5, 3.0)
  expect boat_and_angle(tab) == ["6.5 m", "35° right"]
  point(tab, 0.5, 3.0)
  expect boat_and_angle(tab)[0] == "2.0 m"
  tab.pointer_up()
  point(tab, 15.0, 3.0)
  expect boat_and_angle(tab)[0] == "2.0 m"
}

test "dragging the knob points the toss at the pointer" {
  tab = open_game()
  tab.hover(css(".knob"))
  tab.pointer_down()
  point(tab, 7.0, -2.355)
  expect boat_and_angle(tab) == ["9.0 m", "60° left"]
  point(tab, 14.0, 3.0)
  expect boat_and_angle(tab) == ["9.0 m", "70° right"]
}

test "a second finger doesn't take over a drag, and a canceled drag doesn't block the next" {
  tab = open_game(has_touch: true)
  (meter, y) = pixels_to(tab.bounding_box(chart), 1.0, 2.0)
  tab.finger_down(chart, 10.0 * meter, y)
  tab.finger_down(chart, 3.0 * meter, y, finger: 2)
  tab.finger_move(chart, 6.0 * meter, y, finger: 2)
  tab.finger_move(chart, 11.0 * meter, y)
  expect boat_and_angle(tab)[0] == "10.0 m"

  tab.cancel_touch()
  tab.finger_down(chart, 5.0 * meter, y)
  tab.finger_move(chart, 7.0 * meter, y)
  expect boat_and_angle(tab)[0] == "12.0 m"
}

test "a drag that the closing scene interrupts doesn't go on afterward" {
  set_time_limit(120s)
  tab = open_game()
  plant(tab, 2, 5.4)
  point(tab, 12.0, 2.0)
  tab.pointer_down()
  tab.press_in("Grow now", "enter")
  tab.pointer_up()
  tab.click("Back to the boat")
  point(tab, 15.0, 2.0)
  expect boat_and_angle(tab)[0] == "5.4 m"
}

// Drags the sea sideways, from a point that's given in pixels from the stage's top left corner.
fn drag_sea(tab: BrowserTab, x: F64, y: F64, meters: F64) {
  tab.point_at(css(".stage"), x, y)
  tab.pointer_down()
  tab.point_at(css(".stage"), x + meters * pixels_per_meter(tab.bounding_box(chart)), y)
  tab.pointer_up()
}

test "in a wide window, the sea beside the site can be dragged too" {
  tab = open_game(window: (1920, 700))
  drag_sea(tab, 200.0, 300.0, 2.0)
  expect boat_and_angle(tab) == ["11.0 m", "35° right"]
}

test "in a window of any shape, a drag from any corner of the picture moves the boat" {
  set_time_limit(120s)
  tab = open_game()
  for (width, height) in [(1920, 700), (1000, 900), (844, 390), (390, 800)] {
    tab.resize(width, height)
    stage = tab.bounding_box(css(".stage"))
    for y in [4.0, stage.height - 4.0] {
      drag_sea(tab, 4.0, y, 3.0)
      expect boat_and_angle(tab)[0] == "12.0 m"
      drag_sea(tab, stage.width - 4.0, y, -3.0)
      expect boat_and_angle(tab)[0] == "9.0 m"
    }
  }
}
