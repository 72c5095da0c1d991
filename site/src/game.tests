import test_tabs { BrowserTab, TestColor, wait }
import ./rules/flight { path_of }
import ./rules/tile { Shape }
import ./testing/dives { drop_at, end_of }
import ./testing/opening { open_game }
import ./testing/pixels { color_at }
import ./testing/playing { begin_visit, pick, return_to, take_aim }
import ./testing/reading { status_of }
import ./testing/reefs { busy_reef }

with test_tabs

fn has_ring_at_end(tab: BrowserTab, path: [Pose]) -> Bool {
  end = end_of(path).position
  color_at(tab, end.x, end.y).r == 238
}

// Whether there's a dot on the 30 cm of the path that begin where it passes `depth`.
fn has_dot_below(tab: BrowserTab, path: [Pose], depth: F64) -> Bool {
  first = path.find_where(pose => pose.position.y > depth) else panic("the path ends above that")
  path[first..]
    .filter(pose => (pose.position - path[first].position).length() < 0.3)
    .any(pose => color_at(tab, pose.position.x, pose.position.y).r > 200)
}

test "the dots and the ring follow the shape of the tile in hand, and no other" {
  set_time_limit(120s)
  tab = open_game(is_still: true)
  throw = Aim { boat_x: 8.0, angle: 20, spin: 2 }
  for (tile, in_hand) in [(2, Shape.slab), (4, :slat), (5, :wing), (1, :disc)] {
    take_aim(tab, tile, 8.0, angle: 20, spin: 2)
    wait(500ms)
    for shape in Shape.all {
      path = path_of(sites.lagoon, shape, throw)
      expect has_dot_below(tab, path, 5.0) == (shape == in_hand)
      expect has_ring_at_end(tab, path) == (shape == in_hand)
    }
  }
}

test "after a toss, the dots are those of the next tile" {
  tab = open_game(is_still: true)
  throw = Aim { boat_x: 9.0, angle: 35, spin: 0 }
  tab.click("Toss")
  wait(1s)
  expect has_ring_at_end(tab, path_of(sites.lagoon, :slab, throw))
  expect not has_ring_at_end(tab, path_of(sites.lagoon, :disc, throw))
}

test "at another site the dots drift in its currents, and stop where its water is too murky" {
  tab = open_game(is_still: true)
  pick(tab, "Harbor Channel")
  take_aim(tab, 3, 9.0, angle: -10)
  wait(500ms)
  throw = Aim { boat_x: 9.0, angle: -10, spin: 0 }
  path = path_of(sites.all[4], :disc, throw)
  expect has_dot_below(tab, path, 2.0) and not has_dot_below(tab, path, 3.5)
  expect not has_dot_below(tab, path_of(sites.lagoon, :disc, throw), 2.0)
  expect not has_ring_at_end(tab, path)
  expect not has_ring_at_end(tab, path.filter(pose => pose.position.y <= 3.4))
}

test "a tile comes to rest on the ring that was shown for it" {
  set_time_limit(120s)
  tab = open_game(is_still: true)
  take_aim(tab, 5, 2.0, angle: 10, spin: -1)
  wait(500ms)
  path = path_of(sites.lagoon, :wing, Aim { boat_x: 2.0, angle: 10, spin: -1 })
  expect has_ring_at_end(tab, path)
  tab.click("Toss")
  wait(12s)

  // It has landed between the frames, and a wing is a pale green.
  end = end_of(path).position
  expect status_of(tab, 5) == "Lost"
  expect color_at(tab, end.x, end.y) == TestColor { r: 217, g: 255, b: 244, a: 255 }
}

test "the dots, the ring and the tile itself all drift with the tide" {
  set_time_limit(120s)
  tab = open_game(is_still: true)
  begin_visit(tab, 2)
  take_aim(tab, 5, 2.0, angle: 10, spin: -1)
  wait(500ms)
  throw = Aim { boat_x: 2.0, angle: 10, spin: -1 }
  (path, usual) =
    (path_of(sites.lagoon.at_tide(:flood), :wing, throw), path_of(sites.lagoon, :wing, throw))
  expect has_dot_below(tab, path, 3.0) and has_ring_at_end(tab, path)
  expect not has_dot_below(tab, usual, 3.0) and not has_ring_at_end(tab, usual)
  tab.click("Toss")
  wait(12s)
  end = end_of(path).position
  expect color_at(tab, end.x, end.y) == TestColor { r: 217, g: 255, b: 244, a: 255 }
}

test "on a crowded return to the channel, the dots and the frames still show in any window" {
  set_time_limit(120s)
  tab = open_game(is_still: true)
  channel = sites.all[4]
  return_to(tab, busy_reef(channel, [45, none, 20], 30), place: channel)
  path = path_of(channel.at_tide(:flood), :slab, Aim { boat_x: 10.0, angle: 35, spin: 0 })
  for (width, height) in [(320, 568), (568, 320), (1280, 760)] {
    tab.resize(width, height, pixel_ratio: 2.0)
    wait(500ms)
    expect [0.5, 1.5, 2.3].all(depth => has_dot_below(tab, path, depth))

    // This is half way up each frame's left leg, and then the water beside it.
    for frame in channel.frames {
      (x, depth) = (frame.x - frame.half_span() - 0.56, channel.floor_at(frame.x) - 0.32)
      expect color_at(tab, x, depth).r > color_at(tab, x - 0.2, depth).r + 25
    }
  }
}

test "a dive keeps the same time at any frame rate" {
  set_time_limit(120s)
  tab = open_game(is_still: true)
  tab.set_frame_rate(each(4, 15))
  take_aim(tab, 2, 9.0)
  tab.click("Toss")
  ticks = path_of(sites.lagoon, :slab, drop_at(9.0)).size
  wait(1s * ticks / 60 - 400ms)
  expect status_of(tab, 2) == "Sinking"
  wait(800ms)
  expect status_of(tab, 2) == "Lost"
}

test "a dive waits while its tab is hidden" {
  tab = open_game(is_still: true)
  tab.click("Toss")
  tab.hide()
  wait(1m)
  tab.show()
  wait(500ms)
  expect status_of(tab, 1) == "Sinking"
}
