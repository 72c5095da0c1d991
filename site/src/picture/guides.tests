import test_tabs { BrowserTab, TestColor, css, wait }
import /site/src/rules/coral { Coral }
import /site/src/rules/flight { Aim, path_of }
import /site/src/rules/sites
import /site/src/rules/tile { Shape }
import /site/src/testing/dives { drop_at, end_of }
import /site/src/testing/looks { is_lighter, tile_at }
import /site/src/testing/opening { open_game }
import /site/src/testing/pixels { color_at }
import /site/src/testing/playing { begin_visit, pick, plant, return_to, take_aim }
import /site/src/testing/reading { offer_button, status_of }
import /site/src/testing/reefs { busy_reef, first_reef }

with test_tabs

fn has_ring_at_end(tab: BrowserTab, path: [Pose]) -> Bool {
  end = end_of(path).position
  color_at(tab, end.x, end.y).r == 238
}

// Whether there's a dot on the 30 cm of the path that begin where it passes `depth`.
fn has_dot_below(tab: BrowserTab, path: [Pose], depth: F64) -> Bool {
  first = path.find_where(pose => pose.position.y > depth) else panic("the path ends above that")
  path[first..]
    .filter(pose => (pose.position - path[first].position).length() < 0.3)
    .any(pose => color_at(tab, pose.position.x, pose.position.y).r > 200)
}

test "the dots and the ring follow the shape of the tile in hand, and no other" {
  set_time_limit(120s)
  tab = open_game(is_still: true)
  throw = Aim { boat_x: 8.0, angle: 20, spin: 2 }
  for (tile, in_hand) in [(2, Shape.slab), (4, :slat), (5, :wing), (1, :disc)] {
    take_aim(tab, tile, 8.0, angle: 20, spin: 2)
    wait(500ms)
    for shape in Shape.all {
      path = path_of(sites.lagoon, shape, throw)
      expect has_dot_below(tab, path, 5.0) == (shape == in_hand)
      expect has_ring_at_end(tab, path) == (shape == in_hand)
    }
  }
}

test "after a toss, the dots are those of the next tile" {
  tab = open_game(is_still: true)
  throw = Aim { boat_x: 9.0, angle: 35, spin: 0 }
  tab.click("Toss")
  wait(1s)
  expect has_ring_at_end(tab, path_of(sites.lagoon, :slab, throw))
  expect not has_ring_at_end(tab, path_of(sites.lagoon, :disc, throw))
}

test "at another site the dots drift in its currents, and stop where its water is too murky" {
  tab = open_game(is_still: true)
  pick(tab, "Harbor Channel")
  take_aim(tab, 3, 9.0, angle: -10)
  wait(500ms)
  throw = Aim { boat_x: 9.0, angle: -10, spin: 0 }
  path = path_of(sites.all[4], :disc, throw)
  expect has_dot_below(tab, path, 2.0) and not has_dot_below(tab, path, 3.5)
  expect not has_dot_below(tab, path_of(sites.lagoon, :disc, throw), 2.0)
  expect not has_ring_at_end(tab, path)
  expect not has_ring_at_end(tab, path.filter(pose => pose.position.y <= 3.4))
}

test "a tile comes to rest on the ring that was shown for it" {
  set_time_limit(120s)
  tab = open_game(is_still: true)
  take_aim(tab, 5, 2.0, angle: 10, spin: -1)
  wait(500ms)
  path = path_of(sites.lagoon, :wing, Aim { boat_x: 2.0, angle: 10, spin: -1 })
  expect has_ring_at_end(tab, path)
  tab.click("Toss")
  wait(12s)

  // It has landed between the frames, and a wing is a pale green.
  end = end_of(path).position
  expect status_of(tab, 5) == "Lost"
  expect color_at(tab, end.x, end.y) == TestColor { r: 217, g: 255, b: 244, a: 255 }
}

test "the dots, the ring and the tile itself all drift with the tide" {
  set_time_limit(120s)
  tab = open_game(is_still: true)
  begin_visit(tab, 2)
  take_aim(tab, 5, 2.0, angle: 10, spin: -1)
  wait(500ms)
  throw = Aim { boat_x: 2.0, angle: 10, spin: -1 }
  (path, usual) =
    (path_of(sites.lagoon.at_tide(:flood), :wing, throw), path_of(sites.lagoon, :wing, throw))
  expect has_dot_below(tab, path, 3.0) and has_ring_at_end(tab, path)
  expect not has_dot_below(tab, usual, 3.0) and not has_ring_at_end(tab, usual)
  tab.click("Toss")
  wait(12s)
  end = end_of(path).position
  expect color_at(tab, end.x, end.y) == TestColor { r: 217, g: 255, b: 244, a: 255 }
}

test "on a crowded return to the channel, the dots and the frames still show in any window" {
  set_time_limit(120s)
  tab = open_game(is_still: true)
  channel = sites.all[4]
  return_to(tab, busy_reef(channel, [45, none, 20], 30), place: channel)
  path = path_of(channel.at_tide(:flood), :slab, Aim { boat_x: 10.0, angle: 35, spin: 0 })
  for (width, height) in [(320, 568), (568, 320), (1280, 760)] {
    tab.resize(width, height, pixel_ratio: 2.0)
    wait(500ms)
    expect [0.5, 1.5, 2.3].all(depth => has_dot_below(tab, path, depth))

    // This is half way up each frame's left leg, and then the water beside it.
    for frame in channel.frames {
      (x, depth) = (frame.x - frame.half_span() - 0.56, channel.floor_at(frame.x) - 0.32)
      expect color_at(tab, x, depth).r > color_at(tab, x - 0.2, depth).r + 25
    }
  }
}

test "the ring on the sand marks where the tile will land" {
  tab = open_game()
  tab.type("Boat", "10")
  tab.type("Spin", "2")
  wait(500ms)
  path = path_of(sites.lagoon, :disc, Aim { boat_x: 10.0, angle: 35, spin: 2 })
  expect has_ring_at_end(tab, path)
}

test "murky water hides where a tile will land, but it's seen there afterward" {
  set_time_limit(120s)
  tab = open_game(is_still: true)
  pick(tab, "Old Jetty")
  path = path_of(sites.all[1], :slab, drop_at(7.0))
  end = end_of(path).position
  wait(500ms)
  bare_sand = color_at(tab, end.x, end.y)

  take_aim(tab, 2, 7.0)
  wait(500ms)
  expect (color_at(tab, end.x, end.y).r - bare_sand.r).abs() < 25
  tab.click("Toss")
  wait(9s)

  // This is the gray of a slab's side, just below its middle.
  expect status_of(tab, 2) == "Lost"
  expect color_at(tab, end.x - 0.06, end.y + 0.04) == TestColor { r: 141, g: 153, b: 166, a: 255 }
}

test "the band of light covers just the depths that the coral in hand prefers" {
  tab = open_game(is_still: true)
  depths = [1.8, 2.2, 3.8, 4.2, 6.8, 7.2]
  tabletop = depths.map(depth => color_at(tab, 19.0, depth))
  tab.click("Tile 2: Staghorn on a slab")
  wait(500ms)
  staghorn = depths.map(depth => color_at(tab, 19.0, depth))
  expect staghorn[0] == tabletop[0] and staghorn[5] == tabletop[5]
  expect [1, 2].all(i => is_lighter(staghorn[i], tabletop[i]))
  expect [3, 4].all(i => is_lighter(tabletop[i], staghorn[i]))
}

test "at the channel, a staghorn's band is plain from 2 to 4 m, even where it's in the murk" {
  tab = open_game(is_still: true)
  pick(tab, "Harbor Channel")
  wait(500ms)
  depths = [1.9, 2.1, 3.0, 3.9, 4.1]
  staghorn = depths.map(depth => color_at(tab, 8.3, depth))
  tab.click("Tile 7: Scroll coral on a slab")
  wait(500ms)
  gains = List.filled_by(5, i => staghorn[i].r - color_at(tab, 8.3, depths[i]).r)
  expect gains[0] == 0 and gains[1..4].all(gain => gain > 40) and gains[4] == 0
  expect tab.has_text(css(".legend"), "The bright band marks the depths it likes.")
}

test "the buoys stand just over half a boat's length from each end of the lane" {
  tab = open_game(is_still: true)
  pick(tab, "Harbor Channel")
  wait(500ms)
  flag = TestColor { r: 238, g: 96, b: 72, a: 255 }
  expect color_at(tab, each(9.0 - 1.65, 11.0 + 1.65) + 0.1, -0.64) == flag
}

// The deep slots that have the arrow's point just above them.
fn slots_pointed_at(tab: BrowserTab) -> List<Int> {
  green = TestColor { r: 166, g: 255, b: 122, a: 255 }
  [3, 4, 5].filter(slot => color_at(tab, 12.4 + 1.2 * F64(slot - 3), 5.8) == green)
}

test "the arrow points at the slot on offer, and after the move the colony is drawn there" {
  set_time_limit(180s)
  tab = open_game(is_still: true)
  return_to(tab, first_reef)
  colony = (some(Coral.tabletop), some(Shape.disc))
  expect slots_pointed_at(tab) == [3] and tile_at(tab, 4.4, 3.9, size: 1.7) == colony
  plant(tab, 2, 11.6)
  wait(3s)
  expect slots_pointed_at(tab) == [4]
  tab.click(offer_button)
  wait(500ms)
  expect slots_pointed_at(tab) == [] and tile_at(tab, 13.6, 6.8, size: 1.7) == colony
  expect tile_at(tab, 4.4, 3.9, size: 1.7) == (none, none)
}
