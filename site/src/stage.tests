import test_tabs { BrowserTab, TestColor, css, wait }
import ./rules/coral { Coral }
import ./rules/flight { Aim, path_of }
import ./rules/sites
import ./rules/tile { Shape }
import ./rules/vector { Vector }
import ./testing/dives { drop_at, end_of }
import ./testing/looks { tile_at }
import ./testing/opening { open_game }
import ./testing/pixels { color_at }
import ./testing/playing { begin_visit, pick, take_aim, toss }
import ./testing/reading { status_of }

with test_tabs

fn is_water(color: TestColor) -> Bool { color.b > color.r + 70 }
fn waterline(tab: BrowserTab) -> List<TestColor> { [3.0, 4.0, 5.0].map(x => color_at(tab, x, 0.0)) }

test "the sand is drawn at the depth where tiles land" {
  tab = open_game()
  expect is_water(color_at(tab, 5.0, 4.55)) and not is_water(color_at(tab, 5.0, 4.85))
  expect is_water(color_at(tab, 13.0, 7.45)) and not is_water(color_at(tab, 13.0, 7.75))
}

test "the weed's shadow starts where the light turns dappled" {
  tab = open_game()
  expect color_at(tab, 14.1, 7.8).g > color_at(tab, 14.25, 7.8).g + 20
}

test "the scenery moves, unless less motion is asked for" {
  tab = open_game()
  before = waterline(tab)
  wait(500ms)
  expect waterline(tab) != before

  tab.set_reduced_motion(true)
  wait(500ms)
  still = waterline(tab)
  wait(500ms)
  expect waterline(tab) == still
}

fn is_lighter(color: TestColor, other: TestColor) -> Bool { color.r > other.r + 10 }

test "the circle round a frame is as wide as its diver's reach, which is 2.3 m for three slots" {
  tab = open_game(is_still: true)
  expect is_lighter(color_at(tab, 12.2, 5.9), color_at(tab, 12.05, 5.75))
}

test "the band of light covers just the depths that the coral in hand prefers" {
  tab = open_game(is_still: true)
  depths = [1.8, 2.2, 3.8, 4.2, 6.8, 7.2]
  tabletop = depths.map(depth => color_at(tab, 19.0, depth))
  tab.click("Tile 2: Staghorn on a slab")
  wait(500ms)
  staghorn = depths.map(depth => color_at(tab, 19.0, depth))
  expect staghorn[0] == tabletop[0] and staghorn[5] == tabletop[5]
  expect [1, 2].all(i => is_lighter(staghorn[i], tabletop[i]))
  expect [3, 4].all(i => is_lighter(tabletop[i], staghorn[i]))
}

test "at the channel, a staghorn's band is plain from 2 to 4 m, even where it's in the murk" {
  tab = open_game(is_still: true)
  pick(tab, "Harbor Channel")
  wait(500ms)
  depths = [1.9, 2.1, 3.0, 3.9, 4.1]
  staghorn = depths.map(depth => color_at(tab, 8.3, depth))
  tab.click("Tile 7: Scroll coral on a slab")
  wait(500ms)
  gains = List.filled_by(5, i => staghorn[i].r - color_at(tab, 8.3, depths[i]).r)
  expect gains[0] == 0 and gains[1..4].all(gain => gain > 40) and gains[4] == 0
  expect tab.has_text(css(".legend"), "The bright band marks the depths it likes.")
}

// Clear water is blue, and murk is green.
fn is_murk(color: TestColor) -> Bool { color.b < color.g and color.r < 160 }

test "at each site the water turns murky where the dots stop, and the frames show through it" {
  tab = open_game(is_still: true)
  (number, sight, x) = each((1, 6.0, 7.9), (2, 4.8, 1.5), (3, 4.2, 12.5), (4, 3.4, 8.3))
  place = sites.all[number]
  pick(tab, place.name)
  wait(500ms)
  expect color_at(tab, x, sight - 0.1).b > color_at(tab, x, sight + 0.25).b + 60
  expect [0.3, 0.8, 1.3].all(below => is_murk(color_at(tab, x, sight + below)))
  expect tab.has_text(css(".legend"), "The dots stop at the murk, {sight.to_fixed(1)} m down.")
  for frame in place.frames {
    bar = place.floor_at(frame.x) - 0.68
    expect color_at(tab, frame.x + 0.3, bar).r > color_at(tab, frame.x + 0.3, bar - 0.2).r + 30
  }
}

test "the lagoon is clear to the bottom" {
  tab = open_game(is_still: true)
  expect is_water(color_at(tab, 19.5, 8.6)) and not tab.has_text(css(".legend"), "murk")
}

test "the arrowheads point the way that each layer flows" {
  tab = open_game(is_still: true)

  // There are tips at x = 10 in both layers, and the arms trail behind them.
  expect is_lighter(color_at(tab, 9.9, 1.4), color_at(tab, 10.1, 1.4))
  expect is_lighter(color_at(tab, 10.1, 4.15), color_at(tab, 9.9, 4.15))
}

test "the arrowheads follow the tide, and a still layer has none" {
  tab = open_game(is_still: true)
  begin_visit(tab, 2)
  expect is_lighter(color_at(tab, 9.9, 4.15), color_at(tab, 10.1, 4.15))

  // At the jetty, the top layer's arrowheads would be 1.25 m deep.
  for (visit, has_arrow) in [(3, false), (4, true)] {
    begin_visit(tab, visit, place: sites.all[1])
    water = color_at(tab, 12.5, 1.0)
    marks = [(12.4, 1.15), (12.5, 1.25), (12.6, 1.15)].map(((x, depth)) => color_at(tab, x, depth))
    expect marks.any(mark => is_lighter(mark, water)) == has_arrow
  }
}

test "murky water hides where a tile will land, but it's seen there afterward" {
  set_time_limit(120s)
  tab = open_game(is_still: true)
  pick(tab, "Old Jetty")
  path = path_of(sites.all[1], :slab, drop_at(7.0))
  end = end_of(path).position
  wait(500ms)
  bare_sand = color_at(tab, end.x, end.y)

  take_aim(tab, 2, 7.0)
  wait(500ms)
  expect (color_at(tab, end.x, end.y).r - bare_sand.r).abs() < 25
  tab.click("Toss")
  wait(9s)

  // This is the gray of a slab's side, just below its middle.
  expect status_of(tab, 2) == "Lost"
  expect color_at(tab, end.x - 0.06, end.y + 0.04) == TestColor { r: 141, g: 153, b: 166, a: 255 }
}

test "a colony is drawn large only if it has grown well" {
  set_time_limit(120s)
  tab = open_game(is_still: true)
  toss(tab, 6, 5.4)
  toss(tab, 3, 14.2)
  wait(14s)
  tab.click("Grow now")
  wait(500ms)
  (over_poor, over_good) = (color_at(tab, 5.6, 2.7), color_at(tab, 14.8, 5.6))
  tab.click("Skip to the end")
  wait(500ms)
  expect tab.texts(css(".growth")) == ["0 cm", "5 cm", "0 cm", "0 cm", "50 cm"]
  expect color_at(tab, 5.6, 2.7) == over_poor and is_lighter(color_at(tab, 14.8, 5.6), over_good)
}

test "the planter holds the tile that's chosen" {
  tab = open_game(is_still: true)
  (tile, held) =
    each((3, (some(Coral.fan), some(Shape.disc))), (2, (some(Coral.staghorn), some(Shape.slab))))
  take_aim(tab, tile, 6.0)
  wait(500ms)
  expect tile_at(tab, 6.0, -1.2, tilt: 0.15) == held
}

// Where a slab that's dropped at the lagoon comes to rest.
fn slab_landing(boat_x: F64) -> Vector {
  path = path_of(sites.lagoon, :slab, drop_at(boat_x))
  end_of(path).position
}

test "a tile looks like itself on the sand and in a diver's hands, and leaves no copy behind" {
  set_time_limit(120s)
  tab = open_game(is_still: true)
  (lost, fetched) = (slab_landing(2.8), slab_landing(6.3))
  toss(tab, 2, 2.8)
  toss(tab, 6, 6.3)

  // The diver holds the second one over its slot from 6 to 7 s after the toss.
  wait(5.5s)
  expect tile_at(tab, 5.6, 3.9) == (some(Coral.fan), some(Shape.slab))
  expect status_of(tab, 6) == "Landed"
  expect tile_at(tab, fetched.x, fetched.y).1 is none
  wait(3s)
  expect status_of(tab, 6) == "Tied"
  expect tile_at(tab, fetched.x, fetched.y).1 is none
  expect tile_at(tab, lost.x, lost.y) == (some(Coral.staghorn), some(Shape.slab))
}

test "the circle round a frame goes once that frame has no slot to spare" {
  set_time_limit(120s)
  tab = open_game(is_still: true)
  toss(tab, 2, 5.4)
  wait(7s)
  expect is_lighter(color_at(tab, 3.9, 3.55), color_at(tab, 3.7, 3.4))
  toss(tab, 6, 4.4)
  wait(7s)
  expect not is_lighter(color_at(tab, 3.9, 3.55), color_at(tab, 3.7, 3.4))
  expect is_lighter(color_at(tab, 12.2, 5.9), color_at(tab, 12.05, 5.75))
}

test "a sinking tile is drawn on its path, and turns as it tumbles" {
  set_time_limit(120s)
  tab = open_game(is_still: true)
  path = path_of(sites.lagoon, :slat, Aim { boat_x: 6.0, angle: 0, spin: 3 })
  take_aim(tab, 4, 6.0, spin: 3)
  tab.click("Toss")
  tab.type("Boat", "18")
  for second in 1..=4 {
    wait(1s)

    // The picture may be a frame old, and a frame is 15 ticks.
    expect path[60 * second - 16..60 * second + 16].any(pose => {
      tile_at(tab, pose.position.x, pose.position.y, tilt: pose.tilt)
        == (some(Coral.staghorn), some(Shape.slat))
    })
  }
}

test "a diver is drawn at the slot while tying, and back home afterward" {
  set_time_limit(120s)
  tab = open_game(is_still: true)
  wetsuit = TestColor { r: 20, g: 36, b: 60, a: 255 }

  // This diver ends up facing left, so the wetsuit is to the right of the hands, and above them.
  toss(tab, 6, 6.3)
  wait(5.5s)
  expect color_at(tab, 5.6 + 0.62, 3.9 - 0.48) == wetsuit
  expect color_at(tab, 5.7 + 0.62, 2.4 - 0.48) != wetsuit
  wait(4s)
  expect color_at(tab, 5.6 + 0.62, 3.9 - 0.48) != wetsuit
  expect color_at(tab, 5.7 + 0.62, 2.4 - 0.48) == wetsuit
}

test "a jetty's shadow starts under its edge, and is darker than the weed's" {
  tab = open_game(is_still: true)
  pick(tab, "Old Jetty")
  wait(500ms)
  deck = TestColor { r: 163, g: 116, b: 74, a: 255 }
  expect color_at(tab, 15.5, -0.33) == deck and color_at(tab, 15.3, -0.33) != deck

  under_jetty = F64(color_at(tab, 15.47, 6.8).g) / F64(color_at(tab, 15.33, 6.8).g)
  under_weed = F64(color_at(tab, 2.25, 4.8).g) / F64(color_at(tab, 2.13, 4.8).g)
  expect under_jetty < 0.7 < under_weed < 0.9
}

test "the buoys stand just over half a boat's length from each end of the lane" {
  tab = open_game(is_still: true)
  pick(tab, "Harbor Channel")
  wait(500ms)
  flag = TestColor { r: 238, g: 96, b: 72, a: 255 }
  expect color_at(tab, each(9.0 - 1.65, 11.0 + 1.65) + 0.1, -0.64) == flag
}
