import test_tabs { BrowserTab, TestColor, css, wait }
import /site/src/rules/sites
import /site/src/testing/looks { is_lighter, is_water }
import /site/src/testing/opening { open_game }
import /site/src/testing/pixels { color_at }
import /site/src/testing/playing { begin_visit, pick }

with test_tabs

// A speck is paler than the water just above and below it. It bobs, so this looks up and down.
fn has_speck_at(tab: BrowserTab, x: F64, depth: F64) -> Bool {
  water = max(color_at(tab, x, depth - 0.1).r, color_at(tab, x, depth + 0.1).r)
  [-0.03, 0.0, 0.03].any(down => color_at(tab, x, depth + down).r > water + 15)
}

// Where the specks between two depths start. This leaves out those near the edges or the frames.
fn starts_between(place: Site, from: F64, to: F64) -> List<(F64, F64)> {
  List
    .filled_by(150, speck => (20.0 * scatter(speck, 7), 0.3 + 10.0 * scatter(speck, 6)))
    .filter(((x, depth)) => from < depth < to and 1.5 < x < 18.5)
    .filter(((x, depth)) => [x - 1.0, x, x + 1.0].all(near => depth < place.floor_at(near) - 1.0))
}

// How many of the specks are seen this many meters to the right of where they started.
fn seen_at(tab: BrowserTab, starts: [(F64, F64)], drift: F64) -> Int {
  starts.count(((x, depth)) => has_speck_at(tab, x + drift, depth))
}

test "the specks drift with the water: right from 1 to 2 m deep, and left from 4 to 6 m" {
  set_time_limit(120s)
  tab = open_game()
  (upper, lower) = (starts_between(sites.lagoon, 1.0, 2.0), starts_between(sites.lagoon, 4.0, 6.0))
  expect upper.size >= 10 and lower.size >= 4

  // The page has been open for half a second. The currents are 25 cm/s right and 15 cm/s left.
  for seconds in [2.0, 3.5] {
    wait(1.5s)
    for (starts, speed) in [(upper, 0.25), (lower, -0.15)] {
      expect seen_at(tab, starts, speed * seconds) == starts.size
      expect seen_at(tab, starts, -speed * seconds) < starts.size / 2
    }
  }
}

test "at ebb, the lagoon's specks drift 5 cm/s to the right near the top, and 35 to the left below" {
  set_time_limit(120s)
  tab = open_game()
  begin_visit(tab, 3)

  // From its mooring, the dots would cross one of the specks.
  tab.type("Boat", "18")
  wait(750ms)

  // The page has been open for two seconds.
  (upper, lower) = (starts_between(sites.lagoon, 1.0, 2.0), starts_between(sites.lagoon, 4.0, 6.0))
  for (starts, speed, usual_speed) in [(upper, 0.05, 0.25), (lower, -0.35, -0.15)] {
    expect seen_at(tab, starts, speed * 2.0) == starts.size
    expect seen_at(tab, starts, usual_speed * 2.0) < starts.size
  }
}

// Clear water is blue, and murk is green.
fn is_murk(color: TestColor) -> Bool { color.b < color.g and color.r < 160 }

test "at each site the water turns murky where the dots stop, and the frames show through it" {
  tab = open_game(is_still: true)
  (number, sight, x) = each((1, 6.0, 7.9), (2, 4.8, 1.5), (3, 4.2, 12.5), (4, 3.4, 8.3))
  place = sites.all[number]
  pick(tab, place.name)
  wait(500ms)
  expect color_at(tab, x, sight - 0.1).b > color_at(tab, x, sight + 0.25).b + 60
  expect [0.3, 0.8, 1.3].all(below => is_murk(color_at(tab, x, sight + below)))
  expect tab.has_text(css(".legend"), "The dots stop at the murk, {sight.to_fixed(1)} m down.")
  for frame in place.frames {
    bar = place.floor_at(frame.x) - 0.68
    expect color_at(tab, frame.x + 0.3, bar).r > color_at(tab, frame.x + 0.3, bar - 0.2).r + 30
  }
}

test "the lagoon is clear to the bottom" {
  tab = open_game(is_still: true)
  expect is_water(color_at(tab, 19.5, 8.6)) and not tab.has_text(css(".legend"), "murk")
}

test "the arrowheads point the way that each layer flows" {
  tab = open_game(is_still: true)

  // There are tips at x = 10 in both layers, and the arms trail behind them.
  expect is_lighter(color_at(tab, 9.9, 1.4), color_at(tab, 10.1, 1.4))
  expect is_lighter(color_at(tab, 10.1, 4.15), color_at(tab, 9.9, 4.15))
}

test "the arrowheads follow the tide, and a still layer has none" {
  tab = open_game(is_still: true)
  begin_visit(tab, 2)
  expect is_lighter(color_at(tab, 9.9, 4.15), color_at(tab, 10.1, 4.15))

  // At the jetty, the top layer's arrowheads would be 1.25 m deep.
  for (visit, has_arrow) in [(3, false), (4, true)] {
    begin_visit(tab, visit, place: sites.all[1])
    water = color_at(tab, 12.5, 1.0)
    marks = [(12.4, 1.15), (12.5, 1.25), (12.6, 1.15)].map(((x, depth)) => color_at(tab, x, depth))
    expect marks.any(mark => is_lighter(mark, water)) == has_arrow
  }
}
