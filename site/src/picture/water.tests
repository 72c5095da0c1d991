import test_tabs { BrowserTab, wait }
import /site/src/rules/sites
import /site/src/testing/opening { open_game }
import /site/src/testing/pixels { color_at }
import /site/src/testing/playing { begin_visit }

with test_tabs

// A speck is paler than the water just above and below it. It bobs, so this looks up and down.
fn has_speck_at(tab: BrowserTab, x: F64, depth: F64) -> Bool {
  water = max(color_at(tab, x, depth - 0.1).r, color_at(tab, x, depth + 0.1).r)
  [-0.03, 0.0, 0.03].any(down => color_at(tab, x, depth + down).r > water + 15)
}

// Where the specks between two depths start. This leaves out those near the edges or the frames.
fn starts_between(place: Site, from: F64, to: F64) -> List<(F64, F64)> {
  List
    .filled_by(150, speck => (20.0 * scatter(speck, 7), 0.3 + 10.0 * scatter(speck, 6)))
    .filter(((x, depth)) => from < depth < to and 1.5 < x < 18.5)
    .filter(((x, depth)) => [x - 1.0, x, x + 1.0].all(near => depth < place.floor_at(near) - 1.0))
}

// How many of the specks are seen this many meters to the right of where they started.
fn seen_at(tab: BrowserTab, starts: [(F64, F64)], drift: F64) -> Int {
  starts.count(((x, depth)) => has_speck_at(tab, x + drift, depth))
}

test "the specks drift with the water: right from 1 to 2 m deep, and left from 4 to 6 m" {
  set_time_limit(120s)
  tab = open_game()
  (upper, lower) = (starts_between(sites.lagoon, 1.0, 2.0), starts_between(sites.lagoon, 4.0, 6.0))
  expect upper.size >= 10 and lower.size >= 4

  // The page has been open for half a second. The currents are 25 cm/s right and 15 cm/s left.
  for seconds in [2.0, 3.5] {
    wait(1.5s)
    for (starts, speed) in [(upper, 0.25), (lower, -0.15)] {
      expect seen_at(tab, starts, speed * seconds) == starts.size
      expect seen_at(tab, starts, -speed * seconds) < starts.size / 2
    }
  }
}

test "at ebb, the lagoon's specks drift 5 cm/s to the right near the top, and 35 to the left below" {
  set_time_limit(120s)
  tab = open_game()
  begin_visit(tab, 3)

  // From its mooring, the dots would cross one of the specks.
  tab.type("Boat", "18")
  wait(750ms)

  // The page has been open for two seconds.
  (upper, lower) = (starts_between(sites.lagoon, 1.0, 2.0), starts_between(sites.lagoon, 4.0, 6.0))
  for (starts, speed, usual_speed) in [(upper, 0.05, 0.25), (lower, -0.35, -0.15)] {
    expect seen_at(tab, starts, speed * 2.0) == starts.size
    expect seen_at(tab, starts, usual_speed * 2.0) < starts.size
  }
}
