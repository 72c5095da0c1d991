import test_tabs { BoundingBox, BrowserTab, css, wait }
import /site/src/rules/coral { Coral }
import /site/src/rules/sites
import /site/src/testing/looks { coral_seen }
import /site/src/testing/opening { open_game }
import /site/src/testing/pixels { color_at, pixels_per_meter, point_in_window }
import /site/src/testing/playing { grow, return_to }
import /site/src/testing/reefs { busy_reef, first_reef }

with test_tabs

// What's drawn at each of the thirty places. This looks low down, below a cup coral's tentacles.
fn corals_on_sand(tab: BrowserTab, place: Site) -> List<Coral?> {
  feet_at(place).map(foot => {
    coral_seen(0.5, (right, down) => color_at(tab, foot.x + right, foot.y + down))
  })
}

test "the sand shows just the colonies that were planted out, in the dive and as the reef grows" {
  set_time_limit(120s)
  tab = open_game(is_still: true)
  expect corals_on_sand(tab, sites.lagoon) == List<Coral?>.filled(30, none)
  return_to(tab, first_reef)
  expected = [some(Coral.staghorn), some(Coral.fan)] + List<Coral?>.filled(28, none)
  expect corals_on_sand(tab, sites.lagoon) == expected
  grow(tab)
  wait(500ms)
  expect corals_on_sand(tab, sites.lagoon) == expected
}

test "every site shows the latest thirty on their plinths, with no label over any" {
  set_time_limit(120s)
  tab = open_game(is_still: true)
  place = sites.all[each(0..sites.all.size)]
  reef = busy_reef(place, [none], 33)
  return_to(tab, reef, place: place)
  latest = reef.sand[30..] + reef.sand[3..30]
  expect corals_on_sand(tab, place) == latest.map(colony => some(colony.tile.coral))

  for (width, height) in [(1280, 760), (320, 568), (568, 320)] {
    tab.resize(width, height)
    chart = tab.bounding_box(css(".chart"))
    meter = pixels_per_meter(chart)
    labels = tab.bounding_boxes(css(".conditions, .shared, .ruler span, .currents li, .news"))
    for foot in feet_at(place) {
      (x, y) = point_in_window(chart, foot.x - 0.3, foot.y - 0.5)
      body = BoundingBox { x, y, width: 0.6 * meter, height: 0.5 * meter }
      expect not labels.any(label => label.overlaps(body))
    }
  }
}
