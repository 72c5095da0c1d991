import test_tabs { BrowserTab, TestColor, css, wait }
import /site/src/rules/colony { Colony }
import /site/src/rules/coral { Coral }
import /site/src/rules/nursery { Slot, Spot }
import /site/src/rules/sites
import /site/src/rules/tile { Shape, Tile }
import /site/src/rules/visit { Reef }
import /site/src/testing/looks { is_lighter, tile_at }
import /site/src/testing/opening { open_game }
import /site/src/testing/pixels { color_at }
import /site/src/testing/playing { grow, pick, return_to, toss }
import /site/src/testing/reefs { colony_of }

// What should be tied to the slot at `x` and `depth`.
data Planted { x: F64, depth: F64, coral: Coral?, shape: Shape? }

fn expect_colonies(tab: BrowserTab, slots: [Planted]) {
  for slot in slots {
    expect tile_at(tab, slot.x, slot.depth) == (slot.coral, slot.shape)
  }

  grow(tab)
  wait(500ms)
  for slot in slots {
    expect tile_at(tab, slot.x, slot.depth, size: 2.0) == (slot.coral, slot.shape)
  }
}

test "at the lagoon, each colony is drawn as the coral that was tied there, on its own tile"
    with test_tabs {
  set_time_limit(180s)
  tab = open_game(is_still: true)
  toss(tab, 1, 9.0, angle: 35)
  toss(tab, 6, 14.8)
  toss(tab, 4, 3.5, spin: 1)
  wait(16s)
  expect_colonies(tab, [
    Planted { x: 4.4, depth: 3.9, coral: none, shape: none },
    Planted { x: 5.6, depth: 3.9, coral: :staghorn, shape: :slat },
    Planted { x: 12.4, depth: 6.8, coral: :tabletop, shape: :disc },
    Planted { x: 14.8, depth: 6.8, coral: :fan, shape: :slab },
  ])
}

test "at the jetty, the other three corals are drawn as themselves too" with test_tabs {
  set_time_limit(180s)
  tab = open_game(is_still: true)
  pick(tab, "Old Jetty")
  toss(tab, 1, 10.0)
  toss(tab, 2, 9.0)
  toss(tab, 7, 3.5)
  wait(12s)
  expect_colonies(tab, [
    Planted { x: 3.2, depth: 3.8, coral: :brain, shape: :slab },
    Planted { x: 9.1, depth: 7.6, coral: :scroll, shape: :slab },
    Planted { x: 16.0, depth: 5.8, coral: :cup, shape: :wing },
  ])
}

test "a colony's size follows its growth, summer by summer" {
  // A sea fan gains 7 cm a summer in full sun, and the best colony ends at 50 cm.
  slot = Slot { diver: 0, spot: Spot { x: 0, depth: 680 }, light: :sun }
  colony = Colony { tile: Tile { coral: :fan, shape: :slab }, size: 0 }
  summer = each(0..=5)
  expect progress_of(Plot { slot, colony }, F64(summer)).is_near(0.14 * F64(summer), 1e-9)
  expect progress_of(Plot { slot, colony: none }, F64(summer)) == 0.0
}

// How far a color is from gray.
fn strength_of(color: TestColor) -> Int {
  max(color.r, max(color.g, color.b)) - min(color.r, min(color.g, color.b))
}

// Whether the brain coral in the jetty's first slot is drawn this large. It's 66% as tall.
fn has_crown_at(tab: BrowserTab, size: F64) -> Bool {
  crown = 3.8 - 0.04 - 0.66 * size
  (below, above) = (color_at(tab, 3.2, crown + 0.05), color_at(tab, 3.2, crown - 0.05))
  below.r > below.b and above.r < above.b
}

test "a colony rises with each summer, and one in the wrong place turns pale" with test_tabs {
  set_time_limit(180s)
  tab = open_game(is_still: true)
  pick(tab, "Old Jetty")
  toss(tab, 7, 3.5)
  toss(tab, 2, 4.6)
  wait(12s)

  // Nothing has grown yet, so there's only water above the cutting.
  expect color_at(tab, 3.2, 3.2).r < color_at(tab, 3.2, 3.2).b
  tab.click("Grow now")
  tab.type("Summer", "0")
  wait(500ms)
  fresh = strength_of(color_at(tab, 4.4, 3.65))

  // The brain coral is just right here, so it's drawn 30 cm larger each summer.
  for summer in 1..=5 {
    tab.type("Summer", "{summer}")
    wait(500ms)
    expect has_crown_at(tab, 0.5 + 0.3 * F64(summer))
  }

  // The scroll coral is far too shallow.
  expect strength_of(color_at(tab, 4.4, 3.65)) < fresh / 2
}

test "a colony that stayed is drawn at its size from the start, and grows on from there"
    with test_tabs {
  set_time_limit(120s)
  tab = open_game(is_still: true)
  jetty = sites.all[1]
  brain = colony_of(7, 25, place: jetty)
  return_to(
    tab,
    Reef { visit: 1, frames: [brain, none, none, none, none, none, none], sand: [] },
    place: jetty,
  )
  expect tile_at(tab, 3.2, 3.8, size: 1.25) == (some(Coral.brain), some(Shape.slab))
  expect has_crown_at(tab, 1.25)

  // It gains 10 cm a summer, which is drawn as 30 cm at first, and as 14 once it's past 50 cm.
  tab.click("Grow now")
  for (summer, size) in [(0, 1.25), (2, 1.85), (5, 2.35)] {
    tab.type("Summer", "{summer}")
    wait(500ms)
    expect has_crown_at(tab, size)
  }
}

test "a colony is drawn large only if it has grown well" with test_tabs {
  set_time_limit(120s)
  tab = open_game(is_still: true)
  toss(tab, 6, 5.4)
  toss(tab, 3, 14.2)
  wait(14s)
  tab.click("Grow now")
  wait(500ms)
  (over_poor, over_good) = (color_at(tab, 5.6, 2.7), color_at(tab, 14.8, 5.6))
  tab.click("Skip to the end")
  wait(500ms)
  expect tab.texts(css(".growth")) == ["0 cm", "5 cm", "0 cm", "0 cm", "50 cm"]
  expect color_at(tab, 5.6, 2.7) == over_poor and is_lighter(color_at(tab, 14.8, 5.6), over_good)
}
