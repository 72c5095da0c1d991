import test_tabs { wait }
import /site/src/rules/coral { Coral }
import /site/src/rules/flight { Aim, path_of }
import /site/src/rules/sites
import /site/src/rules/tile { Shape }
import /site/src/rules/vector { Vector }
import /site/src/testing/dives { drop_at, end_of }
import /site/src/testing/looks { tile_at }
import /site/src/testing/opening { open_game }
import /site/src/testing/playing { plant, return_to, take_aim, toss }
import /site/src/testing/reading { offer_button, status_of }
import /site/src/testing/reefs { first_reef }

with test_tabs

test "a sinking tile is drawn on its path, and turns as it tumbles" {
  set_time_limit(120s)
  tab = open_game(is_still: true)
  path = path_of(sites.lagoon, :slat, Aim { boat_x: 6.0, angle: 0, spin: 3 })
  take_aim(tab, 4, 6.0, spin: 3)
  tab.click("Toss")
  tab.type("Boat", "18")
  for second in 1..=4 {
    wait(1s)

    // The picture may be a frame old, and a frame is 15 ticks.
    expect path[60 * second - 16..60 * second + 16].any(pose => {
      tile_at(tab, pose.position.x, pose.position.y, tilt: pose.tilt)
        == (some(Coral.staghorn), some(Shape.slat))
    })
  }
}

// Where a slab that's dropped at the lagoon comes to rest.
fn slab_landing(boat_x: F64) -> Vector {
  path = path_of(sites.lagoon, :slab, drop_at(boat_x))
  end_of(path).position
}

test "a tile looks like itself on the sand and in a diver's hands, and leaves no copy behind" {
  set_time_limit(120s)
  tab = open_game(is_still: true)
  (lost, fetched) = (slab_landing(2.8), slab_landing(6.3))
  toss(tab, 2, 2.8)
  toss(tab, 6, 6.3)

  // The diver holds the second one over its slot from 6 to 7 s after the toss.
  wait(5.5s)
  expect tile_at(tab, 5.6, 3.9) == (some(Coral.fan), some(Shape.slab))
  expect status_of(tab, 6) == "Landed"
  expect tile_at(tab, fetched.x, fetched.y).1 is none
  wait(3s)
  expect status_of(tab, 6) == "Tied"
  expect tile_at(tab, fetched.x, fetched.y).1 is none
  expect tile_at(tab, lost.x, lost.y) == (some(Coral.staghorn), some(Shape.slab))
}

test "a lost tile is drawn in full until it's fetched, and then in the slot that a move emptied" {
  set_time_limit(180s)
  tab = open_game(is_still: true)
  return_to(tab, first_reef)
  plant(tab, 2, 3.6)
  plant(tab, 6, 3.0)
  wait(2s)
  path = path_of(sites.lagoon.at_tide(:flood), :slab, drop_at(3.0))
  end = end_of(path).position
  expect tile_at(tab, end.x, end.y).1 == :slab
  tab.click(offer_button)
  wait(500ms)
  expect tile_at(tab, end.x, end.y).1 == :slab
  wait(8s)
  expect tile_at(tab, end.x, end.y).1 is none and tile_at(tab, 5.6, 3.9).1 == :slab
  expect tile_at(tab, 4.4, 3.9) == (some(Coral.fan), some(Shape.slab))
}
