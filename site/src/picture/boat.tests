import test_tabs { wait }
import /site/src/rules/coral { Coral }
import /site/src/rules/tile { Shape }
import /site/src/testing/looks { tile_at }
import /site/src/testing/opening { open_game }
import /site/src/testing/pixels { color_at }
import /site/src/testing/playing { take_aim }

with test_tabs

test "the boat is drawn where the slider puts it" {
  tab = open_game()
  tab.type("Boat", "4.5")
  wait(500ms)
  expect color_at(tab, 4.5, -0.2).g < 120 and color_at(tab, 9.0, -0.2).g > 200
}

test "the planter holds the tile that's chosen" {
  tab = open_game(is_still: true)
  (tile, held) =
    each((3, (some(Coral.fan), some(Shape.disc))), (2, (some(Coral.staghorn), some(Shape.slab))))
  take_aim(tab, tile, 6.0)
  wait(500ms)
  expect tile_at(tab, 6.0, -1.2, tilt: 0.15) == held
}
