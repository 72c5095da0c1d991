import ./coral { Depth, Light }
import ./nursery { Spot }

fn plot(depth: Depth, light: Light, cutting: Coral?) -> Plot {
  colony = cutting.map(coral => Colony { tile: Tile { coral, shape: :slab }, size: 0 })
  Plot { slot: Slot { diver: 0, spot: Spot { x: 0, depth }, light }, colony }
}

test "the reef's growth is the sum over its filled slots, summer by summer" {
  plots = [plot(320, :sun, :staghorn), plot(320, :sun, none), plot(580, :dappled, :staghorn)]

  // The first gains 10 cm a summer. The last loses 4 for depth and 3 for light, so it gains 3.
  expect total_after(plots, 0) == 0
  expect total_after(plots, 2) == 26
  expect total_after(plots, 5) == 65
}

test "stars come at 40, 70 and 90 percent of the best total" {
  expect best_total(4) == 200
  totals = [0, 79, 80, 139, 140, 179, 180, 200]
  expect totals.map(total => stars_for(total, 4)) == [0, 0, 1, 1, 2, 2, 3, 3]
}
