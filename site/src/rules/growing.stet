// What grows on the frames after the dive. All growth is in centimeters.
import ./colony { Colony }
import ./coral { Coral, Summer, best_growth, summers }
import ./nursery { Nursery, Slot, only_colony_moved }
import ./tile { Tile }

// A slot, and the colony that's in it as the summers begin.
pub data Plot { slot: Slot, colony: Colony? }

pub fn Plot.coral(self) -> Coral? { @colony?.tile.coral }

// One plot for each slot, in the same order.
pub fn plots_of(nursery: Nursery, crate: [Tile]) -> List<Plot> {
  require crate.size == nursery.tiles.size
  claim result.size == nursery.slots.size
  claim every number, plot in result { plot.slot == nursery.slots[number] }

  // Every tile that was tied grows in its own slot from nothing, every colony that stayed grows on
  // in its own, and nothing else grows.
  claim every tile, whereabouts in nursery.tiles {
    if whereabouts is :tied(errand) {
      result[errand.slot].colony == Colony { tile: crate[tile], size: 0 }
    }
  }

  claim every plot in result {
    if plot.slot.stayed is not none { plot.colony == plot.slot.stayed }
  }

  claim every number, plot in result {
    plot.colony == plot.slot.stayed
      or nursery.tiles.any(tile => tile is :tied(errand) and errand.slot == number)
  }

  var plots = List<Plot>()
  for number, slot in nursery.slots {
    colony = if nursery.tile_in(number) is some(tile) {
      some(Colony { tile: crate[tile], size: 0 })
    } else {
      slot.stayed
    }

    plots.push(Plot { slot, colony })
  }

  plots
}

// The figure that's shown over a slot before a toss.
pub fn forecast(coral: Coral, slot: Slot) -> Int {
  claim every colony: Colony {
    if colony.tile.coral == coral { result == (Plot { slot, colony }).growth_after(5) }
  }

  summers * coral.growth(slot.spot.depth, slot.light)
}

pub fn Plot.growth_after(self, summer: Summer) -> Int {
  claim 0 <= result <= 10 * summer
  claim if @colony is some(colony) {
    result == summer * colony.tile.coral.growth(@slot.spot.depth, @slot.light)
  } else {
    result == 0
  }

  coral = @coral() else return 0
  summer * coral.growth(@slot.spot.depth, @slot.light)
}

pub fn Plot.colony_after(self, summer: Summer) -> Colony? {
  colony = try @colony
  Colony { ..colony, size: colony.size + @growth_after(summer) }
}

pub fn total_after(plots: [Plot], summer: Summer) -> Int {
  claim result == summer * plots.sum(gain_per_summer)

  // No reef beats the total that the page calls possible.
  claim 0 <= result <= 50 * plots.size

  plots.sum(plot => plot.growth_after(summer))
}

spec fn gain_per_summer(plot: Plot) -> Int {
  colony = plot.colony else return 0
  colony.tile.coral.growth(plot.slot.spot.depth, plot.slot.light)
}

// Moving a colony to an open slot changes the total by just the difference in its forecasts.
pub proof fn a_move_adds_its_gain(
  before: Nursery,
  after: Nursery,
  crate: [Tile],
  from: Int,
  to: Int,
  coral: Coral,
) {
  require crate.size == before.tiles.size and crate.size == after.tiles.size
  require 0 <= from < before.slots.size and before.slots[from].stayed?.tile.coral == coral
  require 0 <= to < before.slots.size and before.is_open(to, before.slots[to].diver)
  require only_colony_moved(before, after, from, to)
  require every tile, was in before.tiles {
    if was is :tied(_) or after.tiles[tile] is :tied(_) { after.tiles[tile] == was }
  }

  spec was = plots_of(before, crate)
  spec now = plots_of(after, crate)
  claim total_after(now, 5)
    == total_after(was, 5) + forecast(coral, before.slots[to]) - forecast(coral, before.slots[from])

  prove every number in 0..was.size { number == from or number == to or now[number] == was[number] }
  prove now[from].colony is none and was[to].colony is none
  prove now[to].colony == was[from].colony
}

// What one perfectly suited coral grows in a visit's five summers.
pub const best_visit_growth = summers * best_growth

// The growth of a reef that has a perfectly suited coral in every slot.
pub fn best_total(slots: Size) -> Int {
  claim result == 50 * slots

  slots * best_visit_growth
}

// The percentage of the best total that earns each star.
pub const star_percents = [40, 70, 90]

pub fn stars_for(total: Int, slots: Size) -> Int {
  // 40, 70 and 90 percent of a slot's best 50 cm.
  claim 0 <= result <= 3
  claim (result >= 1) == (total >= 20 * slots)
  claim (result >= 2) == (total >= 35 * slots)
  claim (result == 3) == (total >= 45 * slots)

  star_percents.count(percent => total * 100 >= percent * best_total(slots))
}
