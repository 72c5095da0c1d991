// The state of the game, and all that the player can do to it.
import ./rules/dive { Dive }
import ./rules/sites

pub var dive = Dive(sites.lagoon)

// The place in the crate of the tile that will be tossed next.
pub var chosen: Int? = 0
pub live tile_in_hand = @chosen.map(number => @dive.site.crate[number])

pub fn choose(number: Int) {
  if @dive.nursery.tiles.get(number) is some(:aboard) { @chosen = number }
}
