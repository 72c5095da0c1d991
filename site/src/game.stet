// The state of the game, and all that the player can do to it.
import ./rules/dive { Dive }
import ./rules/sites

pub var dive = Dive(sites.lagoon)
