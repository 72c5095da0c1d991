import ./tile { Tile }

// A coral that's growing on its tile. `size` is in centimeters, and a new cutting's is 0.
pub data Colony { tile: Tile, size: Int = 0 }
