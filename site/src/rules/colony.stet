import json { Json }
import ./tile { Tile }

// A coral that's growing on its tile. `size` is in centimeters, and a new cutting's is 0.
pub data Colony { tile: Tile, size: Int }
pub Colony is Json

// On a return, a colony that's at least this large is planted out on the sand.
pub const planting_out_size = 50

pub fn size_of(colony: Colony?) -> Int {
  claim result == if colony is some(living) { living.size } else { 0 }

  colony?.size else 0
}
