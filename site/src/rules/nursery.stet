// Where every tile is, and which diver ties it to which slot. Tiles, divers and slots are known by
// their positions in the nursery's lists.
import ./colony { Colony }
import ./coral { Depth, Light }

pub type Centimeters = Int where -100_000 <= it <= 100_000

// Spots are in whole centimeters, so that "nearest" and "within reach" are exact.
pub data Spot { x: Centimeters, depth: Depth }

pub fn squared_distance(a: Spot, b: Spot) -> Int {
  spec across = (b.x - a.x).abs()
  spec down = (b.depth - a.depth).abs()
  claim result == across * across + down * down

  (a.x - b.x) * (a.x - b.x) + (a.depth - b.depth) * (a.depth - b.depth)
}

// A diver works on one frame, and takes only tiles that lie within `reach` of its foot.
pub data Station { foot: Spot, reach: Depth }

pub fn Station.reaches(self, spot: Spot) -> Bool {
  claim result == (squared_distance(spot, @foot) <= @reach * @reach)

  squared_distance(@foot, spot) <= @reach * @reach
}

// `stayed` is the colony from the last visit that was left in the slot, or has been moved to it.
pub data Slot { diver: Int, spot: Spot, light: Light, stayed: Colony? = none }

// A diver chooses the slot on setting out, and it's kept for that tile from then on.
pub data Errand { diver: Int, found_at: Spot, slot: Int }

pub type Whereabouts = aboard | sinking | resting(Spot) | fetching(Errand) | tied(Errand)

pub fn Whereabouts.errand(self) -> Errand? {
  match self {
    :fetching(errand) | :tied(errand) => errand
    else => none
  }
}

pub fn Whereabouts.holds_slot(self, slot: Int) -> Bool {
  @errand() is some(errand) and errand.slot == slot
}

pub fn Whereabouts.is_with(self, diver: Int) -> Bool {
  claim result == (self is :fetching(_) and @errand()?.diver == diver)

  self is :fetching(errand) and errand.diver == diver
}

pub type Nursery {
  pub readonly stations: List<Station>,
  pub readonly slots: List<Slot>,
  pub readonly tiles: List<Whereabouts>,
}
  // No slot ever has two cuttings, and no diver has two tiles at once.
  claim every i, first in @tiles {
    every j, second in @tiles {
      if i != j and first.errand() is some(errand) { not second.holds_slot(errand.slot) }
    }
  }
  claim every i, first in @tiles {
    every j, second in @tiles {
      if i != j and first is :fetching(errand) { not second.is_with(errand.diver) }
    }
  }
  // Whatever is tied had landed within its diver's reach, and is on that diver's own frame.
  claim every tile in @tiles {
    if tile.errand() is some(errand) {
      0 <= errand.diver < @stations.size
        and @stations[errand.diver].reaches(errand.found_at)
        and 0 <= errand.slot < @slots.size
        and @slots[errand.slot].diver == errand.diver
    }
  }
  // No tile is ever given a slot where a colony stayed.
  claim every tile in @tiles {
    if tile.errand() is some(errand) { @slots[errand.slot].stayed is none }
  }
  // So the first of two slots is the one on the left.
  claim run_left_to_right(@slots)

fn run_left_to_right(slots: [Slot]) -> Bool {
  claim result == every right in 0..slots.size {
    every left in 0..right { slots[left].spot.x < slots[right].spot.x }
  }

  for right in 1..slots.size {
    if slots[right - 1].spot.x >= slots[right].spot.x { return false }
  }

  true
}

pub fn Nursery.new(take stations: List<Station>, take slots: List<Slot>, tiles: Size) -> Nursery {
  require run_left_to_right(slots)
  claim result.stations == stations and result.slots == slots
  claim result.tiles.size == tiles and result.tiles.all(tile => tile is :aboard)

  Nursery { stations, slots, tiles: List.filled(tiles, Whereabouts.aboard) }
}

// Before the first toss, leaves each of these colonies in the slot that has its position.
pub fn Nursery.leave_in_slots(edit self, colonies: [Colony?]) {
  require colonies.size <= @slots.size, @tiles.all(tile => tile is :aboard)
  claim @stations == old @stations and @tiles == old @tiles and @slots.size == old @slots.size
  claim every number, was in old @slots {
    @slots[number]
      == if number < colonies.size { Slot { ..was, stayed: colonies[number] } } else { was }
  }

  for number, colony in colonies { @slots[number].stayed = colony }
}

// Only `tile` differs between the two nurseries.
pub spec fn only_tile_changed(before: Nursery, after: Nursery, tile: Int) -> Bool {
  after.stations == before.stations
    and after.slots == before.slots
    and after.tiles.size == before.tiles.size
    and every other in 0..before.tiles.size {
      other == tile or after.tiles[other] == before.tiles[other]
    }
}

// Returns false if the tile has already left the boat.
pub fn Nursery.toss(edit self, tile: Int) -> Bool {
  require 0 <= tile < @tiles.size
  claim result == (old @tiles[tile] is :aboard)
  claim if result { @tiles[tile] is :sinking } else { identical(self, old self) }
  claim only_tile_changed(old self, self, tile)

  if @tiles[tile] is not :aboard { return false }
  @tiles[tile] = :sinking
  true
}

pub fn Nursery.land(edit self, tile: Int, spot: Spot) {
  require 0 <= tile < @tiles.size, @tiles[tile] is :sinking
  claim @tiles[tile] == :resting(spot) and only_tile_changed(old self, self, tile)

  @tiles[tile] = :resting(spot)
}

// Whether the slot is on this diver's frame, and neither filled nor promised to a tile.
pub fn Nursery.is_open(self, slot: Int, diver: Int) -> Bool {
  spec is_taken = any tile in @tiles {
    tile is :fetching(errand) | :tied(errand) and errand.slot == slot
  }

  claim result
    == (0 <= slot < @slots.size
      and @slots[slot].diver == diver
      and @slots[slot].stayed is none
      and not is_taken)

  0 <= slot < @slots.size
    and @slots[slot].diver == diver
    and @slots[slot].stayed is none
    and not @tiles.any(tile => tile.holds_slot(slot))
}

// The tile that a diver at `position` would go for, and where it lies. A tie goes to the first.
fn Nursery.nearest_tile(self, station: Station, position: Spot) -> (Int, Spot)? {
  claim if result is some((tile, spot)) {
    0 <= tile < @tiles.size and @tiles[tile] == :resting(spot) and station.reaches(spot)
  }

  claim every other, whereabouts in @tiles {
    if whereabouts is :resting(there) and station.reaches(there) {
      result is some((tile, spot))
        and squared_distance(position, spot) <= squared_distance(position, there)
        and (tile <= other or squared_distance(position, spot) < squared_distance(position, there))
    }
  }

  var nearest: (Int, Spot)? = none
  for tile, whereabouts in @tiles {
    :resting(spot) = whereabouts else continue
    if not station.reaches(spot) { continue }
    if nearest is some((_, best))
        and squared_distance(position, best) <= squared_distance(position, spot) {
      continue
    }

    nearest = (tile, spot)
  }

  nearest
}

// The slot that this diver would choose for a tile that lies at `spot`. A tie goes to the left.
pub fn Nursery.nearest_open_slot(self, diver: Int, spot: Spot) -> Int? {
  claim if result is some(slot) { @is_open(slot, diver) }
  claim every other in 0..@slots.size {
    if @is_open(other, diver) {
      result is some(slot) and is_nearer_or_left(spot, @slots[slot].spot, @slots[other].spot)
    }
  }

  var nearest: Int? = none
  for slot in 0..@slots.size {
    if not @is_open(slot, diver) { continue }
    distance = squared_distance(spot, @slots[slot].spot)
    if nearest is some(best) and squared_distance(spot, @slots[best].spot) <= distance { continue }
    nearest = slot
  }

  nearest
}

// `chosen` is nearer than `other` is, or it's just as near and no farther to the right.
spec fn is_nearer_or_left(from: Spot, chosen: Spot, other: Spot) -> Bool {
  squared_distance(from, chosen) < squared_distance(from, other)
    or (squared_distance(from, chosen) == squared_distance(from, other) and chosen.x <= other.x)
}

// Sends a diver, who is at `position`, for the nearest tile in reach, and returns that tile.
pub fn Nursery.send(edit self, diver: Int, position: Spot) -> Int? {
  require 0 <= diver < @stations.size
  spec before = old self
  spec station = before.stations[diver]

  // A diver stays put only if busy, or if there's no tile to take or no slot to put it in.
  claim (result is none)
    == (before.tiles.any(tile => tile.is_with(diver))
      or not before.tiles.any(tile => tile is :resting(spot) and station.reaches(spot))
      or not any slot in 0..before.slots.size { before.is_open(slot, diver) })
  claim if result is some(tile) {
    only_tile_changed(before, self, tile)
      and 0 <= tile < @tiles.size
      and @tiles[tile] is :fetching(errand)
      and errand.diver == diver
      and before.tiles[tile] == :resting(errand.found_at)
      and is_nearest_tile(before, tile, errand, position)
      and is_nearest_slot(before, errand)
  } else {
    identical(self, before)
  }

  if @tiles.any(tile => tile.is_with(diver)) { return none }
  (tile, found_at) = try @nearest_tile(@stations[diver], position)
  slot = try @nearest_open_slot(diver, found_at)
  @tiles[tile] = :fetching(Errand { diver, found_at, slot })
  tile
}

// Any other tile in reach is farther, or is just as far and comes later in the crate.
pub spec fn is_nearest_tile(nursery: Nursery, tile: Int, errand: Errand, position: Spot) -> Bool {
  every other, whereabouts in nursery.tiles {
    if whereabouts is :resting(spot) and nursery.stations[errand.diver].reaches(spot) {
      (distance, rival) =
        (squared_distance(position, errand.found_at), squared_distance(position, spot))
      distance < rival or (distance == rival and tile <= other)
    }
  }
}

spec fn is_nearest_slot(nursery: Nursery, errand: Errand) -> Bool {
  nursery.is_open(errand.slot, errand.diver) and every other in 0..nursery.slots.size {
    if nursery.is_open(other, errand.diver) {
      is_nearer_or_left(errand.found_at, nursery.slots[errand.slot].spot, nursery.slots[other].spot)
    }
  }
}

// Ties a tile that's being fetched to the slot that was kept for it.
pub fn Nursery.tie(edit self, tile: Int) {
  require 0 <= tile < @tiles.size, @tiles[tile] is :fetching(_)
  claim @tiles[tile] is :tied(errand) and old @tiles[tile] == :fetching(errand)
  claim only_tile_changed(old self, self, tile)

  if @tiles[tile] is :fetching(errand) { @tiles[tile] = :tied(errand) }
}

// Whether some diver can reach the spot, and has a slot to spare.
pub spec fn can_be_tied(nursery: Nursery, spot: Spot) -> Bool {
  any diver, station in nursery.stations {
    station.reaches(spot) and any slot in 0..nursery.slots.size { nursery.is_open(slot, diver) }
  }
}

// The colony in `from` is in `to` instead, just as it was, and the frames are otherwise the same.
pub spec fn only_colony_moved(before: Nursery, after: Nursery, from: Int, to: Int) -> Bool {
  after.stations == before.stations
    and after.slots.size == before.slots.size
    and every number, was in before.slots {
      after.slots[number]
        == if number == from {
          Slot { ..was, stayed: none }
        } else if number == to {
          Slot { ..was, stayed: before.slots[from].stayed }
        } else {
          was
        }
    }
}

// Moves a colony that stayed to an open slot.
pub fn Nursery.move_colony(edit self, from: Int, to: Int) {
  require @slots[from].stayed is not none, @is_open(to, @slots[to].diver)
  claim only_colony_moved(old self, self, from, to) and @tiles == old @tiles

  @slots[to].stayed = @slots[from].stayed.take()
}

// The tile that's tied to this slot.
pub fn Nursery.tile_in(self, slot: Int) -> Int? {
  claim every tile, whereabouts in @tiles {
    (result == tile) == (whereabouts is :tied(errand) and errand.slot == slot)
  }

  claim if result is some(tile) { 0 <= tile < @tiles.size }

  @tiles.find_where(tile => tile is :tied(errand) and errand.slot == slot)
}
