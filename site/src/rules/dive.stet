// One visit to a site, which moves forward a tick at a time.
import ./colony { Colony }
import ./diver { Diver, Job }
import ./flight { Aim, Pose, path_of }
import ./growing { a_move_adds_its_gain, plots_of, total_after }
import ./moving { Move, adds_growth, best_move, is_preferred }
import ./nursery {
  Nursery, Spot, Whereabouts, can_be_tied, is_nearest_tile, only_colony_moved, only_tile_changed,
}
import ./site { Site, position_of, spot_at }

// How long the planter takes to follow through, and to pick up the next tile.
const swing_ticks = 30

// `age` is the ticks since the toss, and goes on counting after the tile has landed.
pub data Flight { tile: Int, aim: Aim, path: List<Pose>, splash_age: Int, age: Int = 0 }

pub fn Flight.landing_age(self) -> Int { @path.size - 1 }
pub fn Flight.pose(self) -> Pose { @path[min(@age, @landing_age())] }

pub type Event = splashed | landed(tile: Int) | tied(tile: Int, slot: Int)

pub type Mishap = out_of_reach | frame_full

pub type Dive {
  pub readonly site: Site,
  pub readonly nursery: Nursery,
  pub readonly divers: List<Diver>,
  pub readonly flights: List<Flight> = [],
  pub readonly move_made: Move? = none,
}
  claim @nursery.tiles.size == @site.crate.size and @divers.size == @nursery.stations.size
  // Each diver is swimming for just the tile and the slot that the nursery gave them.
  claim every number, diver in @divers { agrees_with(@nursery, number, diver) }
  // No diver is left idle while a tile could be tied.
  claim every diver in 0..@divers.size { has_nothing_to_start(@nursery, diver) }
  // Each tile that has left the boat has one flight, and lands just when and where that ends.
  claim every i, flight in @flights {
    is_in_step(@nursery, flight) and every j in 0..i { @flights[j].tile != flight.tile }
  }
  claim every tile, whereabouts in @nursery.tiles {
    whereabouts is :aboard or @flights.any(flight => flight.tile == tile)
  }

spec fn is_in_step(nursery: Nursery, flight: Flight) -> Bool {
  0 <= flight.tile < nursery.tiles.size
    and 0 <= flight.age
    and flight.path.size >= 2
    and match nursery.tiles[flight.tile] {
      :aboard => false
      :sinking => flight.age < flight.path.size - 1
      :resting(spot) => has_landed_at(flight, spot)
      :fetching(errand) | :tied(errand) => has_landed_at(flight, errand.found_at)
    }
}

spec fn has_landed_at(flight: Flight, spot: Spot) -> Bool {
  flight.age >= flight.path.size - 1 and spot == spot_at(flight.path[flight.path.size - 1].position)
}

spec fn agrees_with(nursery: Nursery, number: Int, diver: Diver) -> Bool {
  if diver.job() is some(job) {
    job.errand.diver == number and nursery.tiles.get(job.tile) == :fetching(job.errand)
  } else {
    not nursery.tiles.any(tile => tile.is_with(number))
  }
}

// `stayed` has the colony that's already in each slot, and is empty for bare frames.
pub fn Dive.new(take site: Site, stayed: [Colony?] = []) -> Dive {
  claim identical(result.site, site) and result.nursery.tiles.all(tile => tile is :aboard)
  claim stayed.size <= result.nursery.slots.size and result.move_made is none
  claim every number, slot in result.nursery.slots {
    slot.stayed == if number < stayed.size { stayed[number] } else { none }
  }

  var nursery = site.empty_nursery()
  nursery.leave_in_slots(stayed)
  divers = nursery.stations.map(station => Diver(position_of(station.foot)))
  Dive { site, nursery, divers }
}

// Returns false if the tile has already left the boat.
pub fn Dive.toss(edit self, tile: Int, aim: Aim) -> Bool {
  require 0 <= tile < @nursery.tiles.size
  claim result == (old @nursery.tiles[tile] is :aboard)
  claim identical(@site, old @site) and only_tile_changed(old @nursery, @nursery, tile)
  claim follows(old @nursery, @nursery) and @move_made == old @move_made

  // The tile sets off along the path of its own shape, and no other flight is disturbed.
  claim if result {
    @nursery.tiles[tile] is :sinking
      and @flights.last() is some(flight)
      and identical(@flights, old @flights + [flight])
      and flight.tile == tile
      and flight.age == 0
      and identical(flight.path, path_of(@site, @site.crate[tile].shape, aim))
  } else {
    identical(self, old self)
  }

  if not @nursery.toss(tile) { return false }
  path = path_of(@site, @site.crate[tile].shape, aim)
  splash_age = path.count(pose => pose.position.y < 0.0)
  @flights.push(Flight { tile, aim, path, splash_age })
  true
}

pub fn Dive.tick(edit self) -> List<Event> {
  claim identical(@site, old @site) and follows(old @nursery, @nursery)
  claim @move_made == old @move_made
  claim every tile, was in old @nursery.tiles {
    if was is :aboard { @nursery.tiles[tile] == was }
  }

  // Every tile goes one step along its own path, so each of them does come down.
  claim @flights.size == old @flights.size
  claim every i, was in old @flights {
    identical(@flights[i], Flight { ..was, age: @flights[i].age })
      and @flights[i].age == was.age + 1
  }

  // A diver who sets out does so from where they really are, and passes over no nearer tile.
  claim every tile, whereabouts in @nursery.tiles {
    if whereabouts is :fetching(errand) and (old @nursery.tiles[tile]).errand() is none {
      is_nearest_tile(@nursery, tile, errand, spot_at(@divers[errand.diver].hands))
    }
  }

  var events = List<Event>()
  for edit flight in @flights {
    flight.age += 1
    if flight.age == flight.splash_age { events.push(:splashed) }
    if flight.age == flight.landing_age() {
      @nursery.land(flight.tile, spot_at(flight.pose().position))
      events.push(:landed(flight.tile))
    }
  }

  for number, edit diver in @divers {
    // A later diver's turn frees no tile and no slot, so it can't make work for an earlier one.
    invariant every earlier in 0..number { has_nothing_to_start(@nursery, earlier) }

    if take_turn(edit @nursery, number, edit diver) is some(job) {
      events.push(:tied(job.tile, job.errand.slot))
    }
  }

  events
}

// One diver's part of a tick. It returns the job that was finished, if any.
fn take_turn(edit nursery: Nursery, number: Int, edit diver: Diver) -> Job? {
  proved require 0 <= number < nursery.stations.size and agrees_with(nursery, number, diver)
  spec before = old nursery
  claim agrees_with(nursery, number, diver) and has_nothing_to_start(nursery, number)
  claim follows(before, nursery)
  claim every tile, now in nursery.tiles {
    now == before.tiles[tile]
      or (before.tiles[tile] is :resting(_) and now.is_with(number))
      or (before.tiles[tile].is_with(number) and now is :tied(_))
  }

  claim every other in 0..before.stations.size {
    if other != number and has_nothing_to_start(before, other) {
      has_nothing_to_start(nursery, other)
    }
  }

  // A diver who sets out does so from where they really are, and passes over no nearer tile.
  claim every tile, now in nursery.tiles {
    if before.tiles[tile] is :resting(_) and now is :fetching(errand) {
      is_nearest_tile(before, tile, errand, spot_at(diver.hands))
    }
  }

  finished = diver.work(nursery)
  if finished is some(job) { nursery.tie(job.tile) }
  set_out(edit nursery, number, edit diver)
  finished
}

// Sends a diver for a tile, if they're free and there's one to take.
fn set_out(edit nursery: Nursery, number: Int, edit diver: Diver) {
  if nursery.send(number, spot_at(diver.hands)) is some(tile)
      and nursery.tiles[tile] is :fetching(errand) {
    diver.chore = :collecting(Job { tile, errand })
  }
}

// The move that the player may make now.
pub fn Dive.offer(self) -> Move? {
  claim if result is some(move) { @move_made is none and adds_growth(@nursery, move) }
  claim every other: Move {
    if @move_made is none and adds_growth(@nursery, other) {
      result is some(move) and is_preferred(move, other)
    }
  }

  if @move_made is none { best_move(@nursery) } else { none }
}

// Returns false if that isn't the move on offer.
pub fn Dive.make_move(edit self, move: Move) -> Bool {
  spec before = old @nursery
  claim result == (old @offer() == move)
  claim identical(@site, old @site) and identical(@flights, old @flights)

  // A dive has one move, which takes just that colony to its new slot.
  claim if result {
    old @move_made is none
      and @move_made == move
      and only_colony_moved(before, @nursery, move.from, move.to)
  } else {
    identical(self, old self)
  }

  // No colony is lost, doubled or resized, and the score rises by just what the offer said.
  claim is_permutation(
    @nursery.slots.map(slot => slot.stayed),
    before.slots.map(slot => slot.stayed),
  )
  claim if result {
    total_after(plots_of(@nursery, @site.crate), 5)
      == total_after(plots_of(before, @site.crate), 5) + move.growth_there - move.growth_here
  }

  // Only a tile that's lying on the sand can be affected, and a diver passes over no nearer one.
  claim @nursery.tiles.size == before.tiles.size and every tile, was in before.tiles {
    now = @nursery.tiles[tile]
    now == was
      or (was is :resting(_)
        and now is :fetching(errand)
        and is_nearest_tile(before, tile, errand, spot_at(@divers[errand.diver].hands)))
  }

  // A lost tile is found again only if it's in reach of the diver whose slot was emptied.
  claim every tile, was in before.tiles {
    if was is :resting(spot)
        and is_lost(before, was)
        and not is_lost(@nursery, @nursery.tiles[tile]) {
      before.stations[before.slots[move.from].diver].reaches(spot)
    }
  }

  if @offer() != move { return false }
  @nursery.move_colony(move.from, move.to)
  @move_made = move

  // The diver whose slot was emptied may have a tile in reach, even one that was lost.
  number = @nursery.slots[move.from].diver
  set_out(edit @nursery, number, edit @divers[number])
  proof a_move_adds_its_gain(before, @nursery, @site.crate, move.from, move.to, move.coral)
  true
}

// How much of the planter's swing is left, from 1 at a toss down to 0.
pub fn Dive.swing_left(self) -> F64 {
  age = @flights.last()?.age else return 0.0
  F64(max(0, swing_ticks - age)) / F64(swing_ticks)
}

// Whether nothing more will happen until another tile is tossed.
pub fn Dive.is_settled(self) -> Bool {
  // The reef can't be grown too soon, while a tile that has been tossed could still be tied.
  claim result
    == every tile in @nursery.tiles { tile is :aboard | :tied(_) or is_lost(@nursery, tile) }

  not @nursery.tiles.any(tile => tile is :sinking | :fetching(_))
}

// Why a tile that's lying on the sand can't be tied, unless a move empties a slot for it.
pub fn Dive.mishap_of(self, tile: Int) -> Mishap? {
  claim (result is not none) == is_lost(@nursery, @nursery.tiles[tile])
  claim if result is some(mishap) and @nursery.tiles[tile] is :resting(spot) {
    (mishap == :frame_full) == @nursery.stations.any(station => station.reaches(spot))
  }

  :resting(spot) = @nursery.tiles[tile] else return none
  var mishap = Mishap.out_of_reach
  for diver, station in @nursery.stations {
    if not station.reaches(spot) { continue }
    if @nursery.nearest_open_slot(diver, spot) is not none { return none }
    mishap = :frame_full
  }

  mishap
}

spec fn is_lost(nursery: Nursery, tile: Whereabouts) -> Bool {
  tile is :resting(spot) and not can_be_tied(nursery, spot)
}

pub fn Dive.tiles_aboard(self) -> Int { @nursery.tiles.count(tile => tile is :aboard) }
pub fn Dive.tiles_tied(self) -> Int { @nursery.tiles.count(tile => tile is :tied(_)) }

pub fn Dive.slots_filled(self) -> Int {
  @tiles_tied() + @nursery.slots.count(slot => slot.stayed is not none)
}

// Whether there's no tile left to toss, or no slot left to fill.
pub fn Dive.is_over(self) -> Bool {
  @is_settled() and (@tiles_aboard() == 0 or @slots_filled() == @nursery.slots.size)
}

// Whether tosses brought it to its end. If every slot had a colony, it was over from the start.
pub fn Dive.is_played_out(self) -> Bool { @is_over() and not @flights.is_empty() }

// The first tile aboard that comes after `tile` in the crate, going round to the start.
pub fn Dive.next_aboard(self, tile: Int) -> Int? {
  require 0 <= tile < @nursery.tiles.size
  claim if result is some(next) {
    @nursery.tiles.get(next) == :aboard
  } else {
    @tiles_aboard() == 0
  }

  count = @nursery.tiles.size
  for step in 1..count + 1 {
    invariant every other, whereabouts in @nursery.tiles {
      if tile < other < tile + step or other + count < tile + step { whereabouts is not :aboard }
    }

    next = (tile + step) % count
    if @nursery.tiles[next] is :aboard { return next }
  }

  none
}

// Whatever has landed stays where it is until it's fetched, and a slot keeps its cutting for good.
spec fn follows(before: Nursery, after: Nursery) -> Bool {
  after.stations == before.stations
    and after.slots == before.slots
    and after.tiles.size == before.tiles.size
    and every tile, was in before.tiles {
      now = after.tiles[tile]
      match was {
        :aboard => now is :aboard | :sinking
        :sinking => now is not :aboard
        :resting(spot) => now == was or now.errand()?.found_at == spot
        :fetching(errand) => now.errand() == errand
        :tied(_) => now == was
      }
    }
}

spec fn has_nothing_to_start(nursery: Nursery, diver: Int) -> Bool {
  nursery.tiles.any(tile => tile.is_with(diver))
    or not nursery.tiles.any(
      tile => tile is :resting(spot) and nursery.stations[diver].reaches(spot)
    )
    or not any slot in 0..nursery.slots.size { nursery.is_open(slot, diver) }
}

// No diver is idle while a tile lies within their reach and their frame has an empty slot.
pub proof fn no_diver_idles(dive: Dive, diver: Int, flight: Flight, slot: Int) {
  require 0 <= diver < dive.divers.size and dive.divers[diver].chore is :waiting
  require dive.flights.any(it => identical(it, flight)) and flight.age >= flight.path.size - 1
  require dive.nursery.tiles[flight.tile].errand() is none
  require dive.nursery.stations[diver].reaches(spot_at(flight.path[flight.path.size - 1].position))
  require 0 <= slot < dive.nursery.slots.size and dive.nursery.slots[slot].diver == diver
  claim dive.nursery.slots[slot].stayed is not none or dive.nursery.tile_in(slot) is not none
}

// A tile that has been called lost stays lost, after any toss or tick.
pub proof fn lost_stays_lost(before: Nursery, after: Nursery, tile: Int, spot: Spot) {
  require follows(before, after)
  require before.tiles.get(tile) == :resting(spot) and not can_be_tied(before, spot)
  claim after.tiles.get(tile) == :resting(spot) and not can_be_tied(after, spot)

  // Any slot that it could be given is held by another tile, which still holds it.
  if after.tiles[tile].errand() is some(errand) {
    prove not before.is_open(errand.slot, errand.diver)
    prove any other, was in before.tiles { other != tile and was.holds_slot(errand.slot) }
  }
}
