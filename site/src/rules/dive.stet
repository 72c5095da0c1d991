// One visit to a site, which moves forward a tick at a time.
import ./diver { Diver, Job }
import ./flight { Aim, Pose, path_of }
import ./nursery { Nursery, only_moved }
import ./site { Site, position_of, spot_at }

// How long the planter takes to follow through, and to pick up the next tile.
const swing_ticks = 30

// `age` is the ticks since the toss, and goes on counting after the tile has landed.
pub data Flight { tile: Int, aim: Aim, path: List<Pose>, splash_age: Int, age: Int = 0 }

pub fn Flight.landing_age(self) -> Int { @path.size - 1 }
pub fn Flight.pose(self) -> Pose { @path[min(@age, @landing_age())] }

pub type Event = splashed | landed(tile: Int) | tied(tile: Int, slot: Int)

pub type Mishap = out_of_reach | frame_full

pub type Dive {
  pub readonly site: Site,
  pub readonly nursery: Nursery,
  pub readonly divers: List<Diver>,
  pub readonly flights: List<Flight> = [],
}
  claim @nursery.tiles.size == @site.crate.size

pub fn Dive.new(take site: Site) -> Dive {
  nursery = site.empty_nursery()
  divers = nursery.stations.map(station => Diver(position_of(station.foot)))
  Dive { site, nursery, divers }
}

// Returns false if the tile has already left the boat.
pub fn Dive.toss(edit self, tile: Int, aim: Aim) -> Bool {
  require 0 <= tile < @nursery.tiles.size
  claim result == (old @nursery.tiles[tile] is :aboard)
  claim identical(@site, old @site) and only_moved(old @nursery, @nursery, tile)

  // The tile sets off along the path of its own shape, and no other flight is disturbed.
  claim if result {
    @nursery.tiles[tile] is :sinking
      and @flights.last() is some(flight)
      and identical(@flights, old @flights + [flight])
      and flight.tile == tile
      and flight.age == 0
      and identical(flight.path, path_of(@site, @site.crate[tile].shape, aim))
  } else {
    identical(self, old self)
  }

  if not @nursery.toss(tile) { return false }
  path = path_of(@site, @site.crate[tile].shape, aim)
  splash_age = path.count(pose => pose.position.y < 0.0)
  @flights.push(Flight { tile, aim, path, splash_age })
  true
}

pub fn Dive.tick(edit self) -> List<Event> {
  var events = List<Event>()
  for edit flight in @flights {
    flight.age += 1
    if flight.age == flight.splash_age { events.push(:splashed) }
    if flight.age == flight.landing_age() {
      @nursery.land(flight.tile, spot_at(flight.pose().position))
      events.push(:landed(flight.tile))
    }
  }

  for number, edit diver in @divers {
    if diver.work(@nursery) is some(job) {
      @nursery.tie(job.tile)
      events.push(:tied(job.tile, job.errand.slot))
    }

    if @nursery.send(number, spot_at(diver.hands)) is some(tile)
        and @nursery.tiles[tile] is :fetching(errand) {
      diver.chore = :collecting(Job { tile, errand })
    }
  }

  events
}

// How much of the planter's swing is left, from 1 at a toss down to 0.
pub fn Dive.swing_left(self) -> F64 {
  age = @flights.last()?.age else return 0.0
  F64(max(0, swing_ticks - age)) / F64(swing_ticks)
}

// Whether nothing more will happen until another tile is tossed.
pub fn Dive.is_settled(self) -> Bool {
  not @nursery.tiles.any(tile => tile is :sinking | :fetching(_))
}

// Why a tile that's lying on the sand will never be tied, if that's already certain.
pub fn Dive.mishap_of(self, tile: Int) -> Mishap? {
  :resting(spot) = @nursery.tiles[tile] else return none
  var mishap = Mishap.out_of_reach
  for diver, station in @nursery.stations {
    if not station.reaches(spot) { continue }
    if @nursery.nearest_open_slot(diver, spot) is not none { return none }
    mishap = :frame_full
  }

  mishap
}

pub fn Dive.tiles_aboard(self) -> Int { @nursery.tiles.count(tile => tile is :aboard) }
pub fn Dive.tiles_tied(self) -> Int { @nursery.tiles.count(tile => tile is :tied(_)) }

// Whether there's no tile left to toss, or no slot left to fill.
pub fn Dive.is_over(self) -> Bool {
  @is_settled() and (@tiles_aboard() == 0 or @tiles_tied() == @nursery.slots.size)
}

// The first tile aboard that comes after `tile` in the crate, going round to the start.
pub fn Dive.next_aboard(self, tile: Int) -> Int? {
  count = @nursery.tiles.size
  for step in 1..=count {
    next = (tile + step) % count
    if @nursery.tiles[next] is :aboard { return next }
  }

  none
}
