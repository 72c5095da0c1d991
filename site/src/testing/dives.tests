// Playing a dive by its rules, with no page. As in the rules, tiles are counted from 0.
import /site/src/rules/dive { Dive, Event }
import /site/src/rules/flight { Aim, Pose }
import /site/src/rules/site { Site }

pub type SiteNumber = Int where 0 <= it < 5
pub type Percent = Int where 0 <= it <= 100

// The two slabs in the lagoon's crate, which fall almost straight down.
pub const slab = 1
pub const other_slab = 5

pub fn boat_along(place: Site, along_lane: Percent) -> F64 {
  place.lane_from + (place.lane_to - place.lane_from) * F64(along_lane) / 100.0
}

pub fn drop_at(boat_x: F64) -> Aim { Aim { boat_x, angle: 0, spin: 0 } }
pub fn end_of(path: [Pose]) -> Pose { path[path.size - 1] }

// Lets time pass until every tile that has been tossed is tied or lost.
pub fn settle(edit dive: Dive) -> ignorable List<Event> {
  var events = List<Event>()
  for _ in 0..60 * 60 {
    if dive.is_settled() { return events }
    events.append(dive.tick())
  }

  panic("the dive hasn't settled after a minute")
}

pub fn take_offer(edit dive: Dive) {
  expect dive.make_move(dive.offer() else panic("there's no offer"))
}
