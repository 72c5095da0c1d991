import ./site { Site }
import ./sites

fn currents_on(place: Site, visit: VisitNumber) -> List<F64> {
  place.at_tide(tide_of(visit)).currents.map(layer => (layer.speed * 100.0).round())
}

test "visit 2 is at flood, visit 3 at ebb and visit 4 as usual, and that repeats" {
  cycles = 3 * each(0, 1, 1000)
  expect currents_on(sites.lagoon, cycles + 2) == [45.0, 5.0]
  expect currents_on(sites.lagoon, cycles + 3) == [5.0, -35.0]
  expect currents_on(sites.all[1], cycles + 3) == [0.0, -50.0, -5.0]
  expect currents_on(sites.all[1], cycles + 4) == [20.0, -30.0, 15.0]
}

test "visit 1 finds each site just as it is, and a tide changes nothing but the currents" {
  place = sites.all[each(0..sites.all.size)]
  expect place.at_tide(tide_of(1)) == place
  expect Site { ..place.at_tide(each(Tide.all)), currents: place.currents } == place
}

// The page draws no arrow for a speed of exactly zero.
test "a tide that cancels a layer's current leaves it quite still" {
  speeds = sites.all[each(0..sites.all.size)].at_tide(each(Tide.all)).currents
  expect speeds.all(layer => layer.speed == 0.0 or layer.speed.abs() > 0.01)
}
