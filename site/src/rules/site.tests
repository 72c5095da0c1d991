import ./sites { lagoon }

test "the seabed passes through its points, slopes between them and is level past the ends" {
  expect lagoon.floor_at(each(3.0, 5.0, 7.0)) == 4.7
  expect lagoon.floor_at(9.0).is_near(6.15, 1e-9)
  expect lagoon.floor_at(-50.0) == 3.6
  expect lagoon.floor_at(50.0).is_near(9.4, 1e-9)
}

test "each layer has its own current, and they blend where they meet" {
  expect lagoon.current_at(1.0) == 0.25
  expect lagoon.current_at(3.0).is_near(0.05, 1e-9)
  expect lagoon.current_at(5.0).is_near(-0.15, 1e-9)
}

test "in the middle of each layer at each site, the water moves as its label says" {
  place = sites.all[each(0..sites.all.size)]
  for number, layer in place.currents {
    expect place.current_at(place.middle_of_layer(number)).is_near(layer.speed, 1e-9)
  }
}

test "the darkest canopy overhead sets the light" {
  canopies: List<Canopy> = [
    Canopy { cover: :jetty, from: 4.0, to: 8.0 },
    Canopy { cover: :weed, from: 2.0, to: 6.0 },
  ]
  place = Site { ..lagoon, canopies }
  expect [1.0, 3.0, 5.0, 7.0].map(x => place.light_at(x)) == [:sun, :dappled, :shade, :shade]
  expect [1.99, 2.0, 8.0, 8.01].map(x => place.light_at(x)) == [:sun, :dappled, :shade, :sun]
}

test "a slot's depth and light come from where its frame stands" {
  empty = lagoon.empty_nursery()
  expect empty.slots.map(slot => (slot.diver, slot.spot.x, slot.spot.depth, slot.light)) == [
    (0, 440, 390, :sun),
    (0, 560, 390, :sun),
    (1, 1240, 680, :sun),
    (1, 1360, 680, :sun),
    (1, 1480, 680, :dappled),
  ]
  expect empty.stations.map(station => station.reach) == [170, 230]
}

test "a position is rounded to the nearest centimeter, and comes back the same" {
  expect spot_at(Vector { x: 4.996, y: 4.704 }) == Spot { x: 500, depth: 470 }
  expect spot_at(Vector { x: -0.996, y: 4.706 }) == Spot { x: -100, depth: 471 }
  spot = Spot { x: each(-501, 0, 113, 2007), depth: each(0, 29, 1199) }
  expect spot_at(position_of(spot)) == spot
}
