fn at(x: Centimeters) -> Spot { Spot { x, depth: 500 } }

// Diver 0 has slots at 450 and 550, and diver 1 has one at 800. Both can reach from 600 to 700.
fn with_tiles_at(places: [Centimeters]) -> Nursery {
  var nursery = Nursery(
    [Station { foot: at(500), reach: 200 }, Station { foot: at(800), reach: 200 }],
    [
      Slot { diver: 0, spot: at(450), light: :sun },
      Slot { diver: 0, spot: at(550), light: :sun },
      Slot { diver: 1, spot: at(800), light: :shade },
    ],
    places.size,
  )
  for tile, x in places {
    _ = nursery.toss(tile)
    nursery.land(tile, at(x))
  }

  nursery
}

test "a diver takes the tile nearest to where she is, and not to her frame" {
  var nursery = with_tiles_at([510, 340, 690])
  expect nursery.send(0, at(400)) == 1
}

test "a nearer tile that's out of reach is passed over" {
  var nursery = with_tiles_at([299, 700])
  expect nursery.send(0, at(300)) == 1
}

test "reach is a circle, and includes its edge" {
  station = Station { foot: at(500), reach: 200 }
  expect station.reaches(Spot { x: 620, depth: 660 })
  expect not station.reaches(Spot { x: 621, depth: 660 })
}

test "a tile goes to the nearest empty slot, and a full frame takes no more" {
  var nursery = with_tiles_at([560, 570, 580])
  for tile in 0..2 {
    expect nursery.send(0, at(500)) == tile
    nursery.tie(tile)
  }

  expect nursery.tile_in(1) == 0 and nursery.tile_in(0) == 1
  expect nursery.send(0, at(500)) is none
  expect nursery.tiles[2] == :resting(at(580))
}

test "between two slots that are equally near, the one on the left is chosen" {
  (x, slot) = each((499, 0), (500, 0), (501, 1))
  var nursery = with_tiles_at([x])
  expect nursery.send(0, at(each(400, 600))) == 0
  nursery.tie(0)
  expect nursery.tile_in(slot) == 0
}

test "between two tiles that are equally near, the earlier one in the crate is taken" {
  var nursery = with_tiles_at(each([690, 450, 550], [690, 550, 450], [690, 450, 450]))
  expect nursery.send(0, at(500)) == 1
}

test "a diver finishes one tile before going for the next" {
  var nursery = with_tiles_at([500, 510])
  expect nursery.send(0, at(500)) == 0
  expect nursery.send(0, at(500)) is none and nursery.tile_in(0) is none
}

test "two divers who can both reach a tile don't both take it" {
  var nursery = with_tiles_at([650])
  expect nursery.send(1, at(800)) == 0
  expect nursery.send(0, at(500)) is none
}

test "a tile can't be tossed twice" {
  var nursery = with_tiles_at([650])
  expect not nursery.toss(0)
}
