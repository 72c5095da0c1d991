// The cuttings that are tied to the frames.
import browser
import /site/src/rules/dive { Dive }
import /site/src/rules/flight { Pose }
import /site/src/rules/site { position_of }
import ./brush { Pen, line }
import ./tiles

pub fn draw(pen: Pen, dive: Dive) {
  for number, slot in dive.nursery.slots {
    tile = dive.nursery.tile_in(number) else continue
    position = position_of(slot.spot)
    tiles.draw(pen, dive.site.crate[tile], Pose { position, tilt: 0.0 })
    for x in [position.x - 0.18, position.x + 0.18] {
      line(pen, [(x, position.y - 0.05), (x, position.y + 0.17)], 0.04, "#ffd23f")
    }
  }
}
