// Puts the whole picture together, from the back to the front.
import math { pi }
import /site/src/rules/dive { Dive, swing_ticks }
import /site/src/rules/flight { Aim }
import /site/src/rules/tile { Tile }
import ./boat
import ./flights
import ./frames
import ./divers
import ./colonies
import ./brush { Pen }
import ./camera
import ./canopies
import ./seabed
import ./sky
import ./water

pub fn draw(pen: Pen, dive: Dive, aim: Aim, tile: Tile?, seconds: F64) {
  bounds = camera.frame_site(pen)
  sky.draw(pen, bounds, seconds)
  water.draw(pen, bounds, seconds)
  seabed.draw_distance(pen, bounds, dive.site)
  water.draw_specks(pen, bounds, dive.site, seconds)
  water.draw_layers(pen, bounds, dive.site, seconds)
  frames.draw_reach(pen, dive.nursery)
  seabed.draw(pen, bounds, dive.site, seconds)
  frames.draw(pen, dive.site)
  canopies.draw_shadows(pen, bounds, dive.site, seconds)
  boat.draw(pen, aim, tile, swing_of(dive), seconds)
  water.draw_surface(pen, bounds, seconds)
  canopies.draw(pen, dive.site, seconds)
  colonies.draw(pen, dive)
  divers.draw(pen, dive, seconds)
  flights.draw(pen, dive)
}

fn swing_of(dive: Dive) -> F64 {
  age = dive.flights.last()?.age else return 0.0
  if age < swing_ticks { (pi * F64(age + 1) / F64(swing_ticks + 1)).sin() } else { 0.0 }
}
