// Puts the whole picture together, from the back to the front.
import /site/src/rules/dive { Dive }
import ./brush { Pen }
import ./camera
import ./canopies
import ./seabed
import ./sky
import ./water

pub fn draw(pen: Pen, dive: Dive, seconds: F64) {
  bounds = camera.frame_site(pen)
  sky.draw(pen, bounds, seconds)
  water.draw(pen, bounds, seconds)
  seabed.draw_distance(pen, bounds, dive.site)
  water.draw_specks(pen, bounds, dive.site, seconds)
  water.draw_layers(pen, bounds, dive.site, seconds)
  seabed.draw(pen, bounds, dive.site, seconds)
  canopies.draw_shadows(pen, bounds, dive.site, seconds)
  water.draw_surface(pen, bounds, seconds)
  canopies.draw(pen, dive.site, seconds)
}
