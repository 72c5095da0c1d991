// Puts the whole picture together, from the back to the front.
import /site/src/rules/colony { Colony }
import /site/src/rules/dive { Dive }
import /site/src/rules/flight { Aim, Pose }
import /site/src/rules/growing { Plot, plots_of }
import /site/src/rules/site { Site, position_of }
import /site/src/rules/tile { Tile }
import /site/src/rules/visit { Reef }
import ./boat
import ./brush { Pen }
import ./camera { Bounds }
import ./canopies
import ./colonies
import ./divers
import ./flights
import ./frames
import ./guides
import ./offspring
import ./outplants
import ./seabed
import ./sky
import ./tour
import ./water
import ./wildlife

pub fn draw_dive(
  pen: Pen,
  dive: Dive,
  sand: [Colony],
  aim: Aim,
  tile: Tile?,
  foreseen: [Pose],
  seconds: F64,
) {
  bounds = camera.frame_site(pen)
  draw_backdrop(pen, bounds, dive.site, seconds)
  water.draw_layers(pen, bounds, dive.site, seconds)
  if tile is some(held) { guides.draw_preferred_depths(pen, bounds, held.coral) }
  frames.draw_reach(pen, dive.nursery)
  draw_ground(pen, bounds, dive.site, sand, seconds)

  guides.draw_lane(pen, dive.site, seconds)
  if tile is not none { guides.draw_knob_stem(pen, aim) }
  boat.draw(pen, aim, tile, dive.swing_left(), seconds)
  draw_surface(pen, bounds, dive.site, seconds)
  if dive.offer() is some(move) {
    slots = dive.nursery.slots
    guides.draw_move(pen, position_of(slots[move.from].spot), position_of(slots[move.to].spot))
  }

  colonies.draw(pen, plots_of(dive.nursery, dive.site.crate), 0.0, seconds)
  divers.draw(pen, dive, seconds)
  guides.draw_foreseen(pen, dive.site, foreseen)
  flights.draw(pen, dive)
}

pub fn draw_reef(pen: Pen, dive: Dive, sand: [Colony], years: F64, seconds: F64, is_touring: Bool) {
  plots = plots_of(dive.nursery, dive.site.crate)
  bounds = camera.frame_site(pen)
  if is_touring { tour.move_camera(pen, bounds, dive.site, plots, years) }
  draw_backdrop(pen, bounds, dive.site, seconds)
  offspring.draw(pen, dive.site, plots, :back, years, seconds)
  draw_ground(pen, bounds, dive.site, sand, seconds)
  draw_surface(pen, bounds, dive.site, seconds)
  colonies.draw(pen, plots, years, seconds)
  offspring.draw(pen, dive.site, plots, :front, years, seconds)
  wildlife.draw(pen, bounds, plots, years, seconds)
  if is_touring { tour.dim_for_winter(pen, bounds, years) }
}

// The site with nobody there, and its reef if it has one.
pub fn draw_site(pen: Pen, place: Site, reef: Reef?) {
  bounds = camera.frame_site(pen)
  draw_backdrop(pen, bounds, place, 0.0)
  draw_ground(pen, bounds, place, reef?.sand else [], 0.0)
  draw_surface(pen, bounds, place, 0.0)
  kept = reef else return
  slots = place.empty_nursery().slots
  plots = List.filled_by(slots.size, i => Plot { slot: slots[i], colony: kept.frames[i] })
  colonies.draw(pen, plots, 0.0, 0.0)
}

fn draw_backdrop(pen: Pen, bounds: Bounds, place: Site, seconds: F64) {
  sky.draw(pen, bounds, place.weather, seconds)
  water.draw(pen, bounds, place.weather, seconds)
  seabed.draw_distance(pen, bounds, place)
  if place.is_murky() { water.draw_murk(pen, bounds, place, seconds) }
  water.draw_specks(pen, bounds, place, seconds)
}

fn draw_ground(pen: Pen, bounds: Bounds, place: Site, sand: [Colony], seconds: F64) {
  seabed.draw(pen, bounds, place, seconds)
  frames.draw(pen, place)
  canopies.draw_shadows(pen, bounds, place, seconds)
  outplants.draw(pen, place, sand, seconds)
}

fn draw_surface(pen: Pen, bounds: Bounds, place: Site, seconds: F64) {
  water.draw_surface(pen, bounds, seconds)
  canopies.draw(pen, place, seconds)
}
