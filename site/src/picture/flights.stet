// Tiles that have been tossed and not yet picked up, with their splashes and trails.
import browser
import math { pi, tau }
import /site/src/rules/dive { Dive, Flight }
import /site/src/rules/flight { Pose, tick_seconds }
import /site/src/rules/site { Site }
import /site/src/rules/vector { Vector, ease, mix }
import ./brush { Pen, dot, scatter, stroke }
import ./tiles

pub fn draw(pen: Pen, dive: Dive) {
  for number, flight in dive.flights {
    draw_trail(pen, flight, is_latest: number == dive.flights.size - 1)
    draw_splash(pen, flight)
    is_held = dive.divers.any(diver => diver.held_tile() == flight.tile)
    if not is_held and dive.nursery.tiles[flight.tile] is not :tied(_) {
      tile = dive.site.crate[flight.tile]
      tiles.draw(pen, tile, settled_pose(dive.site, flight), side: flight.aim.side())
    }

    draw_sand_cloud(pen, flight)
  }
}

fn seconds_since(flight: Flight, age: Int) -> F64 { F64(flight.age - age) * tick_seconds }

// Once a tile has landed, it rolls right way up and lies along the slope.
fn settled_pose(place: Site, flight: Flight) -> Pose {
  Pose { position, tilt } = flight.pose()
  slope = (place.floor_at(position.x + 0.2) - place.floor_at(position.x - 0.2)).atan2(0.4)
  upright = slope + tau * ((tilt - slope) / tau).round()
  part = ease(seconds_since(flight, flight.landing_age()), 0.0, 0.4)
  Pose { position, tilt: mix(tilt, upright, part) }
}

// The latest trail stays, so that the player can correct the next toss by it.
fn draw_trail(pen: Pen, flight: Flight, is_latest: Bool = false) {
  faded = ease(seconds_since(flight, flight.landing_age()), 0.0, 3.0)
  strength = mix(0.5, if is_latest { 0.22 } else { 0.0 }, faded)
  if strength == 0.0 or flight.age <= flight.splash_age { return }
  pen.begin_path()
  for age in flight.splash_age..=min(flight.age, flight.landing_age()) by 2 {
    pen.line_to(flight.path[age].position.x, flight.path[age].position.y)
  }

  stroke(pen, 0.035, "rgb(255 255 255 / {strength})")
}

fn draw_splash(pen: Pen, flight: Flight) {
  seconds = seconds_since(flight, flight.splash_age)
  if not (0.0 <= seconds < 0.8) { return }
  x = flight.path[flight.splash_age].position.x
  color = "rgb(255 255 255 / {1.0 - seconds / 0.8})"
  for drop in 0..14 {
    across = 2.4 * (scatter(drop, 41) - 0.5) * seconds
    rise = (1.6 + 2.2 * scatter(drop, 42)) * seconds - 4.9 * seconds * seconds
    dot(pen, x + across, -rise, 0.03 + 0.04 * scatter(drop, 43), color)
    dot(pen, x + across * 0.4, scatter(drop, 44) * (pi * seconds).sin(), 0.035, color)
  }
}

fn draw_sand_cloud(pen: Pen, flight: Flight) {
  part = seconds_since(flight, flight.landing_age()) / 1.4
  if not (0.0 <= part < 1.0) { return }
  Vector { x, y } = flight.pose().position
  color = "rgb(240 228 190 / {0.35 * (1.0 - part)})"
  for puff in -3..=3 {
    rise = 0.3 * scatter(puff, 45) * part
    dot(pen, x + 0.2 * F64(puff) * part.sqrt(), y - rise, 0.08 + 0.16 * part, color)
  }
}
