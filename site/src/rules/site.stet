// A place to plant: its seabed, currents and shade, and the frames that the divers have set out.
import ./coral { Light }
import ./nursery { Nursery, Slot, Spot, Station }
import ./tide { Tide }
import ./tile { Tile }
import ./vector { Vector, ease, mix }

// These are in meters.
pub const width = 20.0
pub const frame_height = 0.8
pub const slot_spacing = 1.2
const reach_past_last_slot = 1.1
const current_blend = 0.4

// A layer of water, from the depth `top` down to the next layer. It moves right at `speed` meters
// a second, or left if that's negative.
pub data Current { top: F64, speed: F64 }

pub table Cover | light: Light {
  weed          | :dappled
  jetty         | :shade
}

// Something on the surface, which shades all that's straight below it.
pub data Canopy { cover: Cover, from: F64, to: F64 }

pub data Frame { x: F64, slots: Int }

// The weather only colors the picture.
pub type Weather = bright | golden | hazy | crisp | rosy

pub data Site {
  name: Text,
  briefing: Text,
  weather: Weather,
  // The seabed is level at each of these points, which run from left to right, and past the ends.
  seabed: List<Vector>,
  currents: List<Current>,
  canopies: List<Canopy>,
  frames: List<Frame>,
  // The boat starts at its mooring, and stays within its lane.
  mooring: F64,
  lane_from: F64,
  lane_to: F64,
  // How far down the water is clear enough to foresee a tile's path.
  sight: F64,
  crate: List<Tile>,
}

// The site as it is on this tide.
pub fn Site.at_tide(self, tide: Tide) -> Site {
  push = F64(tide.push) / 100.0
  Site { ..self, currents: @currents.map(layer => Current { ..layer, speed: layer.speed + push }) }
}

pub fn Site.floor_at(self, x: F64) -> F64 {
  var depth = @seabed[0].y
  for i in 1..@seabed.size {
    if x <= @seabed[i - 1].x { break }
    depth = mix(depth, @seabed[i].y, ease(x, @seabed[i - 1].x, @seabed[i].x))
  }

  depth
}

// Whether sight ends before the seabed does, anywhere.
pub fn Site.is_murky(self) -> Bool { @seabed.any(point => point.y > @sight) }

pub fn Site.current_at(self, depth: F64) -> F64 {
  var speed = @currents[0].speed
  for layer in @currents[1..] {
    part = ease(depth, layer.top - current_blend, layer.top + current_blend)
    speed = mix(speed, layer.speed, part)
  }

  speed
}

// The last layer counts as 2.5 m thick.
pub fn Site.middle_of_layer(self, number: Int) -> F64 {
  top = @currents[number].top
  (top + (@currents.get(number + 1)?.top else (top + 2.5))) / 2.0
}

pub fn Site.light_at(self, x: F64) -> Light {
  spec overhead = @canopies.filter(canopy => canopy.from <= x <= canopy.to)
  claim (result == :sun) == overhead.is_empty()
  claim (result == :shade) == overhead.any(canopy => canopy.cover == :jetty)

  above = @canopies.filter(canopy => canopy.from <= x <= canopy.to)
  above.map(canopy => canopy.cover.light).max_by(light => light.darkness) else Light.sun
}

pub fn spot_at(position: Vector) -> Spot {
  Spot { x: centimeters(position.x), depth: centimeters(position.y) }
}

pub fn position_of(spot: Spot) -> Vector {
  Vector { x: F64(spot.x) / 100.0, y: F64(spot.depth) / 100.0 }
}

fn centimeters(meters: F64) -> Int {
  (meters * 100.0).round().to_int() else panic("a position isn't a number")
}

// The distance from the middle of the frame to its last slot.
pub fn Frame.half_span(self) -> F64 { F64(@slots - 1) * slot_spacing / 2.0 }

pub fn Site.slot_count(self) -> Int { @frames.sum(frame => frame.slots) }

// The nursery before the first toss. Each frame has a diver, and its slots run from left to right.
pub fn Site.empty_nursery(self) -> Nursery {
  claim result.stations.size == @frames.size
  claim result.tiles.size == @crate.size and result.tiles.all(tile => tile is :aboard)
  claim result.slots.all(slot => slot.stayed is none)

  var stations = List<Station>(), slots = List<Slot>()
  for diver, frame in @frames {
    floor = @floor_at(frame.x)
    reach = centimeters(frame.half_span() + reach_past_last_slot)
    stations.push(Station { foot: spot_at(Vector { x: frame.x, y: floor }), reach })
    for i in 0..frame.slots {
      x = frame.x - frame.half_span() + F64(i) * slot_spacing
      spot = spot_at(Vector { x, y: floor - frame_height })
      slots.push(Slot { diver, spot, light: @light_at(x) })
    }
  }

  Nursery(stations, slots, @crate.size)
}
