// The sites that can be played, from the easiest to the hardest.
import ./coral { Coral }
import ./site { Canopy, Current, Frame, Site }
import ./tile { Shape, Tile }
import ./vector { Vector }

pub const all: List<Site> = [lagoon, jetty, drift, drop_off, channel]

pub const lagoon = Site {
  name: "Sandy Lagoon",
  briefing: "Drag the boat until the dots end under a gold slot, and then toss.",
  weather: :bright,
  seabed: outline([(-1.0, 3.6), (3.0, 4.7), (7.0, 4.7), (11.0, 7.6), (16.2, 7.6), (21.0, 9.4)]),
  currents: layers([(0.0, 0.25), (3.0, -0.15)]),
  canopies: [Canopy { cover: :weed, from: 14.2, to: 17.6 }],
  frames: [Frame { x: 5.0, slots: 2 }, Frame { x: 13.6, slots: 3 }],
  mooring: 9.0,
  lane_from: 2.0,
  lane_to: 18.0,
  sight: 10.0,
  crate: pack([
    (:tabletop, :disc), (:staghorn, :slab), (:fan, :disc), (:staghorn, :slat),
    (:tabletop, :wing), (:fan, :slab), (:tabletop, :slat),
  ]),
}

const jetty = Site {
  name: "Old Jetty",
  briefing: "The boat can’t pass under the jetty, but a wing or a spinning slat can.",
  weather: :golden,
  seabed: outline([
    (-1.0, 3.4), (2.0, 4.6), (5.4, 4.6), (8.1, 8.4), (11.2, 8.4), (13.8, 6.6), (18.4, 6.6),
    (22.0, 4.5),
  ]),
  currents: layers([(0.0, 0.2), (2.5, -0.3), (5.5, 0.15)]),
  canopies: [
    Canopy { cover: :weed, from: 2.2, to: 5.4 },
    Canopy { cover: :jetty, from: 15.4, to: 31.0 },
  ],
  frames: [Frame { x: 3.8, slots: 2 }, Frame { x: 9.7, slots: 2 }, Frame { x: 16.0, slots: 3 }],
  mooring: 8.0,
  lane_from: 2.0,
  lane_to: 11.5,
  sight: 6.0,
  crate: pack([
    (:cup, :wing), (:scroll, :slab), (:brain, :disc), (:tabletop, :slat), (:cup, :slat),
    (:scroll, :disc), (:brain, :slab), (:cup, :wing), (:scroll, :slat),
  ]),
}

const drift = Site {
  name: "Sargassum Drift",
  briefing: "Rafts of weed shade one slot and not the next. Below the dots, trust the arrows.",
  weather: :hazy,
  seabed: outline([
    (-2.0, 7.2), (1.6, 8.4), (6.0, 8.4), (8.8, 4.4), (11.6, 4.4), (14.0, 6.2), (18.4, 6.2),
    (22.0, 8.8),
  ]),
  currents: layers([(0.0, -0.35), (2.2, 0.4), (5.0, -0.25)]),
  canopies: [
    Canopy { cover: :weed, from: 3.2, to: 6.0 },
    Canopy { cover: :weed, from: 10.2, to: 12.0 },
    Canopy { cover: :weed, from: 15.6, to: 16.8 },
  ],
  frames: [Frame { x: 3.8, slots: 3 }, Frame { x: 10.2, slots: 2 }, Frame { x: 16.2, slots: 3 }],
  mooring: 8.0,
  lane_from: 2.0,
  lane_to: 18.0,
  sight: 4.8,
  crate: pack([
    (:staghorn, :disc), (:brain, :slat), (:fan, :disc), (:tabletop, :disc), (:scroll, :slab),
    (:fan, :slat), (:brain, :slab), (:tabletop, :wing), (:fan, :wing), (:tabletop, :slat),
  ]),
}

const drop_off = Site {
  name: "The Drop-off",
  briefing: "The boat has to stay over the shallows, so the deep frame is a long glide away.",
  weather: :crisp,
  seabed: outline([
    (-2.0, 2.8), (1.8, 3.8), (5.2, 3.8), (8.0, 6.6), (11.2, 6.6), (13.6, 9.0), (18.0, 9.0),
    (22.0, 12.0),
  ]),
  currents: layers([(0.0, 0.3), (3.0, -0.2), (6.0, 0.35)]),
  canopies: [
    Canopy { cover: :weed, from: 9.6, to: 11.6 },
    Canopy { cover: :weed, from: 16.4, to: 19.2 },
  ],
  frames: [Frame { x: 3.6, slots: 2 }, Frame { x: 9.6, slots: 2 }, Frame { x: 15.8, slots: 3 }],
  mooring: 4.0,
  lane_from: 2.0,
  lane_to: 8.0,
  sight: 4.2,
  crate: pack([
    (:scroll, :wing), (:staghorn, :disc), (:brain, :disc), (:fan, :wing), (:tabletop, :slab),
    (:scroll, :slat), (:staghorn, :slat), (:scroll, :wing), (:brain, :slat),
  ]),
}

const channel = Site {
  name: "Harbor Channel",
  briefing: "You’re at anchor in murky crosscurrents. It’s all angle and spin from here.",
  weather: :rosy,
  seabed: outline([
    (-2.0, 4.6), (1.7, 6.4), (5.9, 6.4), (8.5, 9.0), (11.3, 9.0), (14.0, 4.6), (18.2, 4.6),
    (22.0, 3.2),
  ]),
  currents: layers([(0.0, 0.4), (2.4, -0.45), (5.2, 0.3)]),
  canopies: [
    Canopy { cover: :jetty, from: -11.0, to: 4.5 },
    Canopy { cover: :weed, from: 10.0, to: 12.4 },
    Canopy { cover: :jetty, from: 15.5, to: 31.0 },
  ],
  frames: [Frame { x: 3.9, slots: 3 }, Frame { x: 10.0, slots: 2 }, Frame { x: 16.1, slots: 3 }],
  mooring: 10.0,
  lane_from: 9.0,
  lane_to: 11.0,
  sight: 3.4,
  crate: pack([
    (:staghorn, :slab), (:cup, :wing), (:fan, :disc), (:cup, :slat), (:tabletop, :disc),
    (:cup, :wing), (:scroll, :slab), (:cup, :slat), (:cup, :wing), (:fan, :slat),
  ]),
}

fn layers(rows: [(F64, F64)]) -> List<Current> {
  rows.map(((top, speed)) => Current { top, speed })
}

fn outline(points: [(F64, F64)]) -> List<Vector> { points.map(((x, y)) => Vector { x, y }) }

fn pack(tiles: [(Coral, Shape)]) -> List<Tile> {
  tiles.map(((coral, shape)) => Tile { coral, shape })
}
