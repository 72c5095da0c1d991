// The sites that can be played, from the easiest to the hardest.
import ./coral { Coral }
import ./site { Canopy, Current, Frame, Site }
import ./tile { Shape, Tile }
import ./vector { Vector }

pub const all: List<Site> = [lagoon]

pub const lagoon = Site {
  name: "Sandy Lagoon",
  briefing: "The water is so clear that you can foresee a tile's whole path.",
  seabed: outline([(-1.0, 3.6), (3.0, 4.7), (7.0, 4.7), (11.0, 7.6), (16.2, 7.6), (21.0, 9.4)]),
  currents: [Current { top: 0.0, speed: 0.25 }, Current { top: 3.0, speed: -0.15 }],
  canopies: [Canopy { cover: :weed, from: 14.2, to: 17.6 }],
  frames: [Frame { x: 5.0, slots: 2 }, Frame { x: 13.6, slots: 3 }],
  lane_from: 2.0,
  lane_to: 18.0,
  sight: 10.0,
  crate: pack([
    (:tabletop, :disc), (:staghorn, :slab), (:fan, :disc), (:staghorn, :slat),
    (:tabletop, :wing), (:fan, :slab), (:tabletop, :slat),
  ]),
}

fn outline(points: [(F64, F64)]) -> List<Vector> { points.map(((x, y)) => Vector { x, y }) }

fn pack(tiles: [(Coral, Shape)]) -> List<Tile> {
  tiles.map(((coral, shape)) => Tile { coral, shape })
}
