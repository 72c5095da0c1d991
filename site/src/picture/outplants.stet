// The colonies that have been planted out. They stand in the foreground, each on a white plinth,
// where they hide nothing and can't be taken for the young corals along the seabed's edge.
import /site/src/rules/colony { Colony }
import /site/src/rules/growing { best_visit_growth }
import /site/src/rules/site { Site }
import /site/src/rules/vector { Vector }
import ./brush { Pen, oval, scatter }
import ./colonies { drawn_size }
import ./corals { Look }

const most_shown = 30

// They're drawn to a smaller scale than those on the frames, so that all of them fit.
const scale = 0.42

// Where the colonies stand, from the nearest to the seabed's edge to the farthest.
fn feet_at(place: Site) -> List<Vector> {
  var feet = List<Vector>()
  for row in 0..6 {
    for column in 0..16 {
      x = 2.5 + 1.08 * F64(column) + 0.54 * F64(row % 2)
      foot = Vector { x, y: 10.15 - 0.95 * F64(row) - 0.1 * scatter(column, row) }
      if has_room(place, foot) { feet.push(foot) }
    }
  }

  feet.sort_by(foot => foot.y - place.floor_at(foot.x))
  feet.truncate(most_shown)
  feet
}

// A colony keeps clear of the young corals, and of the labels of the slots and the currents.
fn has_room(place: Site, foot: Vector) -> Bool {
  crown = foot.y - 0.85
  [-0.5, 0.5].all(side => crown > place.floor_at(foot.x + side) + 0.3)
    and place.frames.all(frame => {
      (foot.x - frame.x).abs() > frame.half_span() + 0.9 or crown > place.floor_at(frame.x) + 1.2
    })
    and (foot.x < 17.6 or crown > place.middle_of_layer(place.currents.size - 1) + 0.4)
}

// Each colony keeps its place from visit to visit, until the thirtieth after it takes that over.
pub fn draw(pen: Pen, place: Site, sand: [Colony], seconds: F64) {
  if sand.is_empty() { return }
  feet = feet_at(place)
  shown = List.filled_by(min(sand.size, most_shown), back => sand.size - 1 - back)
  for number in shown.sorted_by(number => feet[number % most_shown].y) {
    (colony, foot) = (sand[number], feet[number % most_shown])
    oval(pen, foot.x, foot.y + 0.1, 0.42, 0.14, "#9fb4b8")
    oval(pen, foot.x, foot.y, 0.42, 0.12, "#fffaf0")
    size = scale * drawn_size(F64(colony.size) / F64(best_visit_growth))
    look = Look { seed: number, maturity: 1.0, sway: (seconds * 0.9 + F64(number)).sin() }
    corals.draw(pen, colony.tile.coral, foot, size, look)
  }
}
