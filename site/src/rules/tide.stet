// The tide, which changes from one visit to the next.

pub type VisitNumber = Int where 1 <= it

// `push` is the centimeters a second that the tide adds to every layer, toward the right.
pub table Tide | label: Str       | push: Int {
  usual        | "usual currents" | 0
  flood        | "flood tide"     | 20
  ebb          | "ebb tide"       | -20
}

pub fn tide_of(visit: VisitNumber) -> Tide {
  claim result.push == if visit % 3 == 2 { 20 } else if visit % 3 == 0 { -20 } else { 0 }

  Tide.all[(visit - 1) % Tide.all.size]
}
