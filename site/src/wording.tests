import ./rules/colony { Colony }
import ./rules/coral { Depth, Light }
import ./rules/nursery { Spot }
import ./rules/sites { lagoon }

fn fit(depth: Depth, light: Light) -> Text {
  fit_text(:brain, Slot { diver: 0, spot: Spot { x: 0, depth }, light })
}

test "a slot's faults are named from the coral's point of view" {
  expect fit(each(300, 600), :dappled) == "just right"
  expect fit(299, :sun) == "too shallow and too bright"
  expect fit(601, :shade) == "too deep and too dark"
}

fn opening(planted_out: Size, stayed: Size, on_sand: Size) -> Text {
  colony = Colony { tile: lagoon.crate[0], size: 40 }
  opening_text(Visit {
    number: 2,
    stayed: List<Colony?>.filled_by(8, slot => if slot < stayed { colony } else { none }),
    sand: List.filled(on_sand, Colony { ..colony, size: 50 }),
    planted_out,
  })
}

test "a return's opening message counts what was planted out and what stayed" {
  expect opening(0, 0, 0) == "No colonies were planted out and none stayed."
  expect opening(0, 8, 1)
    == "No colonies were planted out and eight stayed. The sand has one in all."
  expect opening(1, 7, 1) == "One colony was planted out and seven stayed."
  expect opening(8, 0, 31)
    == "Eight colonies were planted out and none stayed. The sand has 31 in all."
}

test "a reef isn't called the kept one until it has been saved" {
  colony = Colony { tile: lagoon.crate[0], size: 40 }
  (best, lesser) =
    (Reef { visit: 2, frames: [colony], sand: [] }, Reef { visit: 1, frames: [], sand: [] })
  expect keeping_text(best, best, :under_way) == ""
  expect keeping_text(lesser, best, :failed)
    == "It isn’t kept, and the one from visit 2, at 40 cm, couldn’t be saved."
}
