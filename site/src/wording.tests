import ./rules/coral { Depth, Light }
import ./rules/nursery { Spot }

fn fit(depth: Depth, light: Light) -> Text {
  fit_text(:brain, Slot { diver: 0, spot: Spot { x: 0, depth }, light })
}

test "a slot's faults are named from the coral's point of view" {
  expect fit(each(300, 600), :dappled) == "just right"
  expect fit(299, :sun) == "too shallow and too bright"
  expect fit(601, :shade) == "too deep and too dark"
}
