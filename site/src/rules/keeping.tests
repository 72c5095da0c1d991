import ./colony { Colony }
import ./sites { lagoon }
import ./tide { VisitNumber }

// A reef at the lagoon, with one colony.
fn saved(visit: VisitNumber, size: Int, grown_at: Int, tile: Int = 0) -> SavedReef {
  frames: List<Colony?> = [Colony { tile: lagoon.crate[tile], size }, none, none, none, none]
  SavedReef { site_name: lagoon.name, grown_at, reef: Reef { visit, frames, sand: [] } }
}

fn records_of(reefs: [SavedReef]) -> Map<Text, SavedReef> {
  Map.of(reefs, reef => (reef.storage_key(), reef))
}

test "the kept reef has the highest visit, then the largest size, and then is the earliest" {
  best = saved(10, 40, 500)
  var reefs: List<SavedReef> = [best, saved(9, 95, 100), saved(10, 35, 200), saved(10, 40, 501)]
  reefs.swap(0, each(0..4))
  expect kept_at(records_of(reefs), lagoon) == best
  expect kept_at(records_of(reefs), sites.all[1]) is none
}

test "a reef gives way to a later or a larger one, but not to its equal" {
  kept = saved(2, 40, 500)
  records = records_of([kept])
  expect replaced_by(records, lagoon, each(saved(3, 5, 0), saved(2, 45, 0)).reef)
    == [kept.storage_key()]
  expect replaced_by(records, lagoon, each(saved(1, 95, 0), saved(2, 40, 0, tile: 1)).reef) is none
}

test "a record that has been altered is neither kept nor in the way" {
  whole = saved(2, 40, 500)
  text = json.encode(whole)
  (from, to) = each(
    (`"visit":2`, `"visit":3`),
    (`"visit":2`, `"visit":0`),
    (`"visit":2`, `"visit":9223372036854775807`),
    (`"size":40`, `"size":45`),
    (`"size":40`, `"size":-40`),
    (`"size":40`, `"size":9223372036854775807`),
    (`"sand":[]`, `"sand":[{"tile":{"coral":"fan","shape":"slab"},"size":0}]`),
    ("tabletop", "seaweed"),
    (",null]", "]"),
    (",null]", ",null,null]"),
  )
  expect json.try_decode<SavedReef>(text) == whole and text.contains(from)
  altered = json.try_decode<SavedReef>(text.replace(from, to)) else return
  records = Map.of([altered], reef => (whole.storage_key(), reef))
  expect kept_at(records, lagoon) is none
    and replaced_by(records, lagoon, saved(1, 5, 0).reef) == []
}

type Small = Int where 1 <= it <= 3
data Growing { visit: Small, size: Small, saves_unseen: u8 }

// A tab decides by the records that it has seen, which may be some saves out of date.
test "however far the tabs lag, the kept reef is the best of all that were grown" (
  growings: List<Growing>,
) {
  var history: List<Map<Text, SavedReef>> = [Map()], best: SavedReef? = none
  for time, growing in growings {
    grown = saved(growing.visit, growing.size, time, tile: time % 7)
    var records = copy history[history.size - 1]
    seen = history[max(0, history.size - 1 - Int(growing.saves_unseen % 4))]
    if replaced_by(seen, lagoon, grown.reef) is some(keys) {
      for key in keys { _ = records.swap_remove(key) }
      records[grown.storage_key()] = grown
    }

    to_beat = best.map(it => 10 * it.reef.visit + it.reef.size()) else 0
    if 10 * growing.visit + growing.size > to_beat { best = grown }
    expect kept_at(records, lagoon) == best
    history.push(records)
  }
}
