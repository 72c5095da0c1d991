// Reefs for a test to start from.
import json
import test_tabs { BrowserTab, wait }
import /site/src/rules/colony { Colony }
import /site/src/rules/keeping { SavedReef }
import /site/src/rules/site { Site }
import /site/src/rules/sites { lagoon }
import /site/src/rules/visit { Reef }

// The colony that's grown from a tile, which is numbered as it is on the page.
pub fn colony_of(tile: Int, size: Int, place: Site = lagoon) -> Colony {
  Colony { tile: place.crate[tile - 1], size }
}

// What `plant_first_reef` grows into.
pub const first_reef = Reef {
  visit: 1,
  frames: [colony_of(1, 40), colony_of(2, 50), none, none, colony_of(6, 50)],
  sand: [],
}

// What's offered on the return to `first_reef`.
pub const first_offer = "Move table coral to slot 3. It would grow 50 cm, not 40."

pub fn file_of(reef: Reef, place: Site = lagoon) -> (Text, Text) {
  saved = SavedReef { site_name: place.name, grown_at: 1_000, reef }
  ("reefs/{saved.storage_key()}", json.encode(saved))
}

// Saves a reef as another tab would.
pub fn store_reef(tab: BrowserTab, reef: Reef, place: Site = lagoon) {
  (name, text) = file_of(reef, place: place)
  tab.store_file(name, text.bytes)
  wait(250ms)
}

// A reef with a colony of each of these sizes in turn on its frames, and `on_sand` on the sand.
pub fn busy_reef(place: Site, sizes: [Int?], on_sand: Size) -> Reef {
  tiles = place.crate.size
  Reef {
    visit: 10,
    frames: List.filled_by(place.slot_count(), slot => {
      sizes[slot % sizes.size].map(size => colony_of(1 + slot % tiles, size, place: place))
    }),
    sand: List.filled_by(on_sand, i => colony_of(1 + i % tiles, 50 + 5 * (i % 4), place: place)),
  }
}
