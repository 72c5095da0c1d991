// Helpers for the page tests of kept reefs.
import json
import test_tabs { BrowserTab, becomes_true, css, wait }
import ./rules/colony { Colony }
import ./rules/keeping { SavedReef }
import ./rules/site { Site }
import ./rules/sites { lagoon }
import ./rules/visit { Reef }
import ./screen { toss }

// Tosses a tile straight up, and waits until it's tied or lost.
pub fn plant(tab: BrowserTab, tile: Int, boat: Str, spin: Str = "0") {
  toss(tab, "{tile}", boat, spin: spin)
  expect becomes_true(30s, () => tab.texts(css(".crate small"))[tile - 1] is "Tied" | "Lost")
}

pub fn grow(tab: BrowserTab, button: Str = "Grow now") {
  tab.click(button)
  tab.click("Skip to the end")
}

// The colony that's grown from a tile, which is numbered as it is on the page.
pub fn colony_of(tile: Int, size: Int, place: Site = lagoon) -> Colony {
  Colony { tile: place.crate[tile - 1], size }
}

// What `plant_first_reef` grows into.
pub const first_reef = Reef {
  visit: 1,
  frames: [colony_of(1, 40), colony_of(2, 50), none, none, colony_of(6, 50)],
  sand: [],
}

pub fn plant_first_reef(tab: BrowserTab) {
  plant(tab, 2, "5.4")
  plant(tab, 1, "4")
  plant(tab, 6, "14.8")
}

pub fn file_of(reef: Reef, place: Site = lagoon) -> (Text, Text) {
  saved = SavedReef { site_name: place.name, grown_at: 1_000, reef }
  ("reefs/{saved.storage_key()}", json.encode(saved))
}

// Saves a reef as another tab would.
pub fn store_reef(tab: BrowserTab, reef: Reef, place: Site = lagoon) {
  (name, text) = file_of(reef, place: place)
  tab.store_file(name, text.bytes)
  wait(250ms)
}

// What Sites says of each site: its best, and then its kept reef if it has one.
pub fn in_sites(tab: BrowserTab) -> List<Text> {
  tab.click("Sites")
  wait(250ms)
  shown = [1, 2, 3, 4, 5].map(site => {
    tab.texts(css(".site:nth-child({site}) small, .site:nth-child({site}) .kept p")).join(" | ")
  })

  tab.click("Close")
  shown
}

pub fn return_from_sites(tab: BrowserTab, place: Site = lagoon) {
  tab.click("Sites")
  tab.click("Return to {place.name}")
  wait(500ms)
}

// Starts the visit that follows this reef's.
pub fn return_to(tab: BrowserTab, reef: Reef, place: Site = lagoon) {
  store_reef(tab, reef, place: place)
  return_from_sites(tab, place: place)
}

// A reef with a colony of each of these sizes in turn on its frames, and `on_sand` on the sand.
pub fn busy_reef(place: Site, sizes: [Int?], on_sand: Size) -> Reef {
  tiles = place.crate.size
  Reef {
    visit: 10,
    frames: List.filled_by(place.slot_count(), slot => {
      sizes[slot % sizes.size].map(size => colony_of(1 + slot % tiles, size, place: place))
    }),
    sand: List.filled_by(on_sand, i => colony_of(1 + i % tiles, 50 + 5 * (i % 4), place: place)),
  }
}

// Starts this visit on bare frames.
pub fn begin_visit(tab: BrowserTab, number: Int, place: Site = lagoon) {
  return_to(tab, Reef { ..busy_reef(place, [none], 0), visit: number - 1 }, place: place)
}
