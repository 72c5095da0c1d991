// What a player does on the page.
import test_tabs { BrowserTab, becomes_true, css, wait }
import /site/src/rules/site { Site }
import /site/src/rules/sites { lagoon }
import /site/src/rules/visit { Reef }
import ./reefs { busy_reef, store_reef }

pub fn pick(tab: BrowserTab, site_name: Str) {
  tab.click("Sites")
  tab.click(css(".site strong", text: site_name))
}

pub fn take_aim(tab: BrowserTab, tile: Str, boat: Str, angle: Str = "0", spin: Str = "0") {
  tab.click(css(".crate button[aria-label^='Tile {tile}:']"))
  tab.type("Boat", boat)
  tab.type("Angle", angle)
  tab.type("Spin", spin)
}

pub fn toss(tab: BrowserTab, tile: Str, boat: Str, angle: Str = "0", spin: Str = "0") {
  take_aim(tab, tile, boat, angle: angle, spin: spin)
  tab.click("Toss")
  wait(1s)
}

// Tosses a tile straight up, and waits until it's tied or lost.
pub fn plant(tab: BrowserTab, tile: Int, boat: Str, spin: Str = "0") {
  toss(tab, "{tile}", boat, spin: spin)
  expect becomes_true(30s, () => tab.texts(css(".crate small"))[tile - 1] is "Tied" | "Lost")
}

pub fn plant_first_reef(tab: BrowserTab) {
  plant(tab, 2, "5.4")
  plant(tab, 1, "4")
  plant(tab, 6, "14.8")
}

pub fn grow(tab: BrowserTab, button: Str = "Grow now") {
  tab.click(button)
  tab.click("Skip to the end")
}

// Drops one slab, and grows the reef once it has been tied.
pub fn grow_one(tab: BrowserTab, tile: Str, boat: Str) {
  toss(tab, tile, boat)
  wait(9s)
  tab.click("Grow now")
  tab.click("Skip to the end")
}

pub fn return_from_sites(tab: BrowserTab, place: Site = lagoon) {
  tab.click("Sites")
  tab.click("Return to {place.name}")
  wait(500ms)
}

// Starts the visit that follows this reef's.
pub fn return_to(tab: BrowserTab, reef: Reef, place: Site = lagoon) {
  store_reef(tab, reef, place: place)
  return_from_sites(tab, place: place)
}

// Starts this visit on bare frames.
pub fn begin_visit(tab: BrowserTab, number: Int, place: Site = lagoon) {
  return_to(tab, Reef { ..busy_reef(place, [none], 0), visit: number - 1 }, place: place)
}
