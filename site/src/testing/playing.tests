// What a player does on the page.
import test_tabs { BrowserTab, becomes_true, css, wait }
import /site/src/rules/site { Site }
import /site/src/rules/sites { lagoon }
import /site/src/rules/visit { Reef }
import ./reading { status_of, statuses }
import ./reefs { busy_reef, store_reef }

pub fn pick(tab: BrowserTab, site_name: Str) {
  tab.click("Sites")
  tab.click(css(".site strong", text: site_name))
}

// Tiles are numbered from 1, as they are on the page, and the boat's place is in meters.
pub fn take_aim(tab: BrowserTab, tile: Int, boat: F64, angle: Int = 0, spin: Int = 0) {
  tab.click(css(".crate button[aria-label^='Tile {tile}:']"))
  tab.type("Boat", boat.to_fixed(1))
  tab.type("Angle", "{angle}")
  tab.type("Spin", "{spin}")
}

// This waits only a second, until another tile can be tossed.
pub fn toss(tab: BrowserTab, tile: Int, boat: F64, angle: Int = 0, spin: Int = 0) {
  take_aim(tab, tile, boat, angle: angle, spin: spin)
  tab.click("Toss")
  wait(1s)
}

// Waits until every tile that has been tossed is tied or lost.
pub fn wait_for_divers(tab: BrowserTab) {
  expect becomes_true(30s, () => {
    not statuses(tab).any(status => status is "Sinking" | "Landed")
  })
}

// The diver is still in front of the slot after this, so a test of the picture has to wait longer.
pub fn plant(tab: BrowserTab, tile: Int, boat: F64, spin: Int = 0) {
  toss(tab, tile, boat, spin: spin)
  wait_for_divers(tab)
  expect status_of(tab, tile) is "Tied" | "Lost"
}

// This grows into `first_reef`.
pub fn plant_first_reef(tab: BrowserTab) {
  plant(tab, 2, 5.4)
  plant(tab, 1, 4.0)
  plant(tab, 6, 14.8)
}

// Fills every slot of the lagoon with a coral that will be too small to plant out.
pub fn fill_lagoon_poorly(tab: BrowserTab) {
  plant(tab, 1, 4.0)
  plant(tab, 3, 5.0)
  plant(tab, 2, 12.4)
  plant(tab, 6, 13.6)
  plant(tab, 7, 11.0, spin: 1)
}

// The first tile goes with the aim that a dive starts with.
pub fn fill_lagoon_perfectly(tab: BrowserTab) {
  tab.click("Toss")
  wait(1s)
  toss(tab, 2, 5.4)
  toss(tab, 6, 14.8)
  plant(tab, 4, 3.5, spin: 1)
  plant(tab, 7, 9.5, spin: 1)
}

pub fn grow(tab: BrowserTab, button: Str = "Grow now") {
  tab.click(button)
  tab.click("Skip to the end")
}

// Works a control by a tap, or else by the keyboard alone.
pub fn choose(tab: BrowserTab, label: Str, by_touch: Bool) {
  if by_touch {
    tab.tap(label)
  } else {
    while not tab.is_focused(label) { tab.press("tab") }
    tab.press("enter")
  }

  // Any sooner, and the next tap would be taken for the second half of a double tap.
  wait(1s)
}

pub fn return_from_sites(tab: BrowserTab, place: Site = lagoon) {
  tab.click("Sites")
  tab.click("Return to {place.name}")
  wait(500ms)
}

// Starts the visit that follows this reef's.
pub fn return_to(tab: BrowserTab, reef: Reef, place: Site = lagoon) {
  store_reef(tab, reef, place: place)
  return_from_sites(tab, place: place)
}

// Starts this visit on bare frames.
pub fn begin_visit(tab: BrowserTab, number: Int, place: Site = lagoon) {
  return_to(tab, Reef { ..busy_reef(place, [none], 0), visit: number - 1 }, place: place)
}
