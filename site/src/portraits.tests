import test_tabs { BrowserTab, TestColor, css, wait }
import ./rules/site { position_of }
import ./rules/sites
import ./rules/tile { Shape }
import ./testing/looks { coral_seen, shape_seen }
import ./testing/opening { open_game }
import ./testing/pixels { color_at }
import ./testing/playing { pick, return_to, toss, wait_for_divers }
import ./testing/reading { offer_button }
import ./testing/reefs { first_reef, store_reef }

with test_tabs

// The color of a portrait that's `meters` wide, measured from the middle of its foot.
fn color_in(tab: BrowserTab, portrait: Str, meters: F64, right: F64, down: F64) -> TestColor {
  width = tab.bounding_box(portrait).width
  tab.color_at(portrait, width * (0.5 + right / meters), width * (0.86 + down / meters))
}

fn coral_in(tab: BrowserTab, portrait: Str) -> Coral? {
  coral_seen(1.0, (right, down) => color_in(tab, portrait, 1.5, right, down))
}

fn tile_in(tab: BrowserTab, portrait: Str) -> (Coral?, Shape?) {
  (
    coral_seen(0.5, (right, down) => color_in(tab, portrait, 1.0, right, down - 0.18)),
    shape_seen((right, down) => color_in(tab, portrait, 1.0, right, down - 0.14)),
  )
}

test "the crate pictures each of its tiles, and is drawn afresh at another site" {
  set_time_limit(120s)
  tab = open_game()
  for place in sites.all[..2] {
    pick(tab, place.name)
    wait(500ms)
    for number, tile in place.crate {
      portrait = css(".crate button:nth-child({number + 1}) canvas")
      expect tile_in(tab, portrait) == (some(tile.coral), some(tile.shape))
    }
  }
}

test "the portrait beside the preferences is of the coral in hand" {
  tab = open_game()
  expect coral_in(tab, css(".preferences canvas")) == :tabletop
  tab.click("Tile 6: Sea fan on a slab")
  wait(500ms)
  expect coral_in(tab, css(".preferences canvas")) == :fan
}

test "the guide pictures each coral in its own color, and with its own outline" {
  tab = open_game()
  tab.click("How to play")
  wait(500ms)

  // Whether there's coral beside the foot, a little above that, at the shoulder and at the crown.
  places = [(0.3, -0.1), (-0.3, -0.2), (-0.2, -0.8), (0.1, -1.0)]
  outlines = [
    (Coral.staghorn, [false, false, false, false]),
    (Coral.tabletop, [false, false, true, false]),
    (Coral.scroll, [false, true, true, true]),
    (Coral.brain, [true, true, false, false]),
    (Coral.fan, [false, false, true, true]),
    (Coral.cup, [true, true, true, false]),
  ]
  for number, (coral, outline) in outlines {
    portrait = css(".corals li:nth-child({number + 1}) canvas")
    expect tab.texts(css(".corals h3"))[number] == coral.label and coral_in(tab, portrait) == coral
    expect places.map(((right, down)) => color_in(tab, portrait, 1.5, right, down).a > 0) == outline
  }
}

fn corals_in_lagoon(tab: BrowserTab) -> List<Coral?> {
  portrait = css(".site:first-child canvas")
  sites.lagoon.empty_nursery().slots.map(slot => {
    foot = position_of(slot.spot)
    coral_seen(
      1.7,
      (right, down) => color_at(tab, foot.x + right, foot.y + down, picture: portrait),
    )
  })
}

test "after a reload, Sites pictures a colony in the slot that it was moved to" {
  set_time_limit(120s)
  tab = open_game()
  return_to(tab, first_reef)
  toss(tab, 2, 3.6)
  tab.click(offer_button)
  wait_for_divers(tab)
  tab.click("Grow now")
  wait(500ms)
  tab.reload()
  tab.click("Sites")
  wait(500ms)
  expect corals_in_lagoon(tab) == [:staghorn, none, :tabletop, none, none]
}

test "Sites pictures the kept reef, and follows it when another tab's takes its place" {
  tab = open_game()
  tab.click("Sites")
  expect corals_in_lagoon(tab) == [none, none, none, none, none]
  store_reef(tab, first_reef)
  expect corals_in_lagoon(tab) == [:tabletop, :staghorn, none, none, :fan]
  store_reef(tab, Reef { ..first_reef, visit: 2, frames: first_reef.frames.reversed() })
  expect corals_in_lagoon(tab) == [:fan, none, none, :staghorn, :tabletop]
}
