// Reading a forecast's sentence with a finger.
import test_tabs { BrowserTab, css, role, wait }
import ./screen { open_game }

with test_tabs

fn open_phone() -> BrowserTab {
  tab = open_game(has_touch: true)
  tab.resize(390, 844)
  tab
}

fn forecast_of(slot: Int) -> Text { css(".slots li:nth-child({slot + 1}) .forecast") }
fn readings(tab: BrowserTab) -> List<Text> { tab.texts(css(".reading"))[..2] }

fn sentences(tab: BrowserTab) -> List<Text> {
  wait(500ms)
  tab.texts(role(:tooltip))
}

test "a tap on a forecast shows its sentence for the coral in hand, and leaves the aim alone" {
  tab = open_phone()
  tab.tap(forecast_of(0))
  expect sentences(tab) == ["Table coral would grow 40 cm here, at 3.9 m: too shallow."]
  expect readings(tab) == ["9.0 m", "35° right"]
  tab.tap("Tile 3: Sea fan on a disc")
  expect sentences(tab) == []
  tab.tap(forecast_of(0))
  expect sentences(tab) == ["Sea fan would grow 5 cm here, at 3.9 m: too shallow and too bright."]
}
