// What a player reads on the page.
import test_tabs { BrowserTab, css, wait }

pub const offer_button = css(".offer")

// The role is what has a screen reader announce it.
pub const news_line = ".news[role=status]"

pub fn text_of(tab: BrowserTab, selector: Str) -> Text { tab.texts(css(selector)).join(" | ") }

// The word under each tile in the crate.
pub fn statuses(tab: BrowserTab) -> List<Text> { tab.texts(css(".crate small")) }

pub fn status_of(tab: BrowserTab, tile: Int) -> Text { statuses(tab)[tile - 1] }
pub fn boat_and_angle(tab: BrowserTab) -> List<Text> { tab.texts(css(".reading"))[..2] }

// The score, its stars and what's said of the whole reef.
pub fn outcome(tab: BrowserTab) -> (Text, Int, Text) {
  (text_of(tab, ".total strong"), tab.count(css(".score .earned")), text_of(tab, ".reef"))
}

pub const unplanted = "Not planted yet"

// What Sites says of each site: its best, and then its kept reef if it has one.
pub fn in_sites(tab: BrowserTab) -> List<Text> {
  tab.click("Sites")
  wait(250ms)
  shown = [1, 2, 3, 4, 5].map(site => {
    tab.texts(css(".site:nth-child({site}) small, .site:nth-child({site}) .kept p")).join(" | ")
  })

  tab.click("Close")
  shown
}

// A sentence of the news, and the time from the first look at it to the last.
pub data Reading { sentence: Text, time: Duration = 0s }

pub fn sentences_in(readings: [Reading]) -> List<Text> { readings.map(reading => reading.sentence) }

// Goes on reading the news for a while, with a look after each frame.
pub fn read_news(tab: BrowserTab, edit readings: List<Reading>, time: Duration) {
  for _ in 0..time.ms() / 250 {
    wait(250ms)
    sentence = text_of(tab, news_line)
    if readings.last()?.sentence == sentence {
      readings[readings.size - 1].time += 250ms
    } else {
      readings.push(Reading { sentence })
    }
  }
}

// The sentence that shows now, and each that comes in this time.
pub fn news_over(tab: BrowserTab, time: Duration) -> List<Reading> {
  var readings: List<Reading> = [Reading { sentence: text_of(tab, news_line) }]
  read_news(tab, edit readings, time)
  readings
}
