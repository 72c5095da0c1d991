// What a player reads on the page.
import test_tabs { BrowserTab, css, wait }

pub fn text_of(tab: BrowserTab, selector: Str) -> Text { tab.texts(css(selector)).join(" | ") }

// The score, its stars and what's said of the whole reef.
pub fn outcome(tab: BrowserTab) -> (Text, Int, Text) {
  (text_of(tab, ".total strong"), tab.count(css(".score .earned")), text_of(tab, ".reef"))
}

// What Sites says of each site: its best, and then its kept reef if it has one.
pub fn in_sites(tab: BrowserTab) -> List<Text> {
  tab.click("Sites")
  wait(250ms)
  shown = [1, 2, 3, 4, 5].map(site => {
    tab.texts(css(".site:nth-child({site}) small, .site:nth-child({site}) .kept p")).join(" | ")
  })

  tab.click("Close")
  shown
}
