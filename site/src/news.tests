// The line of news, as a player would read it.
import test_tabs { BrowserTab, css, wait }
import ./screen { open_game, toss }

with test_tabs

const staghorn_tied = "Staghorn tied on at 3.9 m in full sun: just right. It will grow 50 cm."
const fan_crowded_out = "Sea fan is lost, as its frame had no slot to spare."
const tabletop_tied = "Table coral tied on at 3.9 m in full sun: too shallow. It will grow 40 cm."

// A small picture is quicker to draw.
fn open_small_game() -> BrowserTab {
  tab = open_game()
  tab.resize(390, 844)
  tab
}

// A sentence, and the time from the first look at it to the last.
data Reading { sentence: Text, time: Duration = 0s }

fn sentence_on(tab: BrowserTab) -> Text { tab.texts(css(".news[role=status]")).join("") }

// Goes on reading the news for a while, with a look after each frame.
fn read_news(tab: BrowserTab, edit readings: List<Reading>, time: Duration) {
  for _ in 0..time.ms() / 250 {
    wait(250ms)
    sentence = sentence_on(tab)
    if readings.last()?.sentence == sentence {
      readings[readings.size - 1].time += 250ms
    } else {
      readings.push(Reading { sentence })
    }
  }
}

// What's read after the sentence that shows at first.
fn coming_news(tab: BrowserTab, time: Duration) -> List<Reading> {
  var readings: List<Reading> = [Reading { sentence: sentence_on(tab) }]
  read_news(tab, edit readings, time)
  readings[1..]
}

// The sea fan is still waiting when the diver takes the table coral for the frame's last slot.
fn crowd_a_frame() -> BrowserTab {
  tab = open_small_game()
  toss(tab, "1", "5")
  toss(tab, "3", "5")
  toss(tab, "2", "5.4")
  tab
}

test "a tile that waited while the last slot went to another is told of in its turn" {
  set_time_limit(120s)
  tab = crowd_a_frame()
  readings = coming_news(tab, 16s)
  expect readings.map(reading => reading.sentence)
    == [staghorn_tied, fan_crowded_out, tabletop_tied]
  expect readings.all(reading => reading.time >= 2s)
  expect tab.texts(css(".tally")) == ["2 of 5 slots filled, for 90 cm"]
}

test "the news of a miss can be read before the next piece, which then stays" {
  set_time_limit(120s)
  tab = open_small_game()
  toss(tab, "2", "5.4")
  wait(1s)
  toss(tab, "6", "9")
  readings = coming_news(tab, 17s)
  expect readings.map(reading => reading.sentence)
    == ["Sea fan landed out of the divers’ reach.", staghorn_tied]
  expect readings[0].time >= 2s and readings[1].time >= 10s
}
