// The line of news, as a player would read it.
import test_tabs { BrowserTab, becomes_true, css, wait }
import ./rules/dive { Dive }
import ./rules/growing { forecast }
import ./rules/news { News }
import ./rules/site { Site }
import ./rules/sites
import ./testing/dives { SiteNumber, drop_at, other_slab, slab, take_offer }
import ./testing/opening { open_game, phone }
import ./testing/playing { pick, take_aim, toss }
import ./testing/reading {
  Reading, news_line, news_over, read_news, sentences_in, status_of, text_of,
}
import ./testing/reefs { busy_reef, colony_of }
import ./wording { depth_text, fit_text, news_of, tile_status }

with test_tabs

const staghorn_tied = "Staghorn tied on at 3.9 m in full sun: just right. It will grow 50 cm."
const fan_crowded_out = "Sea fan is lost, as its frame had no slot to spare."
const tabletop_tied = "Table coral tied on at 3.9 m in full sun: too shallow. It will grow 40 cm."

// The sea fan is still waiting when the diver takes the table coral for the frame's last slot.
fn crowd_a_frame() -> BrowserTab {
  tab = open_game(window: phone)
  toss(tab, 1, 5.0)
  toss(tab, 3, 5.0)
  toss(tab, 2, 5.4)
  tab
}

test "a tile that waited while the last slot went to another is told of in its turn" {
  set_time_limit(120s)
  tab = crowd_a_frame()
  readings = news_over(tab, 16s)[1..]
  expect sentences_in(readings) == [staghorn_tied, fan_crowded_out, tabletop_tied]
  expect readings.all(reading => reading.time >= 2s)
  expect tab.texts(css(".tally")) == ["2 of 5 slots filled, for 90 cm"]
}

test "the news of a miss can be read before the next piece, which then stays" {
  set_time_limit(120s)
  tab = open_game(window: phone)
  toss(tab, 2, 5.4)
  wait(1s)
  toss(tab, 6, 9.0)
  readings = news_over(tab, 17s)[1..]
  expect sentences_in(readings) == ["Sea fan landed out of the divers’ reach.", staghorn_tied]
  expect readings[0].time >= 2s and readings[1].time >= 10s
}

// The plain model: what's owed for one tick, going by the words that change in the crate. `lost`
// has the tiles that have been told as lost, since none is told so twice.
fn news_between(before: Dive, after: Dive, edit lost: List<Int>) -> List<Text> {
  var sentences = List<Text>()
  for status in ["Tied", "Lost"] {
    for tile in 0..after.site.crate.size {
      if tile_status(after, tile) != status or tile_status(before, tile) == status { continue }
      if status == "Lost" {
        if lost.has(tile) { continue }
        lost.push(tile)
      }

      coral = after.site.crate[tile].coral
      story = match after.nursery.tiles[tile] {
        :tied(errand) => {
          slot = after.nursery.slots[errand.slot]
          "tied on at {depth_text(slot)} in {slot.light.label}: {fit_text(coral, slot)}."
            + " It will grow {forecast(coral, slot)} cm."
        }
        :resting(spot) if not after.nursery.stations.any(station => station.reaches(spot)) =>
          "landed out of the divers’ reach."
        else => if tile_status(before, tile) == "Sinking" {
          "landed by a frame with no slot to spare."
        } else {
          "is lost, as its frame had no slot to spare."
        }
      }

      sentences.push("{coral.label} {story}")
    }
  }

  sentences
}

fn tick_model(edit dive: Dive, edit lost: List<Int>) -> List<Text> {
  before = copy dive
  _ = dive.tick()
  news_between(before, dive, edit lost)
}

// The move is told of, and then any tile whose slot it took.
fn move_model(edit dive: Dive, edit lost: List<Int>) -> List<Text> {
  move = dive.offer() else return []
  (before, slot) = (copy dive, copy dive.nursery.slots[move.to])
  expect dive.make_move(move)
  sentence = "{move.coral.label} moved to {depth_text(slot)} in {slot.light.label}: "
    + "{fit_text(move.coral, slot)}. It will grow {move.growth_there} cm."
  [sentence] + news_between(before, dive, edit lost)
}

// Sentences that repeat can't be told apart by their words, so they're owed their times together.
fn least_readings(sentences: [Text]) -> List<Reading> {
  var readings = List<Reading>()
  for sentence in sentences {
    if readings.last()?.sentence != sentence { readings.push(Reading { sentence }) }
    readings[readings.size - 1].time += 2s
  }

  readings
}

test "at any site, a whole crate that's tossed at once is told of tile by tile, in order" {
  set_time_limit(180s)
  place = sites.all[each(0..sites.all.size)]
  tab = open_game(window: phone)
  pick(tab, place.name)
  boat_x = place.frames[1].x.clamp(place.lane_from, place.lane_to)
  var dive = Dive(place), owed = List<Text>(), lost = List<Int>()
  var readings: List<Reading> = [Reading { sentence: place.briefing }]
  for tile in 0..place.crate.size {
    take_aim(tab, tile + 1, boat_x)
    tab.click("Toss")
    read_news(tab, edit readings, 750ms)
    expect dive.toss(tile, drop_at(boat_x))
    for _ in 0..45 { owed.append(tick_model(edit dive, edit lost)) }
  }

  while not dive.is_settled() { owed.append(tick_model(edit dive, edit lost)) }
  read_news(tab, edit readings, 26s)
  least = least_readings(owed)
  expect owed.size == place.crate.size
  expect sentences_in(readings[1..]) == sentences_in(least)
  for i, reading in least { expect readings[i + 1].time >= reading.time }
}

fn gather_until_settled(edit news: News, edit dive: Dive) {
  loop {
    news.gather(dive)
    if dive.is_settled() { break }
    _ = dive.tick()
  }
}

// Two slabs land together by a frame that has room for just those two.
test "a move's news comes before that of the waiting tile whose slot it takes" {
  stayed = [some(colony_of(1, 40)), none, none, none, some(colony_of(6, 40))]
  var dive = Dive(sites.lagoon, stayed: stayed), news = News()
  for tile in [slab, other_slab] { expect dive.toss(tile, drop_at(12.4)) }

  while dive.nursery.tiles[other_slab] is :sinking { _ = dive.tick() }
  for _ in 0..each(0, 1) { _ = dive.tick() }
  take_offer(edit dive)
  gather_until_settled(edit news, edit dive)
  expect news.pieces.map(piece => news_of(piece, dive)) == [
    "Table coral moved to 6.8 m in full sun: just right. It will grow 50 cm.",
    fan_crowded_out,
    "Staghorn tied on at 6.8 m in full sun: too deep. It will grow 20 cm.",
  ]
}

// The diver is busy with the staghorn when the move is made, so both of the others wait again.
test "a tile that's found again and then crowded out isn't told as lost twice" {
  place = Site { ..sites.lagoon, crate: [1, 5, 5].map(tile => sites.lagoon.crate[tile]) }
  var dive = Dive(place, stayed: [colony_of(1, 40)]), news = News()
  for tile, boat_x in [5.4, 4.4, 4.0] { expect dive.toss(tile, drop_at(boat_x)) }

  while dive.mishap_of(1) is none or dive.mishap_of(2) is none { _ = dive.tick() }
  news.gather(dive)
  take_offer(edit dive)
  expect [1, 2].all(tile => tile_status(dive, tile) == "Landed")
  gather_until_settled(edit news, edit dive)
  expect news.pieces.map(piece => piece.tile()) == [1, 2, none, 0, 1]
  expect [1, 2].map(tile => tile_status(dive, tile)) == ["Tied", "Lost"]
}

type Offset = Int where -20 <= it <= 20
type Pause = Int where 0 <= it <= 2
data Drop { tile: u8, frame: u8, decimeters_off: Offset, seconds_after: Pause, then_moves: Bool }

// Tiles that are dropped together often land, and are lost or tied, in the same tick.
test "however tiles are dropped, the news that's gathered is the model's" (
  site_number: SiteNumber,
  is_return: Bool,
  drops: List<Drop>,
) {
  place = sites.all[site_number]
  stayed = busy_reef(place, if is_return { [20, none, 5] } else { [none] }, 0).frames
  var dive = Dive(place, stayed: stayed), news = News(), owed = List<Text>(), lost = List<Int>()
  for drop in drops {
    boat_x = place.frames[Int(drop.frame) % 2].x + F64(drop.decimeters_off) / 10.0
    if not dive.toss(Int(drop.tile) % place.crate.size, drop_at(boat_x)) { continue }
    for _ in 0..60 * drop.seconds_after {
      owed.append(tick_model(edit dive, edit lost))
      news.gather(dive)
    }

    if drop.then_moves {
      owed.append(move_model(edit dive, edit lost))
      news.gather(dive)
    }
  }

  while not dive.is_settled() {
    owed.append(tick_model(edit dive, edit lost))
    news.gather(dive)
  }

  expect news.pieces.map(piece => news_of(piece, dive)) == owed
  found_again = lost.count(tile => dive.nursery.tiles[tile] is :tied(_))
  expect found_again <= if dive.move_made is none { 0 } else { 1 }
  expect owed.size == dive.flights.size + found_again + if dive.move_made is none { 0 } else { 1 }
}

// The staghorn's news has just come up, and the sea fan's is waiting.
fn lose_the_fan() -> BrowserTab {
  tab = crowd_a_frame()
  expect becomes_true(10s, () => status_of(tab, 3) == "Lost")
  expect text_of(tab, news_line) == staghorn_tied
  tab
}

test "a new dive drops the news that hasn't been shown" {
  set_time_limit(120s)
  tab = lose_the_fan()
  tab.click("Start over")
  tab.click("Leave")
  expect sentences_in(news_over(tab, 10s)) == [sites.lagoon.briefing]
}

test "the reef can be grown while news is waiting, which drops it, and later tiles are told of" {
  set_time_limit(120s)
  tab = open_game(window: phone)
  toss(tab, 2, 5.4)
  wait(1s)
  toss(tab, 6, 9.0)
  expect becomes_true(10s, () => tab.is_visible("Grow now") and tab.is_enabled("Grow now"))
  tab.click("Grow now")
  tab.click("Back to the boat")
  expect text_of(tab, news_line) == "Sea fan landed out of the divers’ reach."
  toss(tab, 1, 9.0)
  expect sentences_in(news_over(tab, 12s)[1..]) == ["Table coral landed out of the divers’ reach."]
}

test "news isn't used up behind a dialog, or in a hidden tab" {
  set_time_limit(180s)
  tab = lose_the_fan()
  match each("How to play", "Sites", "Start over", "") {
    "" => {
      tab.hide()
      wait(6s)
      tab.show()
    }
    opener => {
      tab.click(opener)
      wait(6s)
      tab.press("escape")
    }
  }

  var readings: List<Reading> = [Reading { sentence: staghorn_tied }]
  read_news(tab, edit readings, 7s)
  expect sentences_in(readings) == [staghorn_tied, fan_crowded_out, tabletop_tied]
  expect readings.all(reading => reading.time >= 2s)
}
