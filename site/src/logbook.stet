// The player's best reef at each site, which is kept in the browser.
import json { Json }
import storage
import ./rules/scores
import ./rules/site { Site }

// Growth in centimeters, by the site's name.
data Logbook { best: Map<Text, Int> = Map() }
Logbook is Json

live logbook = storage.slot("logbook", Logbook {}, from_text: read_logbook)

fn read_logbook(text: Str) -> Logbook? {
  if json.try_decode<Logbook>(text) is some(whole) { return whole }

  // One damaged score mustn't spoil the rest, so they're read one by one.
  saved = json.parse(text) catch json.Error(_) { return none }
  var intact = Logbook {}
  for entry in try saved.at("best").as_object() {
    if entry.value.as_int() is some(total) { intact.best[entry.name] = total }
  }

  intact
}

pub fn best_at(place: Site) -> Int? { scores.best_at(@logbook.value.best, place) }

pub fn record(place: Site, total: Int) {
  @logbook.change(it => scores.record(edit it.best, place, total))
}
