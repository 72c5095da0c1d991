// The player's best reef at each site, which is kept in the browser.
import json { Json }
import storage
import ./rules/scores { Score }
import ./rules/site { Site }

// Each score is a record of its own, which outlasts a crash and which no other tab writes over.
live records = storage.records<Score>("scores")

// Earlier versions of the game kept the best totals here, by the site's name. It's only read.
data Logbook { best: Map<Text, Int> = Map() }
Logbook is Json

live old_logbook = storage.slot("logbook", Logbook {}, from_text: read_logbook)

fn read_logbook(text: Str) -> Logbook? {
  if json.try_decode<Logbook>(text) is some(whole) { return whole }

  // One damaged score mustn't spoil the rest, so they're read one by one.
  saved = json.parse(text) catch json.Error(_) { return none }
  var intact = Logbook {}
  for entry in try saved.at("best").as_object() {
    if entry.value.as_int() is some(total) { intact.best[entry.name] = total }
  }

  intact
}

pub fn best_at(place: Site) -> Int? {
  old_scores = @old_logbook.value.best.map((site_name, total) => Score { site_name, total })
  scores.best_at(old_scores + @records.all.values(), place)
}

pub fn record(place: Site, total: Int) {
  score = Score { site_name: place.name, total }
  @records.set(score.storage_key(), score)
}
