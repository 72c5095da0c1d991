// The scores that earlier versions of the game kept in local storage. They're only read.
import json { Json }
import storage
import /site/src/rules/scores { Score }

// `best` has each site's best total, by the site's name.
data OldScores { best: Map<Text, Int> = Map() }
OldScores is Json

live stored = storage.slot("logbook", OldScores {}, from_text: read_intact)

fn read_intact(text: Str) -> OldScores? {
  if json.try_decode<OldScores>(text) is some(whole) { return whole }

  // One damaged score mustn't spoil the rest, so they're read one by one.
  saved = json.parse(text) catch json.Error(_) { return none }
  var intact = OldScores {}
  for entry in try saved.at("best").as_object() {
    if entry.value.as_int() is some(total) { intact.best[entry.name] = total }
  }

  intact
}

pub fn all() -> List<Score> {
  @stored.value.best.map((site_name, total) => Score { site_name, total })
}
