// The player's best score and kept reef at each site, which are stored in the browser.
import json { Json }
import storage
import ./rules/keeping { SavedReef, Saving }
import ./rules/scores { Score }
import ./rules/site { Site }
import ./rules/visit { Reef }

// Each score is a record of its own, which outlasts a crash and which no other tab writes over.
live records = storage.records<Score>("scores")

// So is each reef, which is removed only along with the save of one that's ahead of it.
live reefs = storage.records<SavedReef>("reefs")

// The reefs that this tab has sent to be saved, since it last found every one of them on disk.
var sent_keys = Set<Text>()

// Earlier versions of the game kept the best totals here, by the site's name. It's only read.
data Logbook { best: Map<Text, Int> = Map() }
Logbook is Json

live old_logbook = storage.slot("logbook", Logbook {}, from_text: read_logbook)

fn read_logbook(text: Str) -> Logbook? {
  if json.try_decode<Logbook>(text) is some(whole) { return whole }

  // One damaged score mustn't spoil the rest, so they're read one by one.
  saved = json.parse(text) catch json.Error(_) { return none }
  var intact = Logbook {}
  for entry in try saved.at("best").as_object() {
    if entry.value.as_int() is some(total) { intact.best[entry.name] = total }
  }

  intact
}

pub fn best_at(place: Site) -> Int? {
  old_scores = @old_logbook.value.best.map((site_name, total) => Score { site_name, total })
  scores.best_at(old_scores + @records.all.values(), place)
}

pub fn record(place: Site, total: Int) {
  score = Score { site_name: place.name, total }
  @records.set(score.storage_key(), score)
}

pub fn kept_at(place: Site) -> Reef? { keeping.kept_at(@reefs.all, place)?.reef }

// A site keeps a reef whose save has failed, but only until the page closes.
pub fn saving_at(place: Site) -> Saving {
  is_sent = keeping.kept_at(@reefs.all, place) is some(kept) and @sent_keys.has(kept.storage_key())
  if @reefs.is_saved or not is_sent {
    :done
  } else if @reefs.has_failed {
    :failed
  } else {
    :under_way
  }
}

// Keeps a reef that has just been grown, unless the site has one that's at least as good.
pub fn offer(place: Site, reef: Reef) {
  replaced = keeping.replaced_by(@reefs.all, place, reef) else return
  saved = SavedReef { site_name: place.name, grown_at: Clock.now().ms(), reef }
  if @reefs.is_saved { @sent_keys = Set() }
  _ = @sent_keys.add(saved.storage_key())
  @reefs.set(saved.storage_key(), saved)
  for key in replaced { @reefs.remove(key) }
}
