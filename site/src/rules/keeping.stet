// Which of the reefs that have been saved is the one that a site keeps.
import json { Json }
import ./site { Site }
import ./visit { Reef }

// `grown_at` is when the reef started to grow, in milliseconds since 1970.
pub data SavedReef { site_name: Text, grown_at: Int, reef: Reef }
pub SavedReef is Json

// Reefs that rank differently are saved under different keys, so no save can replace a better one.
pub fn SavedReef.storage_key(self) -> Text {
  "{@reef.size()} on visit {@reef.visit} to {@site_name} at {@grown_at}"
}

// A record that doesn't fit its site, or no longer matches its own key, has been damaged.
fn counts_at(place: Site, key: Str, saved: SavedReef) -> Bool {
  claim result
    == (key == saved.storage_key()
      and saved.site_name == place.name
      and saved.reef.frames.size == place.slot_count())

  saved.site_name == place.name
    and saved.reef.frames.size == place.slot_count()
    and key == saved.storage_key()
}

fn outgrows(reef: Reef, other: Reef) -> Bool {
  (reef.visit, reef.size()) > (other.visit, other.size())
}

// It's a later visit's, or a larger one of the same visit.
spec fn is_ahead(reef: Reef, other: Reef) -> Bool {
  reef.visit > other.visit or (reef.visit == other.visit and reef.size() > other.size())
}

pub fn kept_at(records: Map<Text, SavedReef>, place: Site) -> SavedReef? {
  claim if result is some(kept) {
    any key, saved in records { counts_at(place, key, saved) and saved == kept }
  }

  // It has the highest visit number, then the largest size, and then it's the earliest.
  claim every key, saved in records {
    if counts_at(place, key, saved) {
      result is some(kept)
        and not is_ahead(saved.reef, kept.reef)
        and (is_ahead(kept.reef, saved.reef) or kept.grown_at <= saved.grown_at)
    }
  }

  var kept: SavedReef? = none
  for key, saved in records {
    if not counts_at(place, key, saved) { continue }
    if kept is some(best) {
      if outgrows(best.reef, saved.reef) { continue }
      if not outgrows(saved.reef, best.reef) and best.grown_at <= saved.grown_at { continue }
    }

    kept = saved
  }

  kept
}

// The keys of the records that give way to a reef that has just been grown, or none if the site
// keeps the one that it has. It has several only if tabs saved theirs at the same moment.
pub fn replaced_by(records: Map<Text, SavedReef>, place: Site, reef: Reef) -> List<Text>? {
  claim (result is not none) == every key, saved in records {
    if counts_at(place, key, saved) { is_ahead(reef, saved.reef) }
  }

  // Nothing gives way but this site's reefs, and those only to one that's ahead of them.
  claim if result is some(keys) {
    every key in keys {
      records.get(key) is some(saved)
        and saved.site_name == place.name
        and is_ahead(reef, saved.reef)
    }
  }

  var keys = List<Text>()
  for key, saved in records {
    if not counts_at(place, key, saved) { continue }
    if not outgrows(reef, saved.reef) { return none }
    keys.push(key)
  }

  keys
}
