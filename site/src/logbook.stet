// The player's best reef at each site, which is kept in the browser.
import json { Json }
import storage
import ./rules/scores
import ./rules/site { Site }

// Growth in centimeters, by the site's name.
data Logbook { best: Map<Text, Int> = Map() }
Logbook is Json

live logbook = storage.slot("logbook", Logbook {})

pub fn best_at(place: Site) -> Int? { scores.best_at(@logbook.value.best, place) }

pub fn record(place: Site, total: Int) {
  @logbook.change(it => scores.record(edit it.best, place, total))
}
