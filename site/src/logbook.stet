// The player's best reef at each site, which is kept in the browser.
import json { Json }
import storage
import ./rules/site { Site }

// Growth in centimeters, by the site's name.
data Logbook { best: Map<Text, Int> = Map() }
Logbook is Json

live logbook = storage.slot("logbook", Logbook {})

pub fn best_at(place: Site) -> Int? { @logbook.value.best.get(place.name) }

pub fn record(name: Text, total: Int) {
  @logbook.change(it => it.best[name] = max(total, it.best.get(name) else 0))
}
