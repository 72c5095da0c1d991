// The best reef at each site: its growth in centimeters, by the site's name.
import ./reef { best_total }
import ./site { Site }

// Saved scores can be damaged, so one that no reef there could reach counts as none.
pub fn best_at(scores: Map<Text, Int>, place: Site) -> Int? {
  claim every total: Int {
    (result == total) == (scores.get(place.name) == total and is_possible(place, total))
  }

  total = try scores.get(place.name)
  if 0 <= total <= best_total(place.slot_count()) { total } else { none }
}

spec fn is_possible(place: Site, total: Int) -> Bool { 0 <= total <= 50 * place.slot_count() }

pub fn record(edit scores: Map<Text, Int>, place: Site, total: Int) {
  claim if (old scores).get(place.name) is some(before) and is_possible(place, before) {
    scores.get(place.name) == max(total, before)
  } else {
    scores.get(place.name) == max(total, 0)
  }

  // A reef never changes the score of another site.
  claim every name: Text {
    name == place.name or scores.get(name) == (old scores).get(name)
  }

  scores[place.name] = max(total, best_at(scores, place) else 0)
}
