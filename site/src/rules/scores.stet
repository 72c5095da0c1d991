// The reefs that the player has grown, and the best of them at each site.
import json { Json }
import ./growing { best_total }
import ./site { Site }

// A reef's growth in centimeters, and the name of its site.
pub data Score { site_name: Text, total: Int }
pub Score is Json

// Saved scores can be damaged, so one that's out of the site's range counts as none.
pub fn best_at(scores: [Score], place: Site) -> Int? {
  // The best is a score of this site, and no other reef, worse or elsewhere, can hide it.
  claim if result is some(best) {
    scores.any(score => counts_at(place, score) and score.total == best)
  }

  claim every score in scores {
    if counts_at(place, score) { result is some(best) and best >= score.total }
  }

  var best: Int? = none
  for score in scores {
    if score.site_name == place.name and 0 <= score.total <= best_total(place.slot_count()) {
      best = max(score.total, best else 0)
    }
  }

  best
}

spec fn counts_at(place: Site, score: Score) -> Bool {
  score.site_name == place.name and 0 <= score.total <= 50 * place.slot_count()
}

// Scores that differ are saved under different keys, so no save can replace a better one.
pub fn Score.storage_key(self) -> Text { "{@total} at {@site_name}" }
