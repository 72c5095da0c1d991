// The player's scores, which are stored in the browser, and the best of them at each site.
import storage
import /site/src/rules/scores { Score }
import /site/src/rules/site { Site }
import ./old_scores

// Each score is a record of its own, which outlasts a crash and which no other tab writes over.
live saved_scores = storage.records<Score>("scores")

pub fn at(place: Site) -> Int? {
  scores.best_at(old_scores.all() + @saved_scores.all.values(), place)
}

pub fn record(place: Site, total: Int) {
  score = Score { site_name: place.name, total }
  @saved_scores.set(score.storage_key(), score)
}
