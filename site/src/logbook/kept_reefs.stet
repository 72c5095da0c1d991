// The reef that each site keeps, which is stored in the browser.
import storage
import /site/src/rules/keeping { SavedReef }
import /site/src/rules/site { Site }
import /site/src/rules/visit { Reef }

// Each reef is a record of its own, which is removed only along with the save of one that's ahead
// of it.
live saved_reefs = storage.records<SavedReef>("reefs")

pub fn at(place: Site) -> Reef? { keeping.kept_at(@saved_reefs.all, place)?.reef }

// Keeps a reef that has just been grown, unless the site has one that's at least as good.
pub fn keep_if_best(place: Site, reef: Reef) {
  replaced = keeping.replaced_by(@saved_reefs.all, place, reef) else return
  saved = SavedReef { site_name: place.name, grown_at: Clock.now().ms(), reef }
  _ = @unsaved_keys.add(saved.storage_key())
  @saved_reefs.set(saved.storage_key(), saved)
  for key in replaced { @saved_reefs.remove(key) }
}

// How far a reef has got on its way to the disk.
pub type Saving = under_way | failed | done

// The store says whether all of its changes are on disk, but not which ones aren't. Without this
// list, one site's failed save would be told of another site's reef that was saved long before.
var unsaved_keys = Set<Text>()

// A save that works takes along any that had failed, so the keys all go together.
task forget_saved_keys {
  run while @saved_reefs.is_saved

  @unsaved_keys = Set()
}

// A site keeps a reef whose save has failed, but only until the page closes.
pub fn saving_at(place: Site) -> Saving {
  kept = keeping.kept_at(@saved_reefs.all, place) else return :done
  if not @unsaved_keys.has(kept.storage_key()) { return :done }
  if @saved_reefs.has_failed { :failed } else { :under_way }
}
