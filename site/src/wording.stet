// The sentences that tell the player what has happened.
import ./logbook/kept_reefs { Saving }
import ./rules/coral { Coral, Summer }
import ./rules/dive { Dive }
import ./rules/growing { forecast }
import ./rules/news { Fate, Piece }
import ./rules/nursery { Slot }
import ./rules/visit { Reef, Visit }

pub fn depth_text(slot: Slot) -> Text { "{(F64(slot.spot.depth) / 100.0).to_fixed(1)} m" }

// How the slot differs from what the coral prefers.
pub fn fit_text(coral: Coral, slot: Slot) -> Text {
  var faults = List<Text>()
  if slot.spot.depth < coral.from_meters * 100 { faults.push("too shallow") }
  if slot.spot.depth > coral.to_meters * 100 { faults.push("too deep") }
  if slot.light.darkness < coral.light.darkness { faults.push("too bright") }
  if slot.light.darkness > coral.light.darkness { faults.push("too dark") }
  if faults.is_empty() { "just right" } else { faults.join(" and ") }
}

pub fn forecast_text(coral: Coral, slot: Slot) -> Text {
  "{coral.label} would grow {forecast(coral, slot)} cm here, at {depth_text(slot)}: "
    + "{fit_text(coral, slot)}."
}

pub fn news_of(piece: Piece, dive: Dive) -> Text {
  match piece {
    :of_tile(tile, fate) => fate_text(dive.site.crate[tile].coral, fate, dive)
    :of_move(move) =>
      "{move.coral.label} moved to {outlook_text(move.coral, dive.nursery.slots[move.to])}"
  }
}

fn fate_text(coral: Coral, fate: Fate, dive: Dive) -> Text {
  match fate {
    :landed_lost(:out_of_reach) => "{coral.label} landed out of the divers’ reach."
    :landed_lost(:frame_full) => "{coral.label} landed by a frame with no slot to spare."
    :crowded_out => "{coral.label} is lost, as its frame had no slot to spare."
    :tied(slot) => "{coral.label} tied on at {outlook_text(coral, dive.nursery.slots[slot])}"
  }
}

fn outlook_text(coral: Coral, slot: Slot) -> Text {
  "{depth_text(slot)} in {slot.light.label}: {fit_text(coral, slot)}."
    + " It will grow {forecast(coral, slot)} cm."
}

// The word under a tile in the crate.
pub fn tile_status(dive: Dive, tile: Int) -> Str {
  match dive.nursery.tiles[tile] {
    :aboard => dive.site.crate[tile].shape.label
    :sinking => "Sinking"
    :tied(_) => "Tied"
    else => if dive.mishap_of(tile) is none { "Landed" } else { "Lost" }
  }
}

const ordinals = ["first", "second", "third", "fourth", "fifth"]

pub fn summer_title(summers_done: Summer) -> Text {
  if ordinals.get(summers_done) is some(ordinal) {
    "The {ordinal} summer"
  } else {
    "Five summers later"
  }
}

pub fn keeping_text(grown: Reef, kept: Reef, saving: Saving) -> Text {
  rank = "from visit {kept.visit}, at {kept.size()} cm"
  match saving {
    :under_way => ""
    :done if grown == kept => "It’s the kept one."
    :done => "It isn’t kept. The kept one is {rank}."
    :failed if grown == kept => "It couldn’t be saved, and will be gone when the page closes."
    :failed => "It isn’t kept, and the one {rank}, couldn’t be saved."
  }
}

const numbers = ["none", "one", "two", "three", "four", "five", "six", "seven", "eight", "nine"]

fn in_words(count: Int) -> Text { numbers.get(count) else "{count}" }

// What the divers did before a return.
pub fn opening_text(visit: Visit) -> Text {
  planted_out = match visit.planted_out {
    0 => "No colonies were planted out"
    1 => "One colony was planted out"
    else => "{capitalized(in_words(visit.planted_out))} colonies were planted out"
  }

  stayed = visit.stayed.count(colony => colony is not none)
  opening = "{planted_out} and {in_words(stayed)} stayed."
  if visit.sand.size == visit.planted_out { return opening }
  "{opening} The sand has {in_words(visit.sand.size)} in all."
}

fn capitalized(word: Str) -> Text { word[..1].upper_ascii() + word[1..] }
