// The labels that lie over the canvas. They're markup, so that they stay sharp and can be read out.
import icons { Icon }
import widgets/floating
import ./game
import ./picture/camera
import ./picture/colonies { drawn_size, progress_of }
import ./picture/guides { knob_of }
import ./rules/colony { Colony }
import ./rules/coral { Coral, Light }
import ./rules/growing { Plot, best_visit_growth, forecast }
import ./rules/nursery { Slot }
import ./rules/site { frame_height, position_of }
import ./tapping
import ./wording { depth_text }

pub const tip_placement = floating.Placement { side: :top, align: :center }

fn percent_across(x: F64) -> F64 { 100.0 * x / site.width }
fn percent_down(depth: F64) -> F64 { 100.0 * (depth - camera.top) / camera.height }

pub view Chart() {
  <Ruler/>
  <Currents/>
  if game.tile_in_hand is not none { <Knob/> }
  <ul class="slots" aria-label="Slots">
    for number, slot in game.dive.nursery.slots key number {
      <li style.left="{percent_across(position_of(slot.spot).x)}%">
        <SlotLabel number={number} slot={slot}/>
        if slot.stayed is some(colony) {
          <SizeTag slot={slot} colony={colony}/>
        } else if game.dive.nursery.is_open(number, slot.diver) {
          <Forecast number={number} slot={slot} coral={game.tile_in_hand?.coral}/>
        }
      </li>
    }
  </ul>
  <FrameDepths/>
}

view Knob() {
  position = knob_of(game.aim)

  <span
    class="knob"
    style.left="{percent_across(position.x)}%"
    style.top="{percent_down(position.y)}%"
  >
    <Icon name={icons.move_horizontal}/>
  </span>
}

view Ruler() {
  <div class="ruler" aria-hidden="true">
    for meters in 2..=10 by 2 {
      is_liked =
        game.tile_in_hand is some(tile) and tile.coral.from_meters <= meters <= tile.coral.to_meters
      <span class.liked={is_liked} style.top="{percent_down(F64(meters))}%">"{meters} m"</span>
    }
  </div>
}

view Currents() {
  <ul class="currents" aria-label="Currents, from the top down">
    for number, layer in game.place.currents key number {
      (is_leftward, is_still) = (layer.speed < 0.0, layer.speed == 0.0)
      <li class.still={is_still} style.top="{percent_down(game.place.middle_of_layer(number))}%">
        if not is_still {
          <Icon name={if is_leftward { icons.chevrons_left } else { icons.chevrons_right }}/>
        }
        "{(layer.speed.abs() * 100.0).to_fixed(0)} " <span class="unit">"cm/s"</span>
        <span class="sr-only">
          if is_still {
            " and still"
          } else if is_leftward {
            " to the left"
          } else {
            " to the right"
          }
        </span>
      </li>
    }
  </ul>
}

fn below_sand(slot: Slot) -> F64 { position_of(slot.spot).y + frame_height + 0.15 }

view SlotLabel(number: Int, slot: Slot) {
  (is_source, is_target) = (game.offer?.from == number, game.offer?.to == number)

  <span
    class="conditions light-{slot.light.name}"
    class.marked={is_source or is_target}
    style.top="{percent_down(below_sand(slot))}%"
  >
    <LightIcon light={slot.light}/>
    <span class="depth">{depth_text(slot)}</span>
    <span class="sr-only">", {slot.light.label}"</span>
    if is_source { <span class="sr-only">", where the move starts"</span> }
    if is_target { <span class="sr-only">", where the move ends"</span> }
  </span>
}

// A frame is level, so on a small picture its slots share one figure for their depth.
view FrameDepths() {
  for diver, frame in game.place.frames key diver {
    slot = game.dive.nursery.slots.first_where(slot => slot.diver == diver) else continue
    <span
      class="depth shared"
      aria-hidden="true"
      style.left="{percent_across(frame.x)}%"
      style.top="{percent_down(below_sand(slot))}%"
    >
      {depth_text(slot)}
    </span>
  }
}

// A colony that stayed has a tag with its size. chart.css chooses which height it goes at.
view SizeTag(slot: Slot, colony: Colony) {
  depth = position_of(slot.spot).y
  crown = depth - 0.85 * drawn_size(progress_of(Plot { slot, colony }, 0.0))

  <span
    class="size-tag"
    style.--on-frame="{percent_down(depth + 0.5)}%"
    style.--over-colony="{percent_down(crown)}%"
  >
    <span class="sr-only">"{colony.tile.coral.label} stayed, and is "</span>
    <b>{colony.size}</b> " " <span>"cm"</span>
  </span>
}

// An empty slot shows how much the coral in hand would grow there.
view Forecast(number: Int, slot: Slot, coral: Coral?) {
  top = percent_down(position_of(slot.spot).y - 0.3)

  if coral is some(held) {
    growth = forecast(held, slot)
    sentence = wording.forecast_text(held, slot)
    <span
      class="forecast"
      class.ideal={growth == best_visit_growth}
      style.top="{top}%"
      tabindex="0"
      data-tip={sentence}
      on.pointerdown={tapping.begin(event, number)}
    >
      {growth}
    </span>
    if tapping.tapped_slot == number {
      <floating.Panel
        id="tapped"
        anchor={floating.element_before("tapped")}
        placement={tip_placement}
      >
        <div role="tooltip">{sentence}</div>
      </floating.Panel>
    }
  } else {
    <span class="forecast" style.top="{top}%"></span>
  }
}

pub view LightIcon(light: Light) {
  match light {
    :sun => <Icon name={icons.sun}/>
    :dappled => <Icon name={icons.cloud_sun}/>
    :shade => <Icon name={icons.moon}/>
  }
}
