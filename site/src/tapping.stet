// Tapping a forecast to read its sentence. Stet's tooltips open only for a mouse or the keyboard.

// A finger that slides farther than this many pixels is dragging.
const slack_pixels = 10.0

// A finger that came down on a slot's forecast, at this place in the window, and has stayed there.
data Touch { pointer: Int, slot: Int, x: F64, y: F64 }

var touch: Touch? = none

// The slot whose sentence is showing.
pub var tapped_slot: Int? = none

pub fn begin(event: PointerEvent, slot: Int) {
  if not event.touch and not event.pen { return }
  @touch = Touch { pointer: event.id, slot, x: event.client_x, y: event.client_y }
}

// Returns true while this pointer could still be making a tap.
pub fn follow(event: PointerEvent) -> Bool {
  held = @touch else return false
  if held.pointer != event.id { return false }
  if (event.client_x - held.x).hypot(event.client_y - held.y) > slack_pixels { @touch = none }
  @touch is not none
}

pub fn end(event: PointerEvent) {
  if @touch is some(held) and held.pointer == event.id { @tapped_slot = held.slot }
  cancel(event)
}

pub fn cancel(event: PointerEvent) {
  if @touch?.pointer == event.id { @touch = none }
}

task close_at_next_input {
  run while @tapped_slot is not none

  await Window.wait_for(["pointerdown", "keydown"])
  @tapped_slot = none
}
