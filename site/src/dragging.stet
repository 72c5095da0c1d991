// Aiming by pointer. The knob sets the angle, and a drag anywhere else moves the boat.
import ./game
import ./picture/camera
import ./picture/guides { knob_of }
import ./rules/site
import ./rules/vector { Vector }

// A press counts as on the knob within this many pixels, which is enough for a finger.
const knob_pixels = 24.0

// `offset` is how far the boat is from the pointer, so that it doesn't jump when it's grabbed.
type Grip = knob | boat(offset: F64)
data Drag { pointer: Int, grip: Grip }

var drag: Drag? = none

// The event is measured from the chart, which is the part of the picture that always shows.
fn position_of(event: PointerEvent) -> Vector {
  Vector { x: event.x, y: event.y } * (site.width / event.width) + Vector { y: camera.top }
}

pub fn begin(event: PointerEvent) {
  if event.button != 0 { return }
  if @drag is some(held) and held.pointer != event.id { return }
  position = position_of(event)
  pixels_from_knob = (position - knob_of(game.aim)).length() * event.width / site.width
  grip: Grip = if pixels_from_knob < knob_pixels {
    :knob
  } else {
    :boat(game.aim.boat_x - position.x)
  }

  @drag = Drag { pointer: event.id, grip }
}

pub fn follow(event: PointerEvent) {
  held = @drag else return
  if held.pointer != event.id { return }
  position = position_of(event)
  match held.grip {
    :boat(offset) => game.move_boat(position.x + offset)
    :knob => {
      pull = position - game.aim.hand()
      game.set_angle(pull.x.atan2(-pull.y).to_degrees().round().to_int_clamped())
    }
  }
}

pub fn end(event: PointerEvent) {
  if @drag?.pointer == event.id { @drag = none }
}

// If the chart goes away during a drag, it never hears the pointer being let go.
pub fn forget() { @drag = none }
