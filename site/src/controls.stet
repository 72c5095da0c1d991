// The sliders that aim a toss, and the button that makes it.
import page
import ./game
import ./rules/flight { Angle, Spin, fastest_spin, widest_angle }

fn angle_text(angle: Angle) -> Text {
  if angle == 0 { "straight up" } else { "{angle.abs()}° {side_text(angle)}" }
}

fn spin_text(spin: Spin) -> Text {
  if spin == 0 { "none" } else { "{spin.abs()} {side_text(spin)}" }
}

fn side_text(amount: Int) -> Str {
  if amount < 0 { "left" } else { "right" }
}

pub view Controls() {
  <div class="sliders">
    <Slider
      label="Boat"
      reading={"{game.aim.boat_x.to_fixed(1)} m"}
      from={game.place.lane_from}
      to={game.place.lane_to}
      step={0.1}
      position={game.aim.boat_x}
      on.slide={game.move_boat(value)}
    />
    <Slider
      label="Angle"
      reading={angle_text(game.aim.angle)}
      from={F64(-widest_angle)}
      to={F64(widest_angle)}
      position={F64(game.aim.angle)}
      on.slide={game.set_angle(value.round().to_int_clamped())}
    />
    <Slider
      label="Spin"
      reading={spin_text(game.aim.spin)}
      from={F64(-fastest_spin)}
      to={F64(fastest_spin)}
      position={F64(game.aim.spin)}
      on.slide={game.set_spin(value.round().to_int_clamped())}
    />
  </div>
  <button class="toss primary large" on.click={game.toss()}>"Toss"</button>
}

// How far down the window the controls begin, if they're showing. Toss is above the sliders while
// it's stuck to an edge of the panel.
pub fn top() -> F64? {
  [".sliders", ".toss"].filter_map(control => page.rect(control)?.y).min()
}

view Slider(
  label: Str,
  reading: Str,
  from: F64,
  to: F64,
  position: F64,
  step: F64 = 1.0,
  on.slide: F64,
) {
  <div class="slider">
    <span aria-hidden="true">{label}</span>
    <input
      type="range"
      aria-label={label}
      aria-valuetext={reading}
      min={from}
      max={to}
      step={step}
      value={position}
      on.input={on.slide(value)}
    />
    <span class="reading" aria-hidden="true">{reading}</span>
  </div>
}
