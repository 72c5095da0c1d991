// A position in meters, or a velocity. y points down, and is zero at the surface.
pub data Vector { x: F64 = 0.0, y: F64 = 0.0 }
pub Vector is vector

// The vector of length 1 that's turned `radians` clockwise from pointing right.
pub fn heading(radians: F64) -> Vector { Vector { x: radians.cos(), y: radians.sin() } }

pub fn Vector.length(self) -> F64 { (@x * @x + @y * @y).sqrt() }
pub fn Vector.dot(self, other: Vector) -> F64 { @x * other.x + @y * other.y }

// The same vector, a quarter turn clockwise.
pub fn Vector.turned(self) -> Vector { Vector { x: -@y, y: @x } }

// Moves up to `distance` toward `target`, and stops on it.
pub fn Vector.toward(self, target: Vector, distance: F64) -> Vector {
  gap = target - self
  if gap.length() <= distance { target } else { self + gap * (distance / gap.length()) }
}

// Eases from 0 to 1 as `value` goes from `from` to `to`, and is level outside them.
pub fn ease(value: F64, from: F64, to: F64) -> F64 {
  part = ((value - from) / (to - from)).clamp(0.0, 1.0)
  part * part * (3.0 - 2.0 * part)
}

pub fn mix(from: F64, to: F64, part: F64) -> F64 { from + (to - from) * part }
