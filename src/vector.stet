// Plane geometry in floats and millimeters, which is quick enough for the search's estimates.
import ./geometry { Angle }
import ./job { Span }

pub data Vector { x: F64, y: F64 }

// An angle, with its cosine and sine worked out once.
pub data Turn { cos: F64, sin: F64 }

// A rectangle whose sides are level and upright.
pub data Patch { center: Vector, half_size: Vector }

pub fn millimeters(micrometers: Int) -> F64 { F64(micrometers) / 1e3 }

pub fn Turn.new(angle: Angle) -> Turn {
  Turn { cos: geometry.radians(angle).cos(), sin: geometry.radians(angle).sin() }
}

pub fn Vector.size(self) -> F64 { @dot(self).sqrt() }
pub fn Vector.plus(self, other: Vector) -> Vector { Vector { x: @x + other.x, y: @y + other.y } }
pub fn Vector.minus(self, other: Vector) -> Vector { Vector { x: @x - other.x, y: @y - other.y } }
pub fn Vector.dot(self, other: Vector) -> F64 { @x * other.x + @y * other.y }
pub fn Vector.cross(self, other: Vector) -> F64 { @x * other.y - @y * other.x }

pub fn Vector.turned(self, turn: Turn) -> Vector {
  Vector { x: @x * turn.cos - @y * turn.sin, y: @x * turn.sin + @y * turn.cos }
}

fn middle(span: Span) -> F64 { F64(span.0 + span.1) / 2.0 }
fn half_width(span: Span) -> F64 { F64(span.1 - span.0) / 2.0 }

pub fn Patch.new(across: Span, up: Span) -> Patch {
  Patch {
    center: Vector { x: middle(across), y: middle(up) },
    half_size: Vector { x: half_width(across), y: half_width(up) },
  }
}

pub fn Patch.moved(self, shift: Vector) -> Patch { Patch { ..self, center: @center.plus(shift) } }

pub fn Patch.measured_from(self, origin: Vector) -> Patch {
  Patch { ..self, center: @center.minus(origin) }
}

// Returns the smallest patch that holds this one, once that's turned about the origin.
pub fn Patch.around_turned(self, turn: Turn) -> Patch {
  (cos, sin, half) = (turn.cos.abs(), turn.sin.abs(), @half_size)
  Patch {
    center: @center.turned(turn),
    half_size: Vector { x: half.x * cos + half.y * sin, y: half.x * sin + half.y * cos },
  }
}

pub fn Patch.corners(self) -> [(F64, F64); 4] {
  across = (@center.x - @half_size.x, @center.x + @half_size.x)
  up = (@center.y - @half_size.y, @center.y + @half_size.y)
  geometry.corners(across, up)
}
