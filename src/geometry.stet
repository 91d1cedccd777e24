// Plane geometry in whole micrometers, so that the safety rules compare exact numbers.
part proofs/geometry

// A coordinate as the workshop measures it. Ten meters is more than any van needs.
pub type Millimeters = Int where -10_000 <= it <= 10_000

// Tenths of a degree, counterclockwise from the x axis.
pub type Angle = Int where -900 <= it <= 1800

// This has room for a point on the ramp, turned about the farthest hinge.
pub type Micrometers = Int where -30_000_000 <= it <= 30_000_000

pub const micrometers_per_mm = 1000

pub data Point { x: Micrometers, y: Micrometers }
pub data Segment { from: Point, to: Point }
pub data Rectangle { low: Point, high: Point } where low.x <= high.x, low.y <= high.y

pub fn Point.from_mm(x: Millimeters, y: Millimeters) -> Point {
  Point { x: x * micrometers_per_mm, y: y * micrometers_per_mm }
}

pub fn corners<T: Plain>(across: (T, T), up: (T, T)) -> [(T, T); 4] {
  [(across.0, up.0), (across.1, up.1), (across.0, up.1), (across.1, up.0)]
}

pub fn radians(angle: Angle) -> F64 { (F64(angle) / 10.0).to_radians() }

// Returns (x, y) turned about the origin, in millimeters.
pub fn turned_mm(x: Millimeters, y: Millimeters, angle: Angle) -> (F64, F64) {
  cos = radians(angle).cos()
  sin = radians(angle).sin()
  (F64(x) * cos - F64(y) * sin, F64(x) * sin + F64(y) * cos)
}

// The same, to the nearest micrometer.
pub fn turned(x: Millimeters, y: Millimeters, angle: Angle) -> Point {
  claim result.x.abs() <= 15_000_000 and result.y.abs() <= 15_000_000

  (across, up) = turned_mm(x, y, angle)
  Point { x: nearest_micrometer(across), y: nearest_micrometer(up) }
}

fn nearest_micrometer(mm: F64) -> Micrometers {
  (mm * F64(micrometers_per_mm)).round().to_int(-15_000_000, 15_000_000)
    else panic("turning a point keeps its distance from the origin")
}

pub fn Segment.squared_length(self) -> Int {
  (@to.x - @from.x) * (@to.x - @from.x) + (@to.y - @from.y) * (@to.y - @from.y)
}

// This is rounded down.
pub fn Segment.length(self) -> Int {
  spec square = (@to.x - @from.x).power(2) + (@to.y - @from.y).power(2)
  claim result >= 0 and result * result <= square < (result + 1) * (result + 1)

  @squared_length().isqrt()
}

// Returns the lever arm about `pivot` of a push along the segment, toward `to`. It's positive if
// the push turns counterclockwise.
pub fn Segment.lever_arm(self, pivot: Point) -> Int {
  require @length() > 0

  cross = (@to.x - @from.x) * (pivot.y - @from.y) - (@to.y - @from.y) * (pivot.x - @from.x)
  cross / @length()
}

pub type Radius = Int where 0 <= it <= 1_000_000

// Says that `part / parts` of the way between `from` and `to` is in the range `low..=high`.
spec fn is_within(from: Int, to: Int, part: Int, parts: Int, low: Int, high: Int) -> Bool {
  (low - from) * parts <= (to - from) * part <= (high - from) * parts
}

// Says that the point `part / parts` of the way along the segment is within `radius` of `space`,
// measured along both axes.
spec fn rod_meets(axis: Segment, radius: Int, space: Rectangle, part: Int, parts: Int) -> Bool {
  is_within(axis.from.x, axis.to.x, part, parts, space.low.x - radius, space.high.x + radius)
    and is_within(axis.from.y, axis.to.y, part, parts, space.low.y - radius, space.high.y + radius)
}

// Says that no point of the segment is.
pub spec fn rod_stays_out(axis: Segment, radius: Int, space: Rectangle) -> Bool {
  every part: Int, parts: Int {
    if 0 <= part <= parts and parts > 0 { not rod_meets(axis, radius, space, part, parts) }
  }
}

// Returns true if the segment misses `space` after that has grown by `radius` on every side.
pub fn Segment.clears(self, radius: Radius, space: Rectangle) -> Bool {
  claim result == rod_stays_out(self, radius, space)

  // These are measured from the segment's start.
  (x, y) = (@to.x - @from.x, @to.y - @from.y)
  (left, right) = (space.low.x - radius - @from.x, space.high.x + radius - @from.x)
  (bottom, top) = (space.low.y - radius - @from.y, space.high.y + radius - @from.y)
  if is_apart(x, left, right) or is_apart(y, bottom, top) { return true }
  if passes_by(x, y, left, right, bottom, top) { return true }

  proof meets_unless_separated(x, y, left, right, bottom, top)
  spec contact = first_contact(x, y, left, right, bottom, top)
  prove rod_meets(self, radius, space, contact.part, contact.parts)
  false
}

// Returns true if nothing between 0 and `end` is in the range `low..=high`.
fn is_apart(end: Int, low: Int, high: Int) -> Bool {
  claim every part: Int, parts: Int {
    if result and 0 <= part <= parts and parts > 0 { not is_within(0, end, part, parts, low, high) }
  }

  max(0, end) < low or min(0, end) > high
}

// Returns true if all of a rectangle's corners are on one side of the line from (0, 0) to (x, y).
fn passes_by(x: Int, y: Int, left: Int, right: Int, bottom: Int, top: Int) -> Bool {
  claim every part: Int, parts: Int {
    if result and parts > 0 {
      not (is_within(0, x, part, parts, left, right) and is_within(0, y, part, parts, bottom, top))
    }
  }

  min(x * bottom, x * top) > max(y * left, y * right)
    or max(x * bottom, x * top) < min(y * left, y * right)
}
