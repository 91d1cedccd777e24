import math { pi }

fn segment(x0: Millimeters, y0: Millimeters, x1: Millimeters, y1: Millimeters) -> Segment {
  Segment { from: Point.from_mm(x0, y0), to: Point.from_mm(x1, y1) }
}

test turned {
  100, 0, 0           => Point { x: 100_000, y: 0 }
  100, 20, 900        => Point { x: -20_000, y: 100_000 }
  100, 0, -300        => Point { x: 86_603, y: -50_000 }
  10_000, 10_000, 450 => Point { x: 0, y: 14_142_136 }
}

test "turning keeps the distance from the origin" (x: Millimeters, y: Millimeters, angle: Angle) {
  origin = Point { x: 0, y: 0 }
  after = Segment { from: origin, to: turned(x, y, angle) }
  expect (after.length() - segment(0, 0, x, y).length()).abs() <= 1
}

test "every angle turns a point by that much, to the nearest micrometer" (
  x: Millimeters,
  y: Millimeters,
) {
  distance = F64(x).hypot(F64(y)) * 1000.0
  for angle in -900..=1800 {
    bearing = F64(y).atan2(F64(x)) + F64(angle) * pi / 1800.0
    point = turned(x, y, angle)
    expect F64(point.x).is_near(distance * bearing.cos(), 0.5001)
    expect F64(point.y).is_near(distance * bearing.sin(), 0.5001)
  }
}

test "a lever arm is the distance to the line, signed by the way that it turns" {
  pivot = Point.from_mm(0, 0)
  expect segment(0, -100, 500, -100).lever_arm(pivot) == 100_000
  expect segment(500, -100, 0, -100).lever_arm(pivot) == -100_000
  expect segment(0, -300, 400, 0).lever_arm(pivot) == 240_000
  expect segment(-30, -40, 300, 400).lever_arm(pivot) == 0
}

test "a rod's thickness counts, and so does touching" {
  space = Rectangle { low: Point.from_mm(0, 0), high: Point.from_mm(100, 100) }
  expect segment(-50, 110, 150, 110).clears(9_999, space)
  expect not segment(-50, 110, 150, 110).clears(10_000, space)
}

type Small = Int where -4 <= it <= 4

// A segment this short meets a grid line only at a multiple of 1/840 of its length.
test "clears agrees with walking along the segment" (x0: Small, y0: Small, x1: Small, y1: Small) {
  space = Rectangle { low: Point.from_mm(-1, 0), high: Point.from_mm(2, 1) }
  var is_hit = false
  for step in 0..=840 {
    x = x0 * 840 + (x1 - x0) * step
    y = y0 * 840 + (y1 - y0) * step
    if -840 <= x <= 2 * 840 and 0 <= y <= 840 { is_hit = true }
  }

  expect segment(x0, y0, x1, y1).clears(0, space) == not is_hit
}
