// Shows that `Segment.clears` refuses only a segment that really meets the space, by naming a point
// that's in both. The segment runs from (0, 0) to (x, y).
part of geometry

// The fraction `part / parts` of the way along the segment.
spec data Share { part: Int, parts: Int }

// Returns where a coordinate first comes into `low..=high`, on its way from 0 to `end`.
spec fn entry(end: Int, low: Int, high: Int) -> Share {
  if low > 0 {
    Share { part: low, parts: end }
  } else if high < 0 {
    Share { part: -high, parts: -end }
  } else {
    Share { part: 0, parts: 1 }
  }
}

// The segment comes into the rectangle when the later of its two coordinates does.
spec fn first_contact(x: Int, y: Int, left: Int, right: Int, bottom: Int, top: Int) -> Share {
  (across, up) = (entry(x, left, right), entry(y, bottom, top))
  if across.part * up.parts >= up.part * across.parts { across } else { up }
}

proof fn meets_unless_separated(x: Int, y: Int, left: Int, right: Int, bottom: Int, top: Int) {
  require left <= right, left <= max(0, x), min(0, x) <= right
  require bottom <= top, bottom <= max(0, y), min(0, y) <= top
  require min(x * bottom, x * top) <= max(y * left, y * right)
  require max(x * bottom, x * top) >= min(y * left, y * right)

  spec at = first_contact(x, y, left, right, bottom, top)
  claim 0 <= at.part <= at.parts and 0 < at.parts <= 1 + x.abs() + y.abs()
  claim is_within(0, x, at.part, at.parts, left, right)
  claim is_within(0, y, at.part, at.parts, bottom, top)
}
