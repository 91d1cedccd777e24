// One way in which a strut enters a clear space: at one angle, with its holes off their marks by
// one amount.
//
// The bounds work in floats, and so can't rule out a strut that only just touches. A contact can,
// since it goes by the same whole micrometers as the safety check.
import ./balance { Placement }
import ./block { Block }
import ./builds
import ./geometry { Angle, Point, Radius, Rectangle, Segment, micrometers_per_mm }
import ./job { Job, RampSpot, Span, VanSpot }

pub type Contact {
  angle: Angle,
  van_drift: VanSpot,
  ramp_drift: RampSpot,
  radius: Radius,
  space: Rectangle,
}

// Returns none if every landing stays out of the clear space.
pub fn Contact.find(job: Job, marked: Placement) -> Contact? {
  (van, ramp, radius) = (marked.van_hole, marked.ramp_hole, marked.strut.radius())
  play = 2 * job.drill_tolerance_mm * micrometers_per_mm  // No landing is farther from its mark.
  for angle in job.checked_angles() {
    for area in job.clear_space {
      space = area.rectangle()
      if marked.axis(job, angle).clears(radius + play, space) { continue }
      for landing in builds.landings(job, marked) {
        if landing.axis(job, angle).clears(radius, space) { continue }
        van_drift = VanSpot { x: landing.van_hole.x - van.x, y: landing.van_hole.y - van.y }
        ramp_drift = RampSpot {
          along: landing.ramp_hole.along - ramp.along,
          above: landing.ramp_hole.above - ramp.above,
        }

        return Contact { angle, van_drift, ramp_drift, radius, space }
      }
    }
  }

  none
}

// A strut that's this many micrometers deep in a space stays in it, however its holes are rounded.
const buried = 2

// Returns true if every pair of marks in the block makes this contact.
//
// Seen from either end of a strut, the space casts a convex shadow. So the block's corners settle
// it, unless rounding can put a ramp hole outside them. At a right angle, nothing is rounded.
pub fn Contact.rules_out(self, job: Job, block: Block) -> Bool {
  if not @stops_corners(job, block, @radius) { return false }
  has_one_ramp_hole = block.along.0 == block.along.1 and block.above.0 == block.above.1
  if @angle % 900 == 0 or has_one_ramp_hole { return true }
  if @stops_corners(job, block, @radius - buried) { return true }

  (first, second) = block.halves(0.0) else panic("there's more than one ramp hole")
  @rules_out(job, first) and @rules_out(job, second)
}

fn Contact.stops_corners(self, job: Job, block: Block, radius: Radius) -> Bool {
  corners(block.along, block.above).all(((along, above)) => {
    landing = RampSpot { along: along + @ramp_drift.along, above: above + @ramp_drift.above }
    to = job.locate(landing, @angle)
    corners(block.x, block.y).all(((x, y)) => {
      from = Point.from_mm(x + @van_drift.x, y + @van_drift.y)
      not Segment { from, to }.clears(radius, @space)
    })
  })
}

fn corners(across: Span, up: Span) -> [(Int, Int); 4] {
  [(across.0, up.0), (across.1, up.1), (across.0, up.1), (across.1, up.0)]
}
