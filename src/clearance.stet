// Tells the search when every strut in a block enters a clear space, so that it can skip them all.
//
// Seen from either end of a strut, a clear space casts a convex shadow. So if it stops each strut
// that joins two of a block's corners, it stops all those between them. There are two checks of the
// corners, since the quick one can't see everything and the exact one is too slow for every block.
//
// - A Space works in floats, and the bounds ask it about every block. It finds struts that are in
//   deeper than rounding, and holes that are in the space or on its edge. It can't tell whether a
//   strut only just touches between its holes.
// - A Contact can, since it goes by the same whole micrometers as the safety check. The walk makes
//   one when a pair gets past the bounds and still touches, and tries just that on later blocks.
import ./balance { Placement }
import ./block { Block }
import ./builds
import ./geometry { Angle, Point, Radius, Rectangle, Segment, corners, micrometers_per_mm }
import ./job { Job, RampSpot, VanSpot }
import ./vector { Patch, Turn, Vector, millimeters }

// The safety check rounds a turned ramp hole, which moves it less than this many micrometers.
const rounding = 1

// A hole that's this many millimeters outside a space is rounded onto its edge.
const edge_slack = 0.0001

// A clear space, grown by the strut's radius.
pub type Space { center: Vector, half_size: Vector }

pub fn Space.new(area: Patch, radius: Radius) -> Space {
  growth = Vector { x: millimeters(radius), y: millimeters(radius) }
  Space { center: area.center, half_size: area.half_size.plus(growth) }
}

// Returns true if every strut between the two patches is seen to enter the space, with the ramp
// turned that far. They're all measured from the hinge.
pub fn Space.rules_out(self, van: Patch, ramp: Patch, turn: Turn) -> Bool {
  @buries_corners(van, ramp, turn) or @covers(van) or @covers(ramp.around_turned(turn))
}

fn Space.buries_corners(self, van: Patch, ramp: Patch, turn: Turn) -> Bool {
  ramp.corners().all(((along, above)) => {
    to = Vector { x: along, y: above }.turned(turn)
    van.corners().all(((x, y)) => @depth(Vector { x, y }, to) > millimeters(rounding))
  })
}

// Returns true if all of the holes are in the space, or on its edge.
fn Space.covers(self, holes: Patch) -> Bool {
  offset = holes.center.minus(@center)
  offset.x.abs() + holes.half_size.x <= @half_size.x + edge_slack
    and offset.y.abs() + holes.half_size.y <= @half_size.y + edge_slack
}

// Returns how far a segment would have to shift to leave the space. It's negative if it's outside.
fn Space.depth(self, from: Vector, to: Vector) -> F64 {
  (start, end) = (from.minus(@center), to.minus(@center))
  sideways = @half_size.x - max(min(start.x, end.x), -max(start.x, end.x))
  upright = @half_size.y - max(min(start.y, end.y), -max(start.y, end.y))
  straight = min(sideways, upright)
  line = end.minus(start)
  if straight < 0.0 or line.size() == 0.0 { return straight }
  reach = @half_size.x * line.y.abs() + @half_size.y * line.x.abs()
  min(straight, (reach - start.cross(end).abs()) / line.size())
}

// One way in which a strut enters a clear space: at one angle, with its holes off their marks by
// one amount.
pub type Contact {
  angle: Angle,
  van_drift: VanSpot,
  ramp_drift: RampSpot,
  radius: Radius,
  space: Rectangle,
}

// Returns none if every landing stays out of the clear space.
pub fn Contact.find(job: Job, marked: Placement) -> Contact? {
  (van, ramp, radius) = (marked.van_hole, marked.ramp_hole, marked.strut.radius())
  play = 2 * job.drill_tolerance_mm * micrometers_per_mm  // No landing is farther from its mark.
  for angle in job.checked_angles() {
    for area in job.clear_space {
      space = area.rectangle()
      if marked.axis(job, angle).clears(radius + play, space) { continue }
      for landing in builds.landings(job, marked) {
        if landing.axis(job, angle).clears(radius, space) { continue }
        van_drift = VanSpot { x: landing.van_hole.x - van.x, y: landing.van_hole.y - van.y }
        ramp_drift = RampSpot {
          along: landing.ramp_hole.along - ramp.along,
          above: landing.ramp_hole.above - ramp.above,
        }

        return Contact { angle, van_drift, ramp_drift, radius, space }
      }
    }
  }

  none
}

// Returns true if every pair of marks in the block makes this contact.
pub fn Contact.rules_out(self, job: Job, block: Block) -> Bool {
  if not @stops_corners(job, block, @radius) { return false }

  // That settles it, unless rounding can put a ramp hole outside the corners and free its strut.
  // Nothing is rounded at a right angle, and a lone hole is its own corner. Otherwise the struts
  // need room for both the corners and the hole to be rounded, or a closer look.
  if @angle % 900 == 0 { return true }
  some((first, second)) = block.ramp_halves() else return true
  @stops_corners(job, block, @radius - 2 * rounding)
    or (@rules_out(job, first) and @rules_out(job, second))
}

fn Contact.stops_corners(self, job: Job, block: Block, radius: Radius) -> Bool {
  corners(block.along, block.above).all(((along, above)) => {
    landing = RampSpot { along: along + @ramp_drift.along, above: above + @ramp_drift.above }
    to = job.locate(landing, @angle)
    corners(block.x, block.y).all(((x, y)) => {
      from = Point.from_mm(x + @van_drift.x, y + @van_drift.y)
      not Segment { from, to }.clears(radius, @space)
    })
  })
}
