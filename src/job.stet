// What the workshop enters about one ramp. README.md describes the file.
//
// The van is seen from the side, with x pointing out of the door and y up. A point on the ramp is
// measured from the hinge: along the deck toward its tip, and above it when the ramp is level.
import json { Json }
import ./geometry { Angle, Millimeters, Point, Rectangle }

// These ranges are far wider than any ramp needs. They keep the arithmetic from overflowing.
pub type Kilograms = Decimal(3) where 0 < it <= 1000, "must be above 0 and at most 1000"
pub type Degrees = Decimal(1) where -90 <= it <= 180, "must be -90 to 180"
pub type NewtonMeters = Decimal(3) where 0 <= it <= 1000, "must be 0 to 1000"
pub type Celsius = Int where -100 <= it <= 200
pub type StrutCount = Int where 1 <= it <= 8
pub type StrokeMargin = Int where 1 <= it <= 1000
pub type HoldDown = Int where 0 <= it <= 10_000

// These two ranges come from the requirements.
pub type DrillTolerance = Int where 0 <= it <= 5
pub type GasLoss = Int where 0 <= it <= 50

// Both ends are included.
pub type Span = (Millimeters, Millimeters) where it.0 <= it.1, "must have the lower end first"

pub data VanSpot { x: Millimeters, y: Millimeters }
pub data RampSpot { along: Millimeters, above: Millimeters }
pub data VanArea { name: Text, x: Span, y: Span }
pub data RampArea { name: Text, along: Span, above: Span }

pub type Handle = RampSpot where it.along != 0 or it.above != 0, "can't be on the hinge"
pub type VanAreas = List<VanArea> where it.size > 0, "needs at least one area"
pub type RampAreas = List<RampArea> where it.size > 0, "needs at least one area"

pub data Job {
  mass_kg: Kilograms,
  hinge: VanSpot,
  center_of_mass: RampSpot,
  handle: Handle,
  lowered_deg: Degrees,
  stowed_deg: Degrees,
  coldest_c: Celsius,
  hottest_c: Celsius,
  strut_count: StrutCount,
  van_areas: VanAreas,
  ramp_areas: RampAreas,
  clear_space: List<VanArea>,  // This has no default, so that nobody leaves it out by accident.
  hinge_friction_nm: NewtonMeters = 0,
  stroke_margin_mm: StrokeMargin = 10,
  hold_down_n: HoldDown = 10,
  drill_tolerance_mm: DrillTolerance = 0,
  gas_loss_pct: GasLoss = 0,
}
  where lowered_deg < stowed_deg, "lowered_deg must be below stowed_deg",
    coldest_c <= hottest_c, "coldest_c can't be above hottest_c",
    van_areas.any(area => has_room(area.x, area.y, drill_tolerance_mm)),
    "no van area is large enough for drill_tolerance_mm",
    ramp_areas.any(area => has_room(area.along, area.above, drill_tolerance_mm)),
    "no ramp area is large enough for drill_tolerance_mm"

// Returns true if a rectangle can hold all the landings of a hole.
pub fn has_room(across: Span, up: Span, tolerance: DrillTolerance) -> Bool {
  min(across.1 - across.0, up.1 - up.0) >= 2 * tolerance
}

pub Job is Json

// A misspelled field is an error, since skipping it could drop a margin.
pub fn parse(source: [u8]) -> Job { json.decode_strict<Job>(source) }

pub fn Job.lowered(self) -> Angle { @lowered_deg.units }
pub fn Job.stowed(self) -> Angle { @stowed_deg.units }

// The checked angles are both ends of the swing, and every whole degree between them.
pub spec fn is_checked(job: Job, angle: Int) -> Bool {
  (lowered, stowed) = (job.lowered_deg.units, job.stowed_deg.units)
  angle == lowered or angle == stowed or (lowered < angle < stowed and angle % 10 == 0)
}

// Returns them in rising order.
pub fn Job.checked_angles(self) -> List<Angle> {
  claim every angle: Angle { result.has(angle) == is_checked(self, angle) }
  claim every i in 0..result.size, j in 0..i { result[j] < result[i] }

  var angles = List<Angle>()
  for angle in @lowered()..@stowed() + 1 {
    if angle == @lowered() or angle == @stowed() or angle % 10 == 0 { angles.push(angle) }
  }

  angles
}

pub fn Job.pivot(self) -> Point { Point.from_mm(@hinge.x, @hinge.y) }

// Returns where a spot on the ramp is in the van, when the ramp is at `angle`.
pub fn Job.locate(self, spot: RampSpot, angle: Angle) -> Point {
  offset = geometry.turned(spot.along, spot.above, angle)
  Point { x: @pivot().x + offset.x, y: @pivot().y + offset.y }
}

// These return true if the area has every landing of a hole that's marked at `spot`.
pub fn VanArea.holds(self, spot: VanSpot, tolerance: DrillTolerance) -> Bool {
  covers(@x, spot.x, tolerance) and covers(@y, spot.y, tolerance)
}

pub fn RampArea.holds(self, spot: RampSpot, tolerance: DrillTolerance) -> Bool {
  covers(@along, spot.along, tolerance) and covers(@above, spot.above, tolerance)
}

fn covers(span: Span, mark: Millimeters, tolerance: DrillTolerance) -> Bool {
  span.0 + tolerance <= mark <= span.1 - tolerance
}

pub fn VanArea.rectangle(self) -> Rectangle {
  claim result.low.x == @x.0 * 1000 and result.high.x == @x.1 * 1000
  claim result.low.y == @y.0 * 1000 and result.high.y == @y.1 * 1000

  Rectangle { low: Point.from_mm(@x.0, @y.0), high: Point.from_mm(@x.1, @y.1) }
}
