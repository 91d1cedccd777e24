// A second calculation of the ramp, for the tests to judge the program by. It reads the program's
// records, but mustn't call its functions, or one slip would change both.
//
// It works in floats, from the work that each force does as the ramp turns. The units are
// millimeters, newtons and radians.
import math { pi }
import /src/catalog { Strut }
import /src/job { Job, RampSpot, Span, VanArea, VanSpot }
import /src/safety { Rule }

pub data Holes { van: VanSpot, ramp: RampSpot }

// The ramp at one checked angle, which is in tenths of a degree.
pub data Pose { angle: Int, cos: F64, sin: F64 }

// The program rounds to micrometers and millinewtons, so its figure may be anywhere in this range.
pub data Estimate { low: F64, high: F64 }

// What the program should find in one pose, on one day. `holding` leaves out friction.
pub data Forces { raising: Estimate, lowering: Estimate, holding: Estimate }

// How to judge a placement that's within the program's rounding of a limit.
pub type Doubt = refuse | allow

pub type Model { job: Job, strut: Strut, pub readonly poses: List<Pose> }

data Vector { x: F64, y: F64 }

// A position is rounded along both axes, and a length is then rounded down.
const length_error = 0.002
const force_error = 0.001

// README.md promises this moment, even to a job that asks for none.
const least_hold_down = 50.0

pub fn Model.new(job: Job, strut: Strut) -> Model {
  (lowered, stowed) = (job.lowered_deg.units, job.stowed_deg.units)
  var angles: List<Int> = [lowered]
  for degrees in -90..=180 {
    if lowered < degrees * 10 < stowed { angles.push(degrees * 10) }
  }

  angles.push(stowed)
  poses = angles.map(angle => {
    turn = F64(angle) * pi / 1800.0
    Pose { angle, cos: turn.cos(), sin: turn.sin() }
  })

  Model { job, strut, poses }
}

fn within(value: F64, error: F64) -> Estimate {
  Estimate { low: value - error, high: value + error }
}

pub fn Estimate.unrounded(self) -> F64 { (@low + @high) / 2.0 }

pub fn Estimate.abs(self) -> Estimate {
  Estimate { low: max(max(@low, -@high), 0.0), high: max(-@low, @high) }
}

pub fn Estimate.max(self, other: Estimate) -> Estimate {
  Estimate { low: max(@low, other.low), high: max(@high, other.high) }
}

fn Estimate.min(self, other: Estimate) -> Estimate {
  Estimate { low: min(@low, other.low), high: min(@high, other.high) }
}

fn Estimate.reaches(self, limit: F64, doubt: Doubt) -> Bool {
  (if doubt == :allow { @high } else { @low }) >= limit
}

// Returns where a spot on the ramp is, from the hinge. It moves by (-y, x) for each radian.
fn Pose.place(self, spot: RampSpot) -> Vector {
  (along, above) = (F64(spot.along), F64(spot.above))
  Vector { x: along * @cos - above * @sin, y: along * @sin + above * @cos }
}

// Returns the way from the van's hole to the ramp's.
fn Model.rod(self, holes: Holes, pose: Pose) -> Vector {
  tip = pose.place(holes.ramp)
  Vector { x: tip.x + F64(@job.hinge.x - holes.van.x), y: tip.y + F64(@job.hinge.y - holes.van.y) }
}

fn Vector.size(self) -> F64 { (@x * @x + @y * @y).sqrt() }
fn Model.extended(self) -> F64 { F64(@strut.extended_mm.units) / 10.0 }
fn Model.compressed(self) -> F64 { F64(@strut.compressed_mm.units) / 10.0 }

pub fn Model.length(self, holes: Holes, pose: Pose) -> Estimate {
  within(@rod(holes, pose).size(), length_error)
}

pub fn Model.forces(self, holes: Holes, pose: Pose, celsius: Int) -> Forces {
  (tip, rod) = (pose.place(holes.ramp), @rod(holes, pose))
  length = rod.size()
  growth = (rod.y * tip.x - rod.x * tip.y) / length
  stiffness = F64(@strut.compressed_n - @strut.extended_n) / (@extended() - @compressed())
  warmth = (F64(celsius) + 273.15) / 293.15
  push = (F64(@strut.compressed_n) - stiffness * (length - @compressed())) * warmth
  (count, drag) = (F64(@job.strut_count), F64(@strut.friction_n))

  // A short strut swings further when its end is rounded.
  growth_error = length_error * (1.0 + tip.size() / length)
  push_error = stiffness * warmth * length_error + (1.0 + warmth) * force_error
  error = count * ((push.abs() + drag) * growth_error + push_error * growth.abs())
  @at_handle(pose, count * push * growth, count * drag * growth.abs(), error)
}

pub fn Model.unaided_forces(self, pose: Pose) -> Forces { @at_handle(pose, 0.0, 0.0, 0.0) }

// The hand does the work that's left. The arguments are the struts' work for each radian.
fn Model.at_handle(self, pose: Pose, gas: F64, seals: F64, strut_error: F64) -> Forces {
  weight = F64(@job.mass_kg.units) / 1000.0 * 9.80665
  climb = pose.place(@job.center_of_mass).x
  travel = pose.place(@job.handle).size()
  holding = (weight * climb - gas) / travel
  lost = (seals + F64(@job.hinge_friction_nm.units)) / travel
  ramp_error = (weight + holding.abs() + lost) * length_error + climb.abs() * force_error
  error = (strut_error + ramp_error) / travel + force_error
  Forces {
    raising: within(holding + lost, error),
    lowering: within(holding - lost, error),
    holding: within(holding, error),
  }
}

pub fn Forces.largest(self) -> Estimate { @raising.abs().max(@lowering.abs()) }

pub fn Model.worst_force_at(self, holes: Holes, pose: Pose) -> Estimate {
  cold = @forces(holes, pose, @job.coldest_c)
  cold.largest().max(@forces(holes, pose, @job.hottest_c).largest())
}

// Returns the largest that a figure gets during the swing.
pub fn Model.peak(self, figure: fn(Pose) -> Estimate) -> Estimate {
  var peak = figure(@poses[0])
  for pose in @poses { peak = peak.max(figure(pose)) }
  peak
}

// Returns the stroke that's left before the strut bottoms out, and before it's fully extended.
fn Model.spare_stroke_at(self, holes: Holes, pose: Pose) -> (Estimate, Estimate) {
  length = @rod(holes, pose).size()
  (within(length - @compressed(), length_error), within(@extended() - length, length_error))
}

// The same, at their least during the swing.
pub fn Model.spare_stroke(self, holes: Holes) -> (Estimate, Estimate) {
  var least = @spare_stroke_at(holes, @poses[0])
  for pose in @poses {
    (inward, outward) = @spare_stroke_at(holes, pose)
    least = (least.0.min(inward), least.1.min(outward))
  }

  least
}

pub fn Model.fits_stroke(self, holes: Holes, pose: Pose, doubt: Doubt) -> Bool {
  (inward, outward) = @spare_stroke_at(holes, pose)
  inward.min(outward).reaches(F64(@job.stroke_margin_mm), doubt)
}

// Returns the first and last fractions of a move that are within `radius` of `span`.
fn crossing(start: Int, move: F64, span: Span, radius: F64) -> (F64, F64) {
  (low, high) = (F64(span.0 - start) - radius, F64(span.1 - start) + radius)
  if move == 0.0 {
    return if low <= 0.0 <= high { (0.0, 1.0) } else { (1.0, 0.0) }
  }

  (min(low / move, high / move), max(low / move, high / move))
}

fn Model.enters(self, holes: Holes, pose: Pose, space: VanArea, doubt: Doubt) -> Bool {
  extra = if doubt == :refuse { length_error } else { -length_error }
  radius = F64(@strut.diameter_mm.units) / 20.0 + extra
  rod = @rod(holes, pose)
  across = crossing(holes.van.x, rod.x, space.x, radius)
  up = crossing(holes.van.y, rod.y, space.y, radius)
  max(max(across.0, up.0), 0.0) <= min(min(across.1, up.1), 1.0)
}

pub fn Model.is_clear(self, holes: Holes, pose: Pose, doubt: Doubt) -> Bool {
  not @job.clear_space.any(space => @enters(holes, pose, space, doubt))
}

// Returns what holds the lowered ramp down, on the day when that's least.
pub fn Model.least_holding(self, holes: Holes) -> Estimate {
  cold = @forces(holes, @poses[0], @job.coldest_c)
  cold.holding.min(@forces(holes, @poses[0], @job.hottest_c).holding)
}

pub fn Model.stays_down(self, holes: Holes, doubt: Doubt) -> Bool {
  travel = @poses[0].place(@job.handle).size()
  @least_holding(holes).reaches(max(F64(@job.hold_down_n), least_hold_down / travel), doubt)
}

pub fn is_in(value: Int, span: Span) -> Bool { span.0 <= value <= span.1 }

pub fn Model.first_broken_rule(self, holes: Holes, doubt: Doubt) -> Rule? {
  (van, ramp) = (holes.van, holes.ramp)
  is_inside = @job.van_areas.any(area => is_in(van.x, area.x) and is_in(van.y, area.y))
    and @job.ramp_areas.any(area => is_in(ramp.along, area.along) and is_in(ramp.above, area.above))
  if not is_inside { return :inside_areas }
  if not @poses.all(pose => @fits_stroke(holes, pose, doubt)) { return :within_stroke }
  if not @poses.all(pose => @is_clear(holes, pose, doubt)) { return :out_of_clear_space }
  if not @stays_down(holes, doubt) { return :stays_down }
  none
}
