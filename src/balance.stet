// Balances the moments about the hinge, for one placement at one angle, temperature and strength.
//
// Forces are in millinewtons and lengths in micrometers, so moments are in nanonewton-meters.
import ./catalog { Conditions, Strength, Strut }
import ./geometry { Angle, Point, Segment }
import ./job { Celsius, Job, RampSpot, VanSpot, is_checked }

// Every strut on the ramp is the same, and has the same holes when seen from the side.
pub data Placement { strut: Strut, van_hole: VanSpot, ramp_hole: RampSpot }

// The force at the handle that keeps the ramp moving slowly, at right angles to the line from the
// hinge. It's positive toward stowed and negative toward lowered.
pub data HandForces { raising: Int, lowering: Int }

// What the ramp does if it's let go.
pub type Motion = falls | stays | rises

// The strut runs from the van's hole to the ramp's, which turns about the hinge.
pub fn Placement.axis(self, job: Job, angle: Angle) -> Segment {
  claim result.from.x == @van_hole.x * 1000 and result.from.y == @van_hole.y * 1000
  spec offset = geometry.turned(@ramp_hole.along, @ramp_hole.above, angle)
  claim result.to.x == job.hinge.x * 1000 + offset.x
  claim result.to.y == job.hinge.y * 1000 + offset.y

  Segment { from: Point.from_mm(@van_hole.x, @van_hole.y), to: job.locate(@ramp_hole, angle) }
}

// Returns the shortest and the longest that the strut gets during the swing.
pub fn Placement.length_range(self, job: Job) -> (Int, Int) {
  claim every angle: Angle {
    if is_checked(job, angle) { result.0 <= @axis(job, angle).length() <= result.1 }
  }

  lengths = job.checked_angles().map(angle => @axis(job, angle).length())
  shortest = lengths.min() else panic("both ends of the swing are checked")
  longest = lengths.max() else panic("both ends of the swing are checked")
  (shortest, longest)
}

// A strut only has a force at a length that it can reach.
pub fn reaches(job: Job, placement: Placement, angle: Angle) -> Bool {
  placement.strut.compressed() <= placement.axis(job, angle).length() <= placement.strut.extended()
}

// The distance from the hinge to the handle.
pub fn handle_arm(job: Job) -> Int {
  spec square = (job.handle.along * 1000).power(2) + (job.handle.above * 1000).power(2)
  claim result > 0 and result * result <= square < (result + 1) * (result + 1)

  handle = Point.from_mm(job.handle.along, job.handle.above)
  Segment { from: Point { x: 0, y: 0 }, to: handle }.length()
}

// Returns the force at the handle that balances a moment.
pub fn handle_force(job: Job, moment: Int) -> Int { moment / handle_arm(job) }

// This is positive when the weight lowers the ramp.
pub fn weight_moment(job: Job, angle: Angle) -> Int {
  weight = job.mass_kg.units * 980_665 / 100_000  // Standard gravity is 9.80665 mN per gram.
  weight * geometry.turned(job.center_of_mass.along, job.center_of_mass.above, angle).x
}

pub fn hinge_friction(job: Job) -> Int { job.hinge_friction_nm.units * 1_000_000 }

// Returns the moment that the weight has left over after the struts' push, ignoring friction.
pub fn net_moment(
  job: Job,
  placement: Placement,
  angle: Angle,
  temperature: Celsius,
  strength: Strength = 100,
) -> Int {
  require reaches(job, placement, angle)

  axis = placement.axis(job, angle)
  leverage = job.strut_count * axis.lever_arm(job.pivot())
  weight_moment(job, angle) - placement.strut.push(axis.length(), temperature, strength) * leverage
}

pub fn hand_forces(
  job: Job,
  placement: Placement,
  angle: Angle,
  temperature: Celsius,
  strength: Strength = 100,
) -> HandForces {
  require reaches(job, placement, angle)

  // Friction never helps the hand, so a ramp can't both fall and rise by itself.
  claim result.lowering <= result.raising

  net = net_moment(job, placement, angle, temperature, strength)
  at_handle(job, net, friction_moment(job, placement, angle))
}

fn friction_moment(job: Job, placement: Placement, angle: Angle) -> Int {
  require reaches(job, placement, angle)

  arm = placement.axis(job, angle).lever_arm(job.pivot())
  seals = job.strut_count * placement.strut.friction_n * 1000 * arm.abs()
  seals + hinge_friction(job)
}

// Returns the forces on a ramp that has no struts.
pub fn unaided_forces(job: Job, angle: Angle) -> HandForces {
  at_handle(job, weight_moment(job, angle), hinge_friction(job))
}

pub fn worst_unaided_force(job: Job) -> Int {
  job.checked_angles().map(angle => unaided_forces(job, angle).largest()).max()
    else panic("both ends of the swing are checked")
}

fn at_handle(job: Job, net: Int, friction: Int) -> HandForces {
  HandForces {
    raising: handle_force(job, net + friction),
    lowering: handle_force(job, net - friction),
  }
}

pub fn HandForces.largest(self) -> Int { max(@raising.abs(), @lowering.abs()) }

// A ramp moves by itself when the hand has to hold it back.
pub fn HandForces.motion(self) -> Motion {
  if @lowering > 0 { :falls } else if @raising < 0 { :rises } else { :stays }
}

// The net moment is what holds the lowered ramp down, and friction adds nothing to it.
pub proof fn net_moment_ignores_friction(
  job: Job,
  placement: Placement,
  angle: Angle,
  temperature: Celsius,
  strength: Strength,
) {
  require reaches(job, placement, angle)

  spec worn_job = Job { ..job, hinge_friction_nm: 0 }
  spec worn = Placement { ..placement, strut: Strut { ..placement.strut, friction_n: 0 } }
  claim net_moment(worn_job, worn, angle, temperature, strength)
    == net_moment(job, placement, angle, temperature, strength)
}

pub spec fn is_between(value: Int, one: Int, other: Int) -> Bool {
  min(one, other) <= value <= max(one, other)
}

// Only the two ends of a range of conditions need to be checked, because the rest lie between them.
pub proof fn extremes_bound_the_moment(
  job: Job,
  placement: Placement,
  angle: Angle,
  temperature: Celsius,
  strength: Strength,
  low: Conditions,
  high: Conditions,
) {
  require reaches(job, placement, angle)
  require low.temperature <= temperature <= high.temperature
  require low.strength <= strength <= high.strength

  claim if net_moment(job, placement, angle, temperature, strength) returns moment
      and net_moment(job, placement, angle, low.temperature, low.strength) returns cold
      and net_moment(job, placement, angle, high.temperature, high.strength) returns hot {
    is_between(moment, cold, hot)
  }

  (strut, axis) = (placement.strut, placement.axis(job, angle))
  length = axis.length()

  // The push is at least that of the low end.
  catalog.push_never_drops(strut, length, low.temperature, temperature, low.strength, strength)

  // It's at most that of the high one.
  catalog.push_never_drops(strut, length, temperature, high.temperature, strength, high.strength)
  scaling_keeps_between(
    strut.push(length, low.temperature, low.strength),
    strut.push(length, temperature, strength),
    strut.push(length, high.temperature, high.strength),
    job.strut_count * axis.lever_arm(job.pivot()),
  )
}

pub proof fn scaling_keeps_between(low: Int, middle: Int, high: Int, factor: Int) {
  require low <= middle <= high
  claim is_between(middle * factor, low * factor, high * factor)
}

// The same goes for the hand forces.
pub proof fn extremes_bound_the_forces(
  job: Job,
  placement: Placement,
  angle: Angle,
  temperature: Celsius,
  strength: Strength,
  low: Conditions,
  high: Conditions,
) {
  require reaches(job, placement, angle)
  require low.temperature <= temperature <= high.temperature
  require low.strength <= strength <= high.strength

  claim if hand_forces(job, placement, angle, temperature, strength) returns forces
      and hand_forces(job, placement, angle, low.temperature, low.strength) returns cold
      and hand_forces(job, placement, angle, high.temperature, high.strength) returns hot {
    is_between(forces.raising, cold.raising, hot.raising)
      and is_between(forces.lowering, cold.lowering, hot.lowering)
  }

  extremes_bound_the_moment(job, placement, angle, temperature, strength, low, high)
  if net_moment(job, placement, angle, temperature, strength) returns net
      and net_moment(job, placement, angle, low.temperature, low.strength) returns cold
      and net_moment(job, placement, angle, high.temperature, high.strength) returns hot
      and friction_moment(job, placement, angle) returns friction {
    dividing_keeps_between(net + friction, cold + friction, hot + friction, handle_arm(job))
    dividing_keeps_between(net - friction, cold - friction, hot - friction, handle_arm(job))
  }
}

proof fn dividing_keeps_between(value: Int, one: Int, other: Int, divisor: Int) {
  require is_between(value, one, other), divisor > 0
  claim is_between(value / divisor, one / divisor, other / divisor)
}
