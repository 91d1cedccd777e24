// Says what's the best that any pair of holes in a block could do, so that the search can skip it.
//
// Everything here errs on the hopeful side. A mistake could hide a good design, but can't let an
// unsafe one through, since the safety module has the last word. The units are millimeters and
// newtons, and points are measured from the hinge.
import ./balance
import ./block { Block }
import ./builds
import ./catalog { Conditions, Strength, Strut }
import ./clearance { Space }
import ./geometry { Angle }
import ./hold_down
import ./job { Job }
import ./vector { Patch, Turn, Vector, millimeters }

// The exact rules round to a micrometer and a millinewton. These cover that, with room to spare.
const length_slack = 0.005
const force_slack = 0.005

data Interval { low: F64, high: F64 }

// The ramp at one checked angle. The lift is the struts' moment at their rated temperature, and
// `most_lift` limits it where the ramp has to stay down.
data Pose { turn: Turn, weight_moment: F64, most_lift: F64 }

// How far each hole lands from its mark.
data Drift { van: Vector, ramp: Vector }

// A design has to do well in every trial, so any one of them gives a bound.
data Trial { pose: Pose, drift: Drift }

// A block's two rectangles, each with a circle around it.
data Holes { van: Patch, van_radius: F64, ramp: Patch, ramp_radius: F64 }

// All that the bounds need to know about one strut on one ramp.
pub type Bounds {
  hinge: Vector,
  watched: List<Trial>,  // A few rule out most blocks, so the rest wait until they're needed.
  unwatched: List<Trial>,
  spaces: List<Space>,
  lengths: Interval,  // This leaves out the margins.
  // The weakest and strongest push on any day, as a multiple of the rated one.
  push_scale: Interval,
  push_at_zero: F64,  // The struts' total push is this, less `push_per_mm` for each of its length.
  push_per_mm: F64,
  push_slack: F64,
  seal_friction: F64,
  hinge_friction: F64,
  handle_arm: F64,
}

fn newton_millimeters(moment: Int) -> F64 { F64(moment) / 1e6 }

fn share(strength: Strength) -> F64 { F64(strength) / 100.0 }

// Returns the push in these conditions, as a multiple of the rated one.
fn scale(conditions: Conditions) -> F64 {
  rated = catalog.absolute(catalog.rated_temperature)
  F64(catalog.absolute(conditions.temperature)) / F64(rated) * share(conditions.strength)
}

pub fn Bounds.new(job: Job, strut: Strut) -> Bounds {
  hinge = Vector { x: F64(job.hinge.x), y: F64(job.hinge.y) }
  margin = job.stroke_margin_mm * geometry.micrometers_per_mm
  count = F64(job.strut_count)
  stroke = millimeters(strut.extended() - strut.compressed())
  push_per_mm = count * F64(strut.compressed_n - strut.extended_n) / stroke
  (low, high) = builds.extreme_conditions(job, strut)
  push_scale = Interval { low: scale(low), high: scale(high) }

  Bounds {
    hinge,
    watched: trials(job, [job.lowered(), job.stowed()], push_scale),
    unwatched: trials(job, job.checked_angles(), push_scale),
    spaces: job.clear_space.map(area => {
      Space(Patch(area.x, area.y).measured_from(hinge), strut.radius())
    }),
    lengths: Interval {
      low: millimeters(strut.compressed() + margin),
      high: millimeters(strut.extended() - margin),
    },
    push_scale,
    push_at_zero: count * F64(strut.extended_n) + push_per_mm * millimeters(strut.extended()),
    push_per_mm,
    // Rounding takes a larger share of a weak push.
    push_slack: count * force_slack / share(low.strength),
    seal_friction: count * F64(strut.friction_n),
    hinge_friction: newton_millimeters(balance.hinge_friction(job)),
    handle_arm: millimeters(balance.handle_arm(job)),
  }
}

// The farthest landings are nearly always the worst, so they're the only ones that are tried.
fn trials(job: Job, angles: [Angle], push_scale: Interval) -> List<Trial> {
  reach = (-job.drill_tolerance_mm, job.drill_tolerance_mm)
  var shifts = Patch(reach, reach).corners().map(((x, y)) => Vector { x, y })
  shifts.dedup()
  drifts = shifts.flat_map(van => shifts.map(ramp => Drift { van, ramp }))
  poses = angles.map(angle => pose(job, angle, push_scale))
  drifts.flat_map(drift => poses.map(pose => Trial { pose, drift }))
}

fn pose(job: Job, angle: Angle, push_scale: Interval) -> Pose {
  weight_moment = newton_millimeters(balance.weight_moment(job, angle))
  spare = weight_moment - newton_millimeters(hold_down.required_moment(job))
  most_lift = if angle == job.lowered() {
    min(spare / push_scale.low, spare / push_scale.high)
  } else {
    F64.infinity()
  }

  Pose { turn: Turn(angle), weight_moment, most_lift }
}

pub fn Bounds.without_hold_down(self) -> Bounds {
  Bounds { ..self, watched: any_lift(@watched), unwatched: any_lift(@unwatched) }
}

fn any_lift(trials: [Trial]) -> List<Trial> {
  trials.map(trial => Trial { ..trial, pose: Pose { ..trial.pose, most_lift: F64.infinity() } })
}

fn Bounds.holes(self, block: Block) -> Holes {
  van = Patch(block.x, block.y).measured_from(@hinge)
  ramp = Patch(block.along, block.above)
  Holes {
    van,
    van_radius: van.half_size.size(),
    ramp,
    ramp_radius: ramp.half_size.size() + length_slack,
  }
}

fn Holes.moved(self, drift: Drift) -> Holes {
  Holes { ..self, van: @van.moved(drift.van), ramp: @ramp.moved(drift.ramp) }
}

// These are the farthest that each hole could be from the hinge.
fn Holes.van_reach(self) -> F64 { @van.center.size() + @van_radius }
fn Holes.ramp_reach(self) -> F64 { @ramp.center.size() + @ramp_radius }

// Returns how much a millimeter matters on the van, against one on the ramp. The hole that's nearer
// the hinge decides the lever arm, though both decide the length.
pub fn Bounds.van_weight(self, block: Block) -> F64 {
  holes = @holes(block)
  ((holes.ramp_reach() + 1.0) / (holes.van_reach() + 1.0)).clamp(0.125, 8.0)
}

// Returns a force that's no more than the worst hand force of any safe design in the block. Returns
// none if the block is seen to have no safe design whose worst force is below `limit`.
pub fn Bounds.least_force(self, block: Block, limit: F64) -> F64? {
  if @lengths.low > @lengths.high { return none }

  holes = @holes(block)
  var least = 0.0
  for trial in @watched {
    least = max(least, @least_force_in(holes, trial))
    if least >= limit { return none }
  }

  least
}

// If some trial rules the block out, starts to watch it and returns true.
pub fn Bounds.learn_to_skip(edit self, block: Block, limit: F64) -> Bool {
  holes = @holes(block)
  worst = @unwatched.find_max_by(trial => @least_force_in(holes, trial)) else return false
  if @least_force_in(holes, @unwatched[worst]) < limit { return false }
  @watched.push(@unwatched.swap_remove(worst))
  true
}

// This is infinite if every pair of holes breaks a rule in this trial.
fn Bounds.least_force_in(self, marks: Holes, trial: Trial) -> F64 {
  (holes, pose) = (marks.moved(trial.drift), trial.pose)
  ramp = holes.ramp.center.turned(pose.turn)
  length = ramp.minus(holes.van.center).size()
  play = holes.van_radius + holes.ramp_radius
  if length + play < @lengths.low or length - play > @lengths.high { return F64.infinity() }

  if @spaces.any(space => space.rules_out(holes.van, holes.ramp, pose.turn)) {
    return F64.infinity()
  }

  weakest = @push_at_zero - @push_per_mm * min(length + play, @lengths.high) - @push_slack
  strongest = @push_at_zero - @push_per_mm * max(length - play, @lengths.low) + @push_slack
  arm = holes.lever_arms(ramp, length)
  least_lift = min(arm.low * weakest, arm.low * strongest)
  most_lift = min(max(arm.high * weakest, arm.high * strongest), pose.most_lift)
  if least_lift > most_lift { return F64.infinity() }

  // The hand's moment is convex in the lift. It bends only where the lift is zero, and where the
  // coldest and hottest days are equally far from balance.
  friction_share = @seal_friction / strongest
  balanced = 2.0 * pose.weight_moment / (@push_scale.low + @push_scale.high)
  moment = min(
    @hand_moment(pose, balanced.clamp(least_lift, most_lift), friction_share),
    @hand_moment(pose, F64(0).clamp(least_lift, most_lift), friction_share),
  )

  // The exact push is rounded at each temperature, so the slack grows with the lever arm.
  (moment - @push_slack * max(-arm.low, arm.high)) / @handle_arm - force_slack
}

fn Bounds.hand_moment(self, pose: Pose, lift: F64, friction_share: F64) -> F64 {
  cold = pose.weight_moment - lift * @push_scale.low
  hot = pose.weight_moment - lift * @push_scale.high
  max(cold.abs(), hot.abs()) + lift.abs() * friction_share + @hinge_friction
}

// Returns the range of the strut's lever arm, given the middle ramp hole and its length there.
fn Holes.lever_arms(self, ramp: Vector, length: F64) -> Interval {
  // The strut's line goes through both holes. The exact arm can be a little longer, since it's
  // divided by a length that was rounded down.
  play = @van_radius + @ramp_radius
  shortest_strut = length - play
  longest = min(@van_reach(), @ramp_reach()) * (1.0 + length_slack / max(shortest_strut, 1.0))
  if shortest_strut <= 0.0 { return Interval { low: -longest, high: longest } }

  // Moving one hole swings the strut about the other, and that moves the line past the hinge in
  // proportion to how far along it the hinge is. `bend` covers the terms of the second order.
  van = @van.center
  line = ramp.minus(van)
  arm = van.cross(ramp) / length
  swing = (@van_radius * ramp.dot(line).abs() + @ramp_radius * van.dot(line).abs()) / length
  bend = @van_radius * @ramp_radius + arm.abs() * play * play / (2.0 * shortest_strut)
  change = (swing + bend + longest * length_slack) / shortest_strut + length_slack
  Interval { low: max(arm - change, -longest), high: min(arm + change, longest) }
}
