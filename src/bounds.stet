// Says what's the best that any pair of holes in a block could do, so that the search can skip it.
//
// Everything here errs on the hopeful side. A mistake could hide a good design, but can't let an
// unsafe one through, since the safety module has the last word. The units are millimeters and
// newtons, and points are measured from the hinge.
import ./balance
import ./block { Block }
import ./builds
import ./catalog { Strength, Strut }
import ./geometry { Angle }
import ./job { Celsius, Job, Span }
import ./safety

// The exact rules round to a micrometer and a millinewton. These cover that, with room to spare.
const length_slack = 0.005
const force_slack = 0.005

// A hole that's this near a clear space is rounded onto its edge, and so touches it.
const touching = 0.0001

// Rounding a hole moves it less than this, so it can't free a strut that's this deep in a space.
const buried = 0.001

data Vector { x: F64, y: F64 }
data Interval { low: F64, high: F64 }

// The ramp at one checked angle. The lift is the struts' moment at their rated temperature, and
// `most_lift` limits it where the ramp has to stay down.
data Pose { cos: F64, sin: F64, weight_moment: F64, most_lift: F64 }

// How far each hole lands from its mark.
data Drift { van: Vector, ramp: Vector }

// A design has to do well in every trial, so any one of them gives a bound.
data Trial { pose: Pose, drift: Drift }

// A clear space, grown by the strut's radius.
data Space { center: Vector, half_size: Vector }

// A block's two rectangles, each with a circle around it.
data Holes {
  van: Vector,
  van_half_size: Vector,
  van_radius: F64,
  ramp: Vector,
  ramp_half_size: Vector,
  ramp_radius: F64,
}

// All that the bounds need to know about one strut on one ramp.
pub type Bounds {
  hinge: Vector,
  watched: List<Trial>,  // A few rule out most blocks, so the rest wait until they're needed.
  unwatched: List<Trial>,
  spaces: List<Space>,
  lengths: Interval,  // This leaves out the margins.
  // The weakest and strongest push on any day, as a multiple of the rated one.
  push_scale: Interval,
  push_at_zero: F64,  // The struts' total push is this, less `push_per_mm` for each of its length.
  push_per_mm: F64,
  push_slack: F64,
  seal_friction: F64,
  hinge_friction: F64,
  handle_arm: F64,
}

fn millimeters(micrometers: Int) -> F64 { F64(micrometers) / 1e3 }
fn newton_millimeters(moment: Int) -> F64 { F64(moment) / 1e6 }
fn middle(span: Span) -> F64 { F64(span.0 + span.1) / 2.0 }
fn half_width(span: Span) -> F64 { F64(block.width(span)) / 2.0 }

fn warmth(temperature: Celsius) -> F64 {
  F64(catalog.absolute(temperature)) / F64(catalog.absolute(catalog.rated_temperature))
}

fn share(strength: Strength) -> F64 { F64(strength) / 100.0 }

pub fn Bounds.new(job: Job, strut: Strut) -> Bounds {
  hinge = Vector { x: F64(job.hinge.x), y: F64(job.hinge.y) }
  radius = millimeters(strut.radius())
  margin = job.stroke_margin_mm * geometry.micrometers_per_mm
  count = F64(job.strut_count)
  stroke = millimeters(strut.extended() - strut.compressed())
  push_per_mm = count * F64(strut.compressed_n - strut.extended_n) / stroke
  (weakest, strongest) = (share(builds.weakest(job, strut)), share(builds.strongest(strut)))
  push_scale = Interval {
    low: warmth(job.coldest_c) * weakest,
    high: warmth(job.hottest_c) * strongest,
  }

  Bounds {
    hinge,
    watched: trials(job, [job.lowered(), job.stowed()], push_scale),
    unwatched: trials(job, job.checked_angles(), push_scale),
    spaces: job.clear_space.map(space => Space {
      center: Vector { x: middle(space.x) - hinge.x, y: middle(space.y) - hinge.y },
      half_size: Vector { x: half_width(space.x) + radius, y: half_width(space.y) + radius },
    }),
    lengths: Interval {
      low: millimeters(strut.compressed() + margin),
      high: millimeters(strut.extended() - margin),
    },
    push_scale,
    push_at_zero: count * F64(strut.extended_n) + push_per_mm * millimeters(strut.extended()),
    push_per_mm,
    push_slack: count * force_slack / weakest,  // Rounding takes a larger share of a weak push.
    seal_friction: count * F64(strut.friction_n),
    hinge_friction: newton_millimeters(balance.hinge_friction(job)),
    handle_arm: millimeters(balance.handle_arm(job)),
  }
}

// The farthest landings are nearly always the worst, so they're the only ones that are tried.
fn trials(job: Job, angles: [Angle], push_scale: Interval) -> List<Trial> {
  (mark, reach) = (Vector { x: 0.0, y: 0.0 }, F64(job.drill_tolerance_mm))
  var shifts = copy corners(mark, Vector { x: reach, y: reach })[..]
  shifts.dedup()
  drifts = shifts.flat_map(van => shifts.map(ramp => Drift { van, ramp }))
  poses = angles.map(angle => pose(job, angle, push_scale))
  drifts.flat_map(drift => poses.map(pose => Trial { pose, drift }))
}

fn pose(job: Job, angle: Angle, push_scale: Interval) -> Pose {
  weight_moment = newton_millimeters(balance.weight_moment(job, angle))
  spare = weight_moment - newton_millimeters(safety.hold_down_moment(job))
  most_lift = if angle == job.lowered() {
    min(spare / push_scale.low, spare / push_scale.high)
  } else {
    F64.infinity()
  }

  Pose {
    cos: geometry.radians(angle).cos(),
    sin: geometry.radians(angle).sin(),
    weight_moment,
    most_lift,
  }
}

pub fn Bounds.without_hold_down(self) -> Bounds {
  Bounds { ..self, watched: any_lift(@watched), unwatched: any_lift(@unwatched) }
}

fn any_lift(trials: [Trial]) -> List<Trial> {
  trials.map(trial => Trial { ..trial, pose: Pose { ..trial.pose, most_lift: F64.infinity() } })
}

fn Vector.size(self) -> F64 { @dot(self).sqrt() }
fn Vector.plus(self, other: Vector) -> Vector { Vector { x: @x + other.x, y: @y + other.y } }
fn Vector.minus(self, other: Vector) -> Vector { Vector { x: @x - other.x, y: @y - other.y } }
fn Vector.dot(self, other: Vector) -> F64 { @x * other.x + @y * other.y }
fn Vector.cross(self, other: Vector) -> F64 { @x * other.y - @y * other.x }

fn Vector.turned(self, pose: Pose) -> Vector {
  Vector { x: @x * pose.cos - @y * pose.sin, y: @x * pose.sin + @y * pose.cos }
}

fn Bounds.holes(self, block: Block) -> Holes {
  van_half_size = Vector { x: half_width(block.x), y: half_width(block.y) }
  ramp_half_size = Vector { x: half_width(block.along), y: half_width(block.above) }
  Holes {
    van: Vector { x: middle(block.x), y: middle(block.y) }.minus(@hinge),
    van_half_size,
    van_radius: van_half_size.size(),
    ramp: Vector { x: middle(block.along), y: middle(block.above) },
    ramp_half_size,
    ramp_radius: ramp_half_size.size() + length_slack,
  }
}

fn Holes.moved(self, drift: Drift) -> Holes {
  Holes { ..self, van: @van.plus(drift.van), ramp: @ramp.plus(drift.ramp) }
}

// These are the farthest that each hole could be from the hinge.
fn Holes.van_reach(self) -> F64 { @van.size() + @van_radius }
fn Holes.ramp_reach(self) -> F64 { @ramp.size() + @ramp_radius }

// Returns how much a millimeter matters on the van, against one on the ramp. The hole that's nearer
// the hinge decides the lever arm, though both decide the length.
pub fn Bounds.van_weight(self, block: Block) -> F64 {
  holes = @holes(block)
  ((holes.ramp_reach() + 1.0) / (holes.van_reach() + 1.0)).clamp(0.125, 8.0)
}

// Returns a force that's no more than the worst hand force of any safe design in the block. Returns
// none if the block is seen to have no safe design whose worst force is below `limit`.
pub fn Bounds.least_force(self, block: Block, limit: F64) -> F64? {
  if @lengths.low > @lengths.high { return none }

  holes = @holes(block)
  var least = 0.0
  for trial in @watched {
    least = max(least, @least_force_in(holes, trial))
    if least >= limit { return none }
  }

  least
}

// If some trial rules the block out, starts to watch it and returns true.
pub fn Bounds.learn_to_skip(edit self, block: Block, limit: F64) -> Bool {
  holes = @holes(block)
  worst = @unwatched.find_max_by(trial => @least_force_in(holes, trial)) else return false
  if @least_force_in(holes, @unwatched[worst]) < limit { return false }
  @watched.push(@unwatched.swap_remove(worst))
  true
}

// This is infinite if every pair of holes breaks a rule in this trial.
fn Bounds.least_force_in(self, marks: Holes, trial: Trial) -> F64 {
  (holes, pose) = (marks.moved(trial.drift), trial.pose)
  ramp = holes.ramp.turned(pose)
  length = ramp.minus(holes.van).size()
  play = holes.van_radius + holes.ramp_radius
  if length + play < @lengths.low or length - play > @lengths.high { return F64.infinity() }

  if @spaces.any(space => space.is_entered(holes, ramp, pose)) { return F64.infinity() }

  weakest = @push_at_zero - @push_per_mm * min(length + play, @lengths.high) - @push_slack
  strongest = @push_at_zero - @push_per_mm * max(length - play, @lengths.low) + @push_slack
  arm = holes.lever_arms(ramp, length)
  least_lift = min(arm.low * weakest, arm.low * strongest)
  most_lift = min(max(arm.high * weakest, arm.high * strongest), pose.most_lift)
  if least_lift > most_lift { return F64.infinity() }

  // The hand's moment is convex in the lift. It bends only where the lift is zero, and where the
  // coldest and hottest days are equally far from balance.
  friction_share = @seal_friction / strongest
  balanced = 2.0 * pose.weight_moment / (@push_scale.low + @push_scale.high)
  moment = min(
    @hand_moment(pose, balanced.clamp(least_lift, most_lift), friction_share),
    @hand_moment(pose, F64(0).clamp(least_lift, most_lift), friction_share),
  )

  // The exact push is rounded at each temperature, so the slack grows with the lever arm.
  (moment - @push_slack * max(-arm.low, arm.high)) / @handle_arm - force_slack
}

fn Bounds.hand_moment(self, pose: Pose, lift: F64, friction_share: F64) -> F64 {
  cold = pose.weight_moment - lift * @push_scale.low
  hot = pose.weight_moment - lift * @push_scale.high
  max(cold.abs(), hot.abs()) + lift.abs() * friction_share + @hinge_friction
}

// Returns true if the strut is too deep in the space for any of the holes to get it out.
fn Space.is_entered(self, holes: Holes, ramp: Vector, pose: Pose) -> Bool {
  (cos, sin, half) = (pose.cos.abs(), pose.sin.abs(), holes.ramp_half_size)
  @stops_every_strut(holes, pose)
    or @covers(holes.van, holes.van_half_size)
    or @covers(ramp, Vector { x: half.x * cos + half.y * sin, y: half.x * sin + half.y * cos })
}

// Seen from either end of a strut, the space casts a convex shadow. So if it stops each strut that
// joins two corners, it stops all those between them.
fn Space.stops_every_strut(self, holes: Holes, pose: Pose) -> Bool {
  corners(holes.ramp, holes.ramp_half_size).all(ramp => {
    corners(holes.van, holes.van_half_size).all(van => @depth(van, ramp.turned(pose)) > buried)
  })
}

fn corners(center: Vector, half_size: Vector) -> [Vector; 4] {
  (left, right) = (center.x - half_size.x, center.x + half_size.x)
  (bottom, top) = (center.y - half_size.y, center.y + half_size.y)
  [
    Vector { x: left, y: bottom },
    Vector { x: right, y: top },
    Vector { x: left, y: top },
    Vector { x: right, y: bottom },
  ]
}

// Returns true if all of a rectangle is in the space, or on its edge.
fn Space.covers(self, center: Vector, half_size: Vector) -> Bool {
  offset = center.minus(@center)
  offset.x.abs() + half_size.x <= @half_size.x + touching
    and offset.y.abs() + half_size.y <= @half_size.y + touching
}

// Returns how far a segment would have to shift to leave the space. It's negative if it's outside.
fn Space.depth(self, from: Vector, to: Vector) -> F64 {
  (start, end) = (from.minus(@center), to.minus(@center))
  sideways = @half_size.x - max(min(start.x, end.x), -max(start.x, end.x))
  upright = @half_size.y - max(min(start.y, end.y), -max(start.y, end.y))
  straight = min(sideways, upright)
  line = end.minus(start)
  if straight < 0.0 or line.size() == 0.0 { return straight }
  reach = @half_size.x * line.y.abs() + @half_size.y * line.x.abs()
  min(straight, (reach - start.cross(end).abs()) / line.size())
}

// Returns the range of the strut's lever arm, given the middle ramp hole and its length there.
fn Holes.lever_arms(self, ramp: Vector, length: F64) -> Interval {
  // The strut's line goes through both holes. The exact arm can be a little longer, since it's
  // divided by a length that was rounded down.
  play = @van_radius + @ramp_radius
  shortest_strut = length - play
  longest = min(@van_reach(), @ramp_reach()) * (1.0 + length_slack / max(shortest_strut, 1.0))
  if shortest_strut <= 0.0 { return Interval { low: -longest, high: longest } }

  // Moving one hole swings the strut about the other, and that moves the line past the hinge in
  // proportion to how far along it the hinge is. `bend` covers the terms of the second order.
  line = ramp.minus(@van)
  arm = @van.cross(ramp) / length
  swing = (@van_radius * ramp.dot(line).abs() + @ramp_radius * @van.dot(line).abs()) / length
  bend = @van_radius * @ramp_radius + arm.abs() * play * play / (2.0 * shortest_strut)
  change = (swing + bend + longest * length_slack) / shortest_strut + length_slack
  Interval { low: max(arm - change, -longest), high: min(arm + change, longest) }
}
