// A second calculation of the ramp, for the tests to judge the program by. It reads the program's
// records, but mustn't call its functions, or one slip would change both.
//
// It works in floats, from the work that each force does as the ramp turns. The units are
// millimeters, newtons and radians.
import math { pi }
import /src/catalog { Strut }
import /src/job { Job, RampSpot, Span, VanArea, VanSpot }
import /src/safety { Rule }

pub data Holes { van: VanSpot, ramp: RampSpot }

// The ramp at one checked angle, which is in tenths of a degree.
pub data Pose { angle: Int, cos: F64, sin: F64 }

// The program rounds to micrometers and millinewtons, so its figure may be anywhere in this range.
pub data Estimate { low: F64, high: F64 }

// What the program should find in one pose, on one day. `holding` leaves out friction.
pub data Forces { raising: Estimate, lowering: Estimate, holding: Estimate }

// How to judge a placement that's within the program's rounding of a limit.
pub type Doubt = refuse | allow

pub type Model { job: Job, pub readonly strut: Strut, pub readonly poses: List<Pose> }

data Vector { x: F64, y: F64 }

// A position is rounded along both axes, and a length is then rounded down.
const length_error = 0.002
const force_error = 0.001

// README.md promises this moment, even to a job that asks for none.
const least_hold_down = 50.0

pub fn Model.new(job: Job, strut: Strut) -> Model {
  (lowered, stowed) = (job.lowered_deg.units, job.stowed_deg.units)
  var angles: List<Int> = [lowered]
  for degrees in -90..=180 {
    if lowered < degrees * 10 < stowed { angles.push(degrees * 10) }
  }

  angles.push(stowed)
  poses = angles.map(angle => {
    turn = F64(angle) * pi / 1800.0
    Pose { angle, cos: turn.cos(), sin: turn.sin() }
  })

  Model { job, strut, poses }
}

fn within(value: F64, error: F64) -> Estimate {
  Estimate { low: value - error, high: value + error }
}

pub fn Estimate.unrounded(self) -> F64 { (@low + @high) / 2.0 }

pub fn Estimate.abs(self) -> Estimate {
  Estimate { low: max(max(@low, -@high), 0.0), high: max(-@low, @high) }
}

pub fn Estimate.max(self, other: Estimate) -> Estimate {
  Estimate { low: max(@low, other.low), high: max(@high, other.high) }
}

pub fn Estimate.min(self, other: Estimate) -> Estimate {
  Estimate { low: min(@low, other.low), high: min(@high, other.high) }
}

fn Estimate.reaches(self, limit: F64, doubt: Doubt) -> Bool {
  (if doubt == :allow { @high } else { @low }) >= limit
}

// Returns where a spot on the ramp is, from the hinge. It moves by (-y, x) for each radian.
fn Pose.place(self, spot: RampSpot) -> Vector {
  (along, above) = (F64(spot.along), F64(spot.above))
  Vector { x: along * @cos - above * @sin, y: along * @sin + above * @cos }
}

// Returns the way from the van's hole to the ramp's.
fn Model.rod(self, holes: Holes, pose: Pose) -> Vector {
  tip = pose.place(holes.ramp)
  Vector { x: tip.x + F64(@job.hinge.x - holes.van.x), y: tip.y + F64(@job.hinge.y - holes.van.y) }
}

fn Vector.size(self) -> F64 { (@x * @x + @y * @y).sqrt() }
fn Model.extended(self) -> F64 { F64(@strut.extended_mm.units) / 10.0 }
fn Model.compressed(self) -> F64 { F64(@strut.compressed_mm.units) / 10.0 }

pub fn Model.length(self, holes: Holes, pose: Pose) -> Estimate {
  within(@rod(holes, pose).size(), length_error)
}

pub fn Model.forces(self, holes: Holes, pose: Pose, celsius: Int, percent: Int = 100) -> Forces {
  (tip, rod) = (pose.place(holes.ramp), @rod(holes, pose))
  length = rod.size()
  growth = (rod.y * tip.x - rod.x * tip.y) / length
  stiffness = F64(@strut.compressed_n - @strut.extended_n) / (@extended() - @compressed())
  scale = (F64(celsius) + 273.15) / 293.15 * F64(percent) / 100.0
  push = (F64(@strut.compressed_n) - stiffness * (length - @compressed())) * scale
  (count, drag) = (F64(@job.strut_count), F64(@strut.friction_n))

  // A short strut swings further when its end is rounded.
  growth_error = length_error * (1.0 + tip.size() / length)
  push_error = stiffness * scale * length_error + (1.0 + scale) * force_error
  error = count * ((push.abs() + drag) * growth_error + push_error * growth.abs())
  @at_handle(pose, count * push * growth, count * drag * growth.abs(), error)
}

pub fn Model.unaided_forces(self, pose: Pose) -> Forces { @at_handle(pose, 0.0, 0.0, 0.0) }

// The hand does the work that's left. The arguments are the struts' work for each radian.
fn Model.at_handle(self, pose: Pose, gas: F64, seals: F64, strut_error: F64) -> Forces {
  weight = F64(@job.mass_kg.units) / 1000.0 * 9.80665
  climb = pose.place(@job.center_of_mass).x
  travel = pose.place(@job.handle).size()
  holding = (weight * climb - gas) / travel
  lost = (seals + F64(@job.hinge_friction_nm.units)) / travel
  ramp_error = (weight + holding.abs() + lost) * length_error + climb.abs() * force_error
  error = (strut_error + ramp_error) / travel + force_error
  Forces {
    raising: within(holding + lost, error),
    lowering: within(holding - lost, error),
    holding: within(holding, error),
  }
}

pub fn Forces.largest(self) -> Estimate { @raising.abs().max(@lowering.abs()) }

pub fn Model.worst_force_at(self, holes: Holes, pose: Pose) -> Estimate {
  cold = @forces(holes, pose, @job.coldest_c)
  cold.largest().max(@forces(holes, pose, @job.hottest_c).largest())
}

// Returns the least and the greatest percentage of the catalog's push that a strut may have.
pub fn Model.percents(self) -> (Int, Int) {
  tolerance = @strut.tolerance_pct else 0
  (100 - tolerance - @job.gas_loss_pct, 100 + tolerance)
}

// Returns the forces with each of those pushes, on the coldest day and on the hottest.
pub fn Model.extreme_forces(self, holes: Holes, pose: Pose) -> [Forces; 4] {
  (weak, strong) = @percents()
  [
    @forces(holes, pose, @job.coldest_c, weak),
    @forces(holes, pose, @job.coldest_c, strong),
    @forces(holes, pose, @job.hottest_c, weak),
    @forces(holes, pose, @job.hottest_c, strong),
  ]
}

// Returns true if something is so wherever the drill lands.
pub fn Model.every_landing(self, marks: Holes, is_so: fn(Holes) -> Bool) -> Bool {
  @every_landing_by(1, marks, is_so)
}

pub fn Model.every_farthest_landing(self, marks: Holes, is_so: fn(Holes) -> Bool) -> Bool {
  @every_landing_by(max(2 * @job.drill_tolerance_mm, 1), marks, is_so)
}

fn Model.every_landing_by(self, step: Int, marks: Holes, is_so: fn(Holes) -> Bool) -> Bool {
  off = @job.drill_tolerance_mm
  for x in marks.van.x - off..=marks.van.x + off by step {
    for y in marks.van.y - off..=marks.van.y + off by step {
      for along in marks.ramp.along - off..=marks.ramp.along + off by step {
        for above in marks.ramp.above - off..=marks.ramp.above + off by step {
          holes = Holes { van: VanSpot { x, y }, ramp: RampSpot { along, above } }
          if not is_so(holes) { return false }
        }
      }
    }
  }

  true
}

pub fn Model.landings(self, marks: Holes) -> List<Holes> {
  var all = List<Holes>()
  _ = @every_landing(marks, holes => {
    all.push(holes)
    true
  })

  all
}

// Returns the largest that a figure gets during the swing.
pub fn Model.peak(self, figure: fn(Pose) -> Estimate) -> Estimate {
  var peak = figure(@poses[0])
  for pose in @poses { peak = peak.max(figure(pose)) }
  peak
}

// Returns the stroke that's left before the strut bottoms out, and before it's fully extended.
fn Model.spare_stroke_at(self, holes: Holes, pose: Pose) -> (Estimate, Estimate) {
  length = @rod(holes, pose).size()
  (within(length - @compressed(), length_error), within(@extended() - length, length_error))
}

// The same, at their least during the swing.
pub fn Model.spare_stroke(self, holes: Holes) -> (Estimate, Estimate) {
  var least = @spare_stroke_at(holes, @poses[0])
  for pose in @poses {
    (inward, outward) = @spare_stroke_at(holes, pose)
    least = (least.0.min(inward), least.1.min(outward))
  }

  least
}

pub fn Model.fits_stroke(self, holes: Holes, pose: Pose, doubt: Doubt) -> Bool {
  (inward, outward) = @spare_stroke_at(holes, pose)
  inward.min(outward).reaches(F64(@job.stroke_margin_mm), doubt)
}

// Returns the first and last fractions of a move that are within `radius` of `span`.
fn crossing(start: Int, move: F64, span: Span, radius: F64) -> (F64, F64) {
  (low, high) = (F64(span.0 - start) - radius, F64(span.1 - start) + radius)
  if move == 0.0 {
    return if low <= 0.0 <= high { (0.0, 1.0) } else { (1.0, 0.0) }
  }

  (min(low / move, high / move), max(low / move, high / move))
}

fn Model.enters(self, holes: Holes, pose: Pose, space: VanArea, doubt: Doubt) -> Bool {
  extra = if doubt == :refuse { length_error } else { -length_error }
  radius = F64(@strut.diameter_mm.units) / 20.0 + extra
  rod = @rod(holes, pose)
  across = crossing(holes.van.x, rod.x, space.x, radius)
  up = crossing(holes.van.y, rod.y, space.y, radius)
  max(max(across.0, up.0), 0.0) <= min(min(across.1, up.1), 1.0)
}

pub fn Model.is_clear(self, holes: Holes, pose: Pose, doubt: Doubt) -> Bool {
  not @job.clear_space.any(space => @enters(holes, pose, space, doubt))
}

// Returns what holds the lowered ramp down, on the day and with the push that leave the least.
pub fn Model.least_holding(self, holes: Holes) -> Estimate {
  [a, b, c, d] = @extreme_forces(holes, @poses[0])
  a.holding.min(b.holding).min(c.holding).min(d.holding)
}

// Rounding may use up some of the margin, but is no excuse for a ramp that rises.
pub fn Model.stays_down(self, holes: Holes, doubt: Doubt) -> Bool {
  travel = @poses[0].place(@job.handle).size()
  @extreme_forces(holes, @poses[0]).all(forces => forces.holding.unrounded() > 0.0)
    and @least_holding(holes).reaches(max(F64(@job.hold_down_n), least_hold_down / travel), doubt)
}

fn is_in(value: Int, span: Span) -> Bool { span.0 <= value <= span.1 }

fn Model.lands_in(self, mark: Int, span: Span) -> Bool {
  is_in(mark - @job.drill_tolerance_mm, span) and is_in(mark + @job.drill_tolerance_mm, span)
}

// Returns the names of the first areas that hold all the landings of each hole.
pub fn Model.areas(self, marks: Holes) -> (Text, Text)? {
  van = try @job.van_areas.first_where(area => {
    @lands_in(marks.van.x, area.x) and @lands_in(marks.van.y, area.y)
  })

  ramp = try @job.ramp_areas.first_where(area => {
    @lands_in(marks.ramp.along, area.along) and @lands_in(marks.ramp.above, area.above)
  })

  (van.name, ramp.name)
}

pub fn Model.keeps(self, marks: Holes, rule: Rule, doubt: Doubt) -> Bool {
  match rule {
    :inside_areas => @areas(marks) is not none
    :within_stroke =>
      @every_landing(marks, holes => { @poses.all(pose => @fits_stroke(holes, pose, doubt)) })
    :out_of_clear_space =>
      @every_landing(marks, holes => { @poses.all(pose => @is_clear(holes, pose, doubt)) })
    :stays_down => @every_landing(marks, holes => @stays_down(holes, doubt))
  }
}

pub fn Model.first_broken_rule(self, marks: Holes, doubt: Doubt) -> Rule? {
  for rule in [Rule.inside_areas, :within_stroke, :out_of_clear_space, :stays_down] {
    if not @keeps(marks, rule, doubt) { return rule }
  }

  none
}
