// The worst that any build of a design does, at any of the job's temperatures. The swing module
// describes just the one build that's exactly as marked.
import ./balance { HandForces, Placement }
import ./builds { is_landing, is_strength }
import ./catalog { Strength }
import ./geometry { Angle }
import ./hold_down
import ./job { Celsius, Job, is_checked }
import ./safety { Design }

// What the workshop has to know about a design, though it keeps every rule.
pub type Warning = no_lighter | falls_when_stowed

pub data Handling {
  force: Int,            // This is what the search makes small.
  hardest_angle: Angle,  // The lowest at which some build needs that force.
  rises_from: Angle?,
  falls_up_to: Angle?,
  warnings: List<Warning>,
}

// The stroke that's left at each end, and what holds the lowered ramp down without friction.
pub data LeastMargins { to_bottom: Int, to_full: Int, holding_moment: Int }

data WorstAtAngle { angle: Angle, force: Int, can_rise: Bool, can_fall: Bool }

spec fn can_happen(design: Design, landing: Placement, temperature: Int, strength: Int) -> Bool {
  is_landing(design.job, design.placement, landing)
    and is_strength(design.job, design.placement.strut, strength)
    and design.job.coldest_c <= temperature <= design.job.hottest_c
}

// Returns none if the strut can't reach that far.
fn forces_of(
  design: Design,
  landing: Placement,
  angle: Angle,
  temperature: Celsius,
  strength: Strength,
) -> HandForces? {
  if not balance.reaches(design.job, landing, angle) { return none }
  balance.hand_forces(design.job, landing, angle, temperature, strength)
}

// Says that some build needs just these forces at that angle, on some day.
spec fn can_need(design: Design, angle: Angle, needed: HandForces) -> Bool {
  any landing: Placement, temperature: Celsius, strength: Strength {
    can_happen(design, landing, temperature, strength)
      and forces_of(design, landing, angle, temperature, strength) == needed
  }
}

// One landing's forces with the weakest push, and with the strongest.
data Extremes { weak: HandForces, strong: HandForces }

spec fn Extremes.enclose(self, forces: HandForces) -> Bool {
  balance.is_between(forces.raising, @weak.raising, @strong.raising)
    and balance.is_between(forces.lowering, @weak.lowering, @strong.lowering)
}

fn Extremes.new(design: Design, landing: Placement, angle: Angle) -> Extremes {
  claim if is_landing(design.job, design.placement, landing) {
    can_need(design, angle, result.weak) and can_need(design, angle, result.strong)
  }

  claim every temperature in design.job.coldest_c..=design.job.hottest_c, strength: Strength {
    if is_strength(design.job, landing.strut, strength)
        and forces_of(design, landing, angle, temperature, strength) is some(forces) {
      result.enclose(forces)
    }
  } by {
    (low, high) = builds.extreme_conditions(design.job, landing.strut)
    balance.extremes_bound_the_forces(design.job, landing, angle, temperature, strength, low, high)
  }

  (low, high) = builds.extreme_conditions(design.job, landing.strut)
  weak = forces_of(design, landing, angle, low.temperature, low.strength)
    else panic("every build stays within its stroke")
  strong = forces_of(design, landing, angle, high.temperature, high.strength)
    else panic("every build stays within its stroke")
  Extremes { weak, strong }
}

fn all_extremes(design: Design, angle: Angle) -> List<Extremes> {
  claim every one in result {
    can_need(design, angle, one.weak) and can_need(design, angle, one.strong)
  }

  claim every needed: HandForces {
    if can_need(design, angle, needed) {
      any one in result { one.enclose(needed) }
    }
  }

  landings = builds.landings(design.job, design.placement)
  extremes = landings.map(landing => Extremes(design, landing, angle))

  prove every landing: Placement, temperature: Celsius, strength: Strength {
    if can_happen(design, landing, temperature, strength)
        and forces_of(design, landing, angle, temperature, strength) is some(forces) {
      landings.has(landing) and any one in extremes { one.enclose(forces) }
    }
  }

  extremes
}

pub spec fn needs_at_most(design: Design, angle: Angle, force: Int) -> Bool {
  every needed: HandForces {
    if can_need(design, angle, needed) {
      needed.raising.abs() <= force and needed.lowering.abs() <= force
    }
  }
}

spec fn some_build_rises(design: Design, angle: Angle) -> Bool {
  any needed: HandForces { can_need(design, angle, needed) and needed.raising < 0 }
}

pub spec fn some_build_falls(design: Design, angle: Angle) -> Bool {
  any needed: HandForces { can_need(design, angle, needed) and needed.lowering > 0 }
}

fn worst_at(design: Design, angle: Angle) -> WorstAtAngle {
  claim result.angle == angle
  claim needs_at_most(design, angle, result.force)
    and not needs_at_most(design, angle, result.force - 1)
  claim result.can_rise == some_build_rises(design, angle)
  claim result.can_fall == some_build_falls(design, angle)

  extremes = all_extremes(design, angle)
  force = extremes.map(one => max(one.weak.largest(), one.strong.largest())).max()
    else panic("a hole can land on its mark")
  WorstAtAngle {
    angle,
    force,
    can_rise: extremes.any(one => one.weak.motion() == :rises or one.strong.motion() == :rises),
    can_fall: extremes.any(one => one.weak.motion() == :falls or one.strong.motion() == :falls),
  }
}

pub fn handling(design: Design) -> Handling {
  // No build needs more than the force, and the hardest angle is the lowest at which one needs it.
  claim every angle: Angle {
    if is_checked(design.job, angle) { needs_at_most(design, angle, result.force) }
  }

  claim is_checked(design.job, result.hardest_angle)
    and not needs_at_most(design, result.hardest_angle, result.force - 1)
  claim every angle: Angle {
    if is_checked(design.job, angle) and angle < result.hardest_angle {
      needs_at_most(design, angle, result.force - 1)
    }
  }

  claim if result.rises_from is some(from) {
    is_checked(design.job, from) and some_build_rises(design, from)
  }

  claim every angle: Angle {
    if is_checked(design.job, angle) and some_build_rises(design, angle) {
      result.rises_from is some(from) and from <= angle
    }
  }

  claim if result.falls_up_to is some(to) {
    is_checked(design.job, to) and some_build_falls(design, to)
  }

  claim every angle: Angle {
    if is_checked(design.job, angle) and some_build_falls(design, angle) {
      result.falls_up_to is some(to) and angle <= to
    }
  }

  claim result.warnings.has(:falls_when_stowed)
    == some_build_falls(design, design.job.stowed_deg.units)

  by_angle = design.job.checked_angles().map(angle => worst_at(design, angle))
  hardest = by_angle.max_by(one => one.force) else panic("both ends of the swing are checked")
  falls_up_to = by_angle.last_where(one => one.can_fall)?.angle
  var warnings = List<Warning>()
  if hardest.force >= balance.worst_unaided_force(design.job) { warnings.push(:no_lighter) }
  if falls_up_to == design.job.stowed() { warnings.push(:falls_when_stowed) }
  Handling {
    force: hardest.force,
    hardest_angle: hardest.angle,
    rises_from: by_angle.first_where(one => one.can_rise)?.angle,
    falls_up_to,
    warnings,
  }
}

pub fn least_margins(design: Design) -> LeastMargins {
  claim every landing: Placement, angle: Angle {
    if is_landing(design.job, design.placement, landing) and is_checked(design.job, angle) {
      landing.strut.compressed_mm.units * 100 + result.to_bottom
        <= landing.axis(design.job, angle).length()
        <= landing.strut.extended_mm.units * 100 - result.to_full
    }
  }

  claim every landing: Placement, temperature: Celsius, strength: Strength {
    if can_happen(design, landing, temperature, strength)
        and balance.net_moment(
          design.job,
          landing,
          design.job.lowered(),
          temperature,
          strength,
        ) returns moment {
      moment >= result.holding_moment
    }
  }

  (job, strut) = (design.job, design.placement.strut)
  landings = builds.landings(job, design.placement)
  ranges = landings.map(landing => landing.length_range(job))
  shortest = ranges.map(range => range.0).min() else panic("a hole can land on its mark")
  longest = ranges.map(range => range.1).max() else panic("a hole can land on its mark")
  holding_moment = landings.map(landing => hold_down.least_moment(job, landing)).min()
    else panic("a hole can land on its mark")
  LeastMargins {
    to_bottom: shortest - strut.compressed(),
    to_full: strut.extended() - longest,
    holding_moment,
  }
}
