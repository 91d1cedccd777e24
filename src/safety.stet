// The rules that a placement has to keep. A Design is a placement that keeps them in every build.
import ./balance { Placement }
import ./builds { is_landing, is_strength }
import ./catalog { Strength }
import ./geometry { Angle, micrometers_per_mm }
import ./job { Job, Span, is_checked }
import ./unrounded

// They're checked in this order.
pub type Rule = inside_areas | within_stroke | out_of_clear_space | stays_down

// Only `approve` makes one of these, and only one of these can be printed.
pub type Design { pub readonly job: Job, pub readonly placement: Placement }
  claim has_holes_in_areas(@job, @placement, @job.drill_tolerance_mm)
  claim every landing: Placement {
    if is_landing(@job, @placement, landing) { keeps_every_rule(@job, landing) }
  }

// Says that each hole is inside one area, and at least `spare` millimeters from its edges.
spec fn has_holes_in_areas(job: Job, placement: Placement, spare: Int) -> Bool {
  (van, ramp) = (placement.van_hole, placement.ramp_hole)
  (any area in job.van_areas {
    is_inside(van.x, area.x, spare) and is_inside(van.y, area.y, spare)
  })
    and any area in job.ramp_areas {
      is_inside(ramp.along, area.along, spare) and is_inside(ramp.above, area.above, spare)
    }
}

spec fn is_inside(position: Int, span: Span, spare: Int) -> Bool {
  span.0 <= position - spare and position + spare <= span.1
}

spec fn never_reaches_its_ends(job: Job, placement: Placement) -> Bool {
  margin = job.stroke_margin_mm * 1000
  every angle: Angle {
    if is_checked(job, angle) {
      placement.axis(job, angle).length() >= placement.strut.compressed_mm.units * 100 + margin
        and placement.axis(job, angle).length() <= placement.strut.extended_mm.units * 100 - margin
    }
  }
}

spec fn never_enters_clear_space(job: Job, placement: Placement) -> Bool {
  radius = placement.strut.diameter_mm.units * 50
  every angle: Angle {
    if is_checked(job, angle) {
      every space in job.clear_space {
        geometry.rod_stays_out(placement.axis(job, angle), radius, space.rectangle())
      }
    }
  }
}

// At every temperature and strength, the hand has to lift the lowered ramp, with at least the job's
// margin.
spec fn never_rises_when_lowered(job: Job, placement: Placement) -> Bool {
  every temperature in job.coldest_c..=job.hottest_c, strength: Strength {
    if is_strength(job, placement.strut, strength)
        and balance.hand_forces(
          job,
          placement,
          job.lowered(),
          temperature,
          strength,
        ) returns forces {
      forces.motion() != :rises and forces.raising >= job.hold_down_n * 1000
    }
  }
}

// That's still so once the hinge and the seals have worn until they have no friction. Whatever the
// margin, there's at least 0.05 N·m to spare, and 0.001 N·m when nothing is rounded.
spec fn is_held_down_without_friction(job: Job, placement: Placement) -> Bool {
  every temperature in job.coldest_c..=job.hottest_c, strength: Strength {
    if is_strength(job, placement.strut, strength)
        and balance.net_moment(
          job,
          placement,
          job.lowered(),
          temperature,
          strength,
        ) returns moment {
      moment >= job.hold_down_n * 1000 * balance.handle_arm(job) and moment >= 50_000_000
    }
  } and is_held_down_unrounded(job, placement)
}

spec fn is_held_down_unrounded(job: Job, placement: Placement) -> Bool {
  every temperature in job.coldest_c..=job.hottest_c, strength: Strength {
    if is_strength(job, placement.strut, strength)
        and unrounded.Moments.new(job, placement) returns moments {
      moments.net(temperature, strength) >= 1_000_000
    }
  }
}

spec fn keeps_every_rule(job: Job, landing: Placement) -> Bool {
  has_holes_in_areas(job, landing, 0)
    and never_reaches_its_ends(job, landing)
    and never_enters_clear_space(job, landing)
    and is_held_down_without_friction(job, landing)
    and never_rises_when_lowered(job, landing)
}

pub spec fn is_safe(job: Job, marked: Placement) -> Bool {
  has_holes_in_areas(job, marked, job.drill_tolerance_mm) and every landing: Placement {
    if is_landing(job, marked, landing) { keeps_every_rule(job, landing) }
  }
}

pub fn approve(job: Job, placement: Placement) -> Design {
  claim succeeds == is_safe(job, placement)
  claim if succeeds { result.job == job and result.placement == placement }

  if first_broken_rule(job, placement) is some(rule) { fail rule }
  Design { job, placement }
}

// Returns the first rule that any build breaks.
pub fn first_broken_rule(job: Job, marked: Placement) -> Rule? {
  claim (result is none) == is_safe(job, marked)

  // The reason that a strut has no design is worked out from this order.
  claim if not has_holes_in_areas(job, marked, job.drill_tolerance_mm) {
    result == :inside_areas
  } else if any landing: Placement {
    is_landing(job, marked, landing) and not never_reaches_its_ends(job, landing)
  } {
    result == :within_stroke
  } else if any landing: Placement {
    is_landing(job, marked, landing) and not never_enters_clear_space(job, landing)
  } {
    result == :out_of_clear_space
  } else if any landing: Placement {
    is_landing(job, marked, landing) and not is_held_down_without_friction(job, landing)
  } {
    result == :stays_down
  } else {
    result is none
  }

  if not is_inside_areas(job, marked) { return :inside_areas }
  landings = builds.landings(job, marked)
  if not landings.all(landing => is_within_stroke(job, landing)) { return :within_stroke }

  // A strut that keeps within its stroke has a push when the ramp is lowered.
  prove every landing in landings { balance.reaches(job, landing, job.lowered()) }
  if not landings.all(landing => is_out_of_clear_space(job, landing)) { return :out_of_clear_space }
  if not landings.all(landing => stays_down(job, landing)) { return :stays_down }
  none
}

fn is_inside_areas(job: Job, marked: Placement) -> Bool {
  claim result == has_holes_in_areas(job, marked, job.drill_tolerance_mm)

  job.van_areas.any(area => area.holds(marked.van_hole, job.drill_tolerance_mm))
    and job.ramp_areas.any(area => area.holds(marked.ramp_hole, job.drill_tolerance_mm))
}

fn is_within_stroke(job: Job, placement: Placement) -> Bool {
  claim result == never_reaches_its_ends(job, placement)

  margin = job.stroke_margin_mm * micrometers_per_mm
  shortest = placement.strut.compressed() + margin
  longest = placement.strut.extended() - margin
  job.checked_angles().all(angle => shortest <= placement.axis(job, angle).length() <= longest)
}

fn is_out_of_clear_space(job: Job, placement: Placement) -> Bool {
  claim result == never_enters_clear_space(job, placement)

  job.checked_angles().all(angle => {
    axis = placement.axis(job, angle)
    job.clear_space.all(space => axis.clears(placement.strut.radius(), space.rectangle()))
  })
}

fn stays_down(job: Job, placement: Placement) -> Bool {
  require balance.reaches(job, placement, job.lowered())
  claim result == is_held_down_without_friction(job, placement)
  claim if result { never_rises_when_lowered(job, placement) }

  least_holding_moment(job, placement) >= hold_down_moment(job)
    and stays_down_unrounded(job, placement)
}

// This is 0.001 N·m. Floats can misplace a hole by 2e-11 mm, which is worth less than half of that
// to the strongest and stiffest struts that a catalog may have.
const float_allowance = 1_000_000

fn stays_down_unrounded(job: Job, placement: Placement) -> Bool {
  require balance.reaches(job, placement, job.lowered())
  claim result == is_held_down_unrounded(job, placement)

  unrounded.Moments(job, placement).least_net(job, placement.strut) >= float_allowance
}

// Returns what holds the lowered ramp down, at the temperature and strength that leave the least.
//
// Friction gets no credit here, since it fades with wear and vibration. The weakest push is checked
// too, for a ramp that's held down by its struts and not by its weight.
pub fn least_holding_moment(job: Job, placement: Placement) -> Int {
  require balance.reaches(job, placement, job.lowered())
  claim every temperature in job.coldest_c..=job.hottest_c, strength: Strength {
    if is_strength(job, placement.strut, strength)
        and balance.net_moment(
          job,
          placement,
          job.lowered(),
          temperature,
          strength,
        ) returns moment {
      moment >= result
    }
  }

  (low, high) = builds.extreme_conditions(job, placement.strut)
  cold = balance.net_moment(job, placement, job.lowered(), low.temperature, low.strength)
  hot = balance.net_moment(job, placement, job.lowered(), high.temperature, high.strength)

  prove every temperature in job.coldest_c..=job.hottest_c, strength in low.strength..=high.strength {
    if balance.net_moment(job, placement, job.lowered(), temperature, strength) returns moment {
      moment >= min(cold, hot)
    }
  } by {
    balance.extremes_bound_the_moment(
      job,
      placement,
      job.lowered(),
      temperature,
      strength,
      low,
      high,
    )
  }

  min(cold, hot)
}

// This is 0.05 N·m, which is more than rounding can add to the net moment of a van's ramp.
const rounding_allowance = 50_000_000

// The least moment that has to hold the lowered ramp down.
pub fn hold_down_moment(job: Job) -> Int {
  max(job.hold_down_n * 1000 * balance.handle_arm(job), rounding_allowance)
}
