// The rules that a placement has to keep. A Design is a placement that keeps them in every build.
import ./balance { Placement }
import ./builds { is_landing }
import ./geometry { Angle, micrometers_per_mm }
import ./hold_down
import ./job { Job, Span, is_checked }

// They're checked in this order.
pub type Rule = inside_areas | within_stroke | out_of_clear_space | stays_down

// Only `approve` makes one of these, and only one of these can be printed.
pub type Design { pub readonly job: Job, pub readonly placement: Placement }
  claim has_holes_in_areas(@job, @placement, @job.drill_tolerance_mm)
  claim every landing: Placement {
    if is_landing(@job, @placement, landing) { keeps_every_rule(@job, landing) }
  }

// Says that each hole is inside one area, and at least `spare` millimeters from its edges.
spec fn has_holes_in_areas(job: Job, placement: Placement, spare: Int) -> Bool {
  (van, ramp) = (placement.van_hole, placement.ramp_hole)
  (any area in job.van_areas {
    is_inside(van.x, area.x, spare) and is_inside(van.y, area.y, spare)
  })
    and any area in job.ramp_areas {
      is_inside(ramp.along, area.along, spare) and is_inside(ramp.above, area.above, spare)
    }
}

spec fn is_inside(position: Int, span: Span, spare: Int) -> Bool {
  span.0 <= position - spare and position + spare <= span.1
}

spec fn never_reaches_its_ends(job: Job, placement: Placement) -> Bool {
  margin = job.stroke_margin_mm * 1000
  every angle: Angle {
    if is_checked(job, angle) {
      placement.axis(job, angle).length() >= placement.strut.compressed_mm.units * 100 + margin
        and placement.axis(job, angle).length() <= placement.strut.extended_mm.units * 100 - margin
    }
  }
}

spec fn never_enters_clear_space(job: Job, placement: Placement) -> Bool {
  radius = placement.strut.diameter_mm.units * 50
  every angle: Angle {
    if is_checked(job, angle) {
      every space in job.clear_space {
        geometry.rod_stays_out(placement.axis(job, angle), radius, space.rectangle())
      }
    }
  }
}

spec fn keeps_every_rule(job: Job, landing: Placement) -> Bool {
  has_holes_in_areas(job, landing, 0)
    and never_reaches_its_ends(job, landing)
    and never_enters_clear_space(job, landing)
    and hold_down.is_kept(job, landing)
    and hold_down.ramp_never_rises(job, landing)
}

pub spec fn is_safe(job: Job, marked: Placement) -> Bool {
  has_holes_in_areas(job, marked, job.drill_tolerance_mm) and every landing: Placement {
    if is_landing(job, marked, landing) { keeps_every_rule(job, landing) }
  }
}

pub fn approve(job: Job, placement: Placement) -> Design {
  claim succeeds == is_safe(job, placement)
  claim if succeeds { result.job == job and result.placement == placement }

  if first_broken_rule(job, placement) is some(rule) { fail rule }
  Design { job, placement }
}

// Returns the first rule that any build breaks.
pub fn first_broken_rule(job: Job, marked: Placement) -> Rule? {
  claim (result is none) == is_safe(job, marked)

  // The reason that a strut has no design is worked out from this order.
  claim if not has_holes_in_areas(job, marked, job.drill_tolerance_mm) {
    result == :inside_areas
  } else if any landing: Placement {
    is_landing(job, marked, landing) and not never_reaches_its_ends(job, landing)
  } {
    result == :within_stroke
  } else if any landing: Placement {
    is_landing(job, marked, landing) and not never_enters_clear_space(job, landing)
  } {
    result == :out_of_clear_space
  } else if any landing: Placement {
    is_landing(job, marked, landing) and not hold_down.is_kept(job, landing)
  } {
    result == :stays_down
  } else {
    result is none
  }

  if not is_inside_areas(job, marked) { return :inside_areas }
  landings = builds.landings(job, marked)
  if not landings.all(landing => is_within_stroke(job, landing)) { return :within_stroke }

  // A strut that keeps within its stroke has a push when the ramp is lowered.
  prove every landing in landings { balance.reaches(job, landing, job.lowered()) }
  if not landings.all(landing => is_out_of_clear_space(job, landing)) { return :out_of_clear_space }
  if not landings.all(landing => hold_down.passes(job, landing)) { return :stays_down }
  none
}

fn is_inside_areas(job: Job, marked: Placement) -> Bool {
  claim result == has_holes_in_areas(job, marked, job.drill_tolerance_mm)

  job.van_areas.any(area => area.holds(marked.van_hole, job.drill_tolerance_mm))
    and job.ramp_areas.any(area => area.holds(marked.ramp_hole, job.drill_tolerance_mm))
}

fn is_within_stroke(job: Job, placement: Placement) -> Bool {
  claim result == never_reaches_its_ends(job, placement)

  margin = job.stroke_margin_mm * micrometers_per_mm
  shortest = placement.strut.compressed() + margin
  longest = placement.strut.extended() - margin
  job.checked_angles().all(angle => shortest <= placement.axis(job, angle).length() <= longest)
}

fn is_out_of_clear_space(job: Job, placement: Placement) -> Bool {
  claim result == never_enters_clear_space(job, placement)

  job.checked_angles().all(angle => {
    axis = placement.axis(job, angle)
    job.clear_space.all(space => axis.clears(placement.strut.radius(), space.rectangle()))
  })
}
