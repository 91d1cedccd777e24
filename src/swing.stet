// How a design behaves over the whole swing, with its marked holes and the catalog's push. The
// worst module describes the builds that differ from that.
import ./balance { HandForces, Motion }
import ./catalog { Conditions }
import ./geometry { Angle }
import ./job { Celsius, is_checked }
import ./safety { Design }

// A run of checked angles at which the ramp does the same thing if it's let go.
pub data Stretch { from: Angle, to: Angle, motion: Motion }

// The largest hand force of the swing, and the lowest angle at which it's needed.
pub data Peak { angle: Angle, force: Int }

pub fn forces(design: Design, angle: Angle, temperature: Celsius) -> HandForces {
  balance.hand_forces(design.job, design.placement, angle, temperature)
}

// Returns the largest hand force at one angle, in either direction and at any temperature.
fn worst_force_at(design: Design, angle: Angle) -> Int {
  claim every temperature in design.job.coldest_c..=design.job.hottest_c {
    if forces(design, angle, temperature) returns needed {
      needed.raising.abs() <= result and needed.lowering.abs() <= result
    }
  } by {
    balance.extremes_bound_the_forces(
      design.job,
      design.placement,
      angle,
      temperature,
      100,
      Conditions { temperature: design.job.coldest_c },
      Conditions { temperature: design.job.hottest_c },
    )
  }

  claim any temperature in [design.job.coldest_c, design.job.hottest_c] {
    result == forces(design, angle, temperature).raising.abs()
      or result == forces(design, angle, temperature).lowering.abs()
  }

  cold = forces(design, angle, design.job.coldest_c)
  hot = forces(design, angle, design.job.hottest_c)
  max(cold.largest(), hot.largest())
}

pub fn peak(design: Design) -> Peak {
  claim every angle: Angle {
    if is_checked(design.job, angle) and worst_force_at(design, angle) returns force {
      force <= result.force
    }
  }

  claim is_checked(design.job, result.angle)
    and worst_force_at(design, result.angle) == result.force

  design.job.checked_angles()
      .map(angle => Peak { angle, force: worst_force_at(design, angle) })
      .max_by(one => one.force)
    else panic("both ends of the swing are checked")
}

// Returns the stroke that's left before the strut bottoms out, and before it's fully extended.
pub fn spare_stroke(design: Design) -> (Int, Int) {
  (shortest, longest) = design.placement.length_range(design.job)
  (shortest - design.placement.strut.compressed(), design.placement.strut.extended() - longest)
}

// Returns the force at the handle that holds the lowered ramp down, without friction.
pub fn holding_force(design: Design, temperature: Celsius) -> Int {
  job = design.job
  balance.handle_force(job, balance.net_moment(job, design.placement, job.lowered(), temperature))
}

// Says that both ends are checked angles, and that the ramp moves that way at all those between.
spec fn is_true_of(stretch: Stretch, design: Design, temperature: Celsius) -> Bool {
  is_checked(design.job, stretch.from)
    and is_checked(design.job, stretch.to)
    and stretch.from <= stretch.to
    and every angle: Angle {
      if is_checked(design.job, angle)
          and stretch.from <= angle <= stretch.to
          and forces(design, angle, temperature) returns needed {
        (stretch.motion == :falls) == (needed.lowering > 0)
          and (stretch.motion == :rises) == (needed.raising < 0)
      }
    }
}

spec fn are_distinct_and_in_order(found: [Stretch]) -> Bool {
  every i in 1..found.size {
    found[i - 1].to < found[i].from and found[i - 1].motion != found[i].motion
  }
}

// Returns the stretches in order, from lowered to stowed.
pub fn stretches(design: Design, temperature: Celsius) -> List<Stretch> {
  claim every angle: Angle {
    if is_checked(design.job, angle) {
      any stretch in result { stretch.from <= angle <= stretch.to }
    }
  }

  claim every stretch in result { is_true_of(stretch, design, temperature) }
  claim are_distinct_and_in_order(result)

  angles = design.job.checked_angles()
  var found = List<Stretch>()
  for at, angle in angles {
    invariant if at == 0 {
      found.size == 0
    } else {
      found.size > 0 and found[found.size - 1].to == angles[at - 1]
    }

    invariant every done in angles[..at] {
      any stretch in found { stretch.from <= done <= stretch.to }
    }

    // The last two claims hold at every step.
    invariant every stretch in found { is_true_of(stretch, design, temperature) }
    invariant are_distinct_and_in_order(found)

    motion = forces(design, angle, temperature).motion()
    if edit found.last() is some(last) and last.motion == motion {
      last.to = angle
    } else {
      found.push(Stretch { from: angle, to: angle, motion })
    }
  }

  found
}
