// How a design behaves over the whole swing.
import ./balance { HandForces, Motion }
import ./geometry { Angle }
import ./job { Celsius, is_checked }
import ./safety { Design }

// A run of checked angles at which the ramp does the same thing if it's let go.
pub data Stretch { from: Angle, to: Angle, motion: Motion }

pub fn forces(design: Design, angle: Angle, temperature: Celsius) -> HandForces {
  balance.hand_forces(design.job, design.placement, angle, temperature)
}

// Returns the largest hand force at one angle, in either direction and at any temperature.
pub fn worst_force_at(design: Design, angle: Angle) -> Int {
  claim every temperature in design.job.coldest_c..=design.job.hottest_c {
    if forces(design, angle, temperature) returns needed {
      needed.raising.abs() <= result and needed.lowering.abs() <= result
    }
  } by {
    balance.extremes_bound_the_moment(design.job, design.placement, angle, temperature)
  }

  cold = forces(design, angle, design.job.coldest_c)
  hot = forces(design, angle, design.job.hottest_c)
  max(cold.largest(), hot.largest())
}

// This is what the search makes small.
pub fn worst_force(design: Design) -> Int {
  claim every angle: Angle {
    if is_checked(design.job, angle) and worst_force_at(design, angle) returns force {
      force <= result
    }
  }

  design.job.checked_angles().map(angle => worst_force_at(design, angle)).max()
    else panic("both ends of the swing are checked")
}

// Returns the stretches in order, from lowered to stowed.
pub fn stretches(design: Design, temperature: Celsius) -> List<Stretch> {
  var found = List<Stretch>()
  for angle in design.job.checked_angles() {
    motion = forces(design, angle, temperature).motion()
    if edit found.last() is some(last) and last.motion == motion {
      last.to = angle
    } else {
      found.push(Stretch { from: angle, to: angle, motion })
    }
  }

  found
}
