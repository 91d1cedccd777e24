// The rule that the lowered ramp stays down, for one landing of the holes.
//
// On every day and with every push, the ramp has to be held down with no help from friction, which
// fades with wear and vibration. The weakest push counts too, since some ramps are held down by
// their struts and not by their weight. The moment that holds it is worked out twice:
//
// - Rounded, as the report prints it, it has to leave the job's `hold_down_n` at the handle, and
//   never less than `rounding_allowance`.
// - Unrounded, it has to leave `float_allowance`. That catches struts which are so strong or stiff
//   that rounding is worth more than the first margin.
import ./balance { Placement }
import ./builds { is_strength }
import ./catalog { Strength }
import ./job { Job }
import ./unrounded

// This is 0.05 N·m, which is more than rounding can add to the net moment of a van's ramp.
const rounding_allowance = 50_000_000

// This is 0.001 N·m. Floats can misplace a hole by 2e-11 mm, which is worth less than half of that
// to the strongest and stiffest struts that a catalog may have.
const float_allowance = 1_000_000

// The rule itself. It spells out its figures, so that a slip in the code can't change it too.
pub spec fn is_kept(job: Job, placement: Placement) -> Bool {
  lowered = job.lowered()
  every temperature in job.coldest_c..=job.hottest_c, strength: Strength {
    if is_strength(job, placement.strut, strength) {
      (if balance.net_moment(job, placement, lowered, temperature, strength) returns moment {
        moment >= job.hold_down_n * 1000 * balance.handle_arm(job) and moment >= 50_000_000
      })
        and if unrounded.Moments.new(job, placement) returns moments {
          moments.net(temperature, strength) >= 1_000_000
        }
    }
  }
}

// What the rule is for. With its friction, the lowered ramp still has to be lifted by hand, with at
// least the job's margin.
pub spec fn ramp_never_rises(job: Job, placement: Placement) -> Bool {
  lowered = job.lowered()
  every temperature in job.coldest_c..=job.hottest_c, strength: Strength {
    if is_strength(job, placement.strut, strength)
        and balance.hand_forces(job, placement, lowered, temperature, strength) returns forces {
      forces.motion() != :rises and forces.raising >= job.hold_down_n * 1000
    }
  }
}

pub fn passes(job: Job, placement: Placement) -> Bool {
  require balance.reaches(job, placement, job.lowered())
  claim result == is_kept(job, placement)
  claim if result { ramp_never_rises(job, placement) }

  least_moment(job, placement) >= required_moment(job)
    and unrounded.Moments(job, placement).least_net(job, placement.strut) >= float_allowance
}

// Returns what the rounded moment has to be at least.
pub fn required_moment(job: Job) -> Int {
  max(job.hold_down_n * 1000 * balance.handle_arm(job), rounding_allowance)
}

// Returns the rounded moment, at the temperature and strength that leave the least.
pub fn least_moment(job: Job, placement: Placement) -> Int {
  require balance.reaches(job, placement, job.lowered())

  spec lowered = job.lowered()
  claim every temperature in job.coldest_c..=job.hottest_c, strength: Strength {
    if is_strength(job, placement.strut, strength)
        and balance.net_moment(job, placement, lowered, temperature, strength) returns moment {
      moment >= result
    }
  } by {
    (low, high) = builds.extreme_conditions(job, placement.strut)
    balance.extremes_bound_the_moment(job, placement, lowered, temperature, strength, low, high)
  }

  (low, high) = builds.extreme_conditions(job, placement.strut)
  cold = balance.net_moment(job, placement, job.lowered(), low.temperature, low.strength)
  hot = balance.net_moment(job, placement, job.lowered(), high.temperature, high.strength)
  min(cold, hot)
}
