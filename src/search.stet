// Finds the safe design whose worst build takes the least hand force, by branch and bound.
import ./bounds { Bounds }
import ./catalog { Strut }
import ./job { Job }
import ./safety { Design }
import ./walk { Walk }
import ./worst

// No safe design beats the one that's found by more than this many newtons.
const tolerance = 0.1

// Each pass skips whatever can't win by its own tolerance. The rough passes are quick, and leave a
// good design for the later ones to beat.
const pass_tolerances = [50.0, 10.0, 2.0, 0.5, tolerance]

// Returns none if there's no safe design.
pub fn best_design(job: Job, struts: [Strut]) -> Design? {
  claim if result is some(design) { design.job == job and struts.has(design.placement.strut) }

  var best: Design? = none
  var best_force = F64.infinity()
  for pass_tolerance in pass_tolerances {
    for strut in struts {
      var pairs = Walk(job, strut, Bounds(job, strut))
      while pairs.next_pair(best_force - pass_tolerance) is some(pair) {
        design = safety.approve(job, pair.placement(strut)) catch _ { continue }
        force = F64(worst.handling(design).force) / 1000.0
        if force < best_force {
          best = design
          best_force = force
        }
      }
    }

    if best is none { return none }
  }

  best
}
