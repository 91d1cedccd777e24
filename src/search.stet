// Finds the safe design with the least worst hand force, by branch and bound.
//
// A block of hole pairs is halved until its bounds show that it can't beat the best design so far,
// or it's down to one pair, which then has to pass the safety rules.
import ./block { Block }
import ./bounds { Bounds }
import ./catalog { Strut }
import ./job { Job }
import ./safety { Design }
import ./swing

// No safe design beats the one that's found by more than this many newtons.
pub const tolerance = 0.1

// Each pass skips whatever can't win by its own tolerance. The rough passes are quick, and leave a
// good design for the later ones to beat.
const pass_tolerances = [50.0, 10.0, 2.0, 0.5, tolerance]

// A look at every angle is slow, so only one block in this many gets one.
const visits_per_lesson = 500

data Found { design: Design, force: F64 }

// Returns none if there's no safe design.
pub fn best_design(job: Job, struts: [Strut]) -> Design? {
  var best: Found? = none
  for pass_tolerance in pass_tolerances {
    for strut in struts {
      var pass = Pass { job, strut, bounds: Bounds(job, strut), tolerance: pass_tolerance, best }
      pass.run()
      best = pass.best
    }

    if best is none { return none }
  }

  best?.design
}

type Pass { job: Job, strut: Strut, bounds: Bounds, tolerance: F64, best: Found? }

data Candidate { block: Block, least_force: F64 }

fn Pass.limit(self) -> F64 { (@best?.force else F64.infinity()) - @tolerance }

fn Pass.candidate(self, block: Block) -> Candidate? {
  Candidate { block, least_force: try @bounds.least_force(block, @limit()) }
}

fn Pass.run(edit self) {
  var stack = block.all_of(@job).filter_map(block => @candidate(block))
  stack.sort_by(candidate => -candidate.least_force)
  var visits = 0
  while stack.pop() is some(next) {
    if next.least_force >= @limit() { continue }
    visits += 1
    if visits % visits_per_lesson == 0 and @bounds.learn_to_skip(next.block, @limit()) { continue }
    some((first, second)) = next.block.halves(@bounds.van_weight(next.block)) else {
      @consider(next.block)
      continue
    }

    // The more promising half goes on top.
    size = stack.size
    if @candidate(first) is some(half) { stack.push(half) }
    if @candidate(second) is some(half) { stack.push(half) }
    if stack.size == size + 2 and stack[size].least_force < stack[size + 1].least_force {
      stack.swap(size, size + 1)
    }
  }
}

fn Pass.consider(edit self, pair: Block) {
  if @bounds.learn_to_skip(pair, @limit()) { return }
  design = safety.approve(@job, pair.placement(@strut)) catch _ { return }
  force = F64(swing.worst_force(design)) / 1000.0
  if force < (@best?.force else F64.infinity()) { @best = Found { design, force } }
}
