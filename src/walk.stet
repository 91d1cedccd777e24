// Walks through the hole pairs that the bounds can't rule out, the most promising first.
//
// A block is halved until its bounds rule it out, or it's down to one pair.
import ./block { Block }
import ./bounds { Bounds }
import ./job { Job }

// A look at every angle is slow, so only one block in this many gets one.
const visits_per_lesson = 500

data Candidate { block: Block, least_force: F64 }

pub type Walk { bounds: Bounds, stack: List<Candidate> = [], visits: Int = 0 }

pub fn Walk.new(job: Job, take bounds: Bounds) -> Walk {
  var walk = Walk { bounds }
  for block in block.all_of(job) { walk.push(block, F64.infinity()) }
  walk.stack.sort_by(candidate => -candidate.least_force)
  walk
}

fn Walk.push(edit self, block: Block, limit: F64) {
  if @bounds.least_force(block, limit) is some(least_force) {
    @stack.push(Candidate { block, least_force })
  }
}

// Returns the next pair whose worst force may be below `limit`. Whatever is skipped is gone for
// good, so a later call can't have a higher limit.
pub fn Walk.next_pair(edit self, limit: F64) -> Block? {
  while @stack.pop() is some(next) {
    if next.least_force >= limit { continue }

    @visits += 1
    halves = next.block.halves(@bounds.van_weight(next.block))
    wants_lesson = halves is none or @visits % visits_per_lesson == 0
    if wants_lesson and @bounds.learn_to_skip(next.block, limit) { continue }
    some((first, second)) = halves else return next.block

    // The more promising half goes on top.
    size = @stack.size
    @push(first, limit)
    @push(second, limit)
    if @stack.size == size + 2 and @stack[size].least_force < @stack[size + 1].least_force {
      @stack.swap(size, size + 1)
    }
  }

  none
}
