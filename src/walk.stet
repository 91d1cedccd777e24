// Walks through the hole pairs that can't be ruled out, the most promising first.
//
// A block is halved until its bounds or a contact rule it out, or it's down to one pair.
import ./block { Block }
import ./bounds { Bounds }
import ./catalog { Strut }
import ./contact { Contact }
import ./job { Job }

// A look at every angle is slow, so only one block in this many gets one.
const visits_per_lesson = 500

data Candidate { block: Block, least_force: F64 }

pub type Walk {
  job: read Job,
  strut: read Strut,
  bounds: Bounds,
  contacts: List<Contact> = [],  // Each was made by a pair that the bounds let through.
  patience: Int,                 // How many more blocks to visit though a contact rules them out.
  stack: List<Candidate> = [],
  visits: Int = 0,
}

// Skipping a block changes the walk's lessons, and so its order, which picks among designs that are
// about as light. A job without tolerances has to keep its design, and its visits are cheap. With a
// drill tolerance, the order gives way only once the walk is crawling.
fn patience_for(job: Job) -> Int {
  if job.drill_tolerance_mm == 0 { Int.max_value() } else { 1000 }
}

pub fn Walk.new(job: Job, strut: Strut, take bounds: Bounds) -> Walk {
  var walk = Walk { job, strut, bounds, patience: patience_for(job) }
  for block in block.all_of(job) { walk.push(block, F64.infinity()) }
  walk.stack.sort_by(candidate => -candidate.least_force)
  walk
}

fn Walk.push(edit self, block: Block, limit: F64) {
  if @bounds.least_force(block, limit) is some(least_force) {
    @stack.push(Candidate { block, least_force })
  }
}

// Returns the next pair whose worst force may be below `limit`. Whatever is skipped is gone for
// good, so a later call can't have a higher limit.
pub fn Walk.next_pair(edit self, limit: F64) -> Block? {
  var has_pair_ahead = false
  while @stack.pop() is some(next) {
    if next.least_force >= limit { continue }

    is_ruled_out = @contacts.any(contact => contact.rules_out(@job, next.block))
    if is_ruled_out {
      if @patience == 0 { continue }
      has_pair_ahead = has_pair_ahead or @has_next_pair(limit)
      if not has_pair_ahead { break }
      @patience -= 1
    }

    @visits += 1
    halves = next.block.halves(@bounds.van_weight(next.block))
    wants_lesson = halves is none or @visits % visits_per_lesson == 0
    if wants_lesson and @bounds.learn_to_skip(next.block, limit) { continue }
    some((first, second)) = halves else {
      if is_ruled_out { continue }
      contact = Contact.find(@job, next.block.placement(@strut)) else return next.block
      @contacts.push(contact)
      continue
    }

    // The more promising half goes on top.
    size = @stack.size
    @push(first, limit)
    @push(second, limit)
    if @stack.size == size + 2 and @stack[size].least_force < @stack[size + 1].least_force {
      @stack.swap(size, size + 1)
    }
  }

  none
}

// Looks ahead with no patience, since the order doesn't matter if there's nothing left to find.
fn Walk.has_next_pair(self, limit: F64) -> Bool {
  var scout = Walk { ..copy self, patience: 0 }
  scout.next_pair(limit) is not none
}
