// Walks through the hole pairs that can't be ruled out, the most promising first.
//
// Each visit halves a block, and the bounds drop the halves that can't win. A pair that they let
// through may still touch a clear space. It then leaves a contact, which shows the walk other
// blocks that touch. `wait_or_skip` deals with those.
import ./block { Block }
import ./bounds { Bounds }
import ./catalog { Strut }
import ./clearance { Contact }
import ./job { Job }

// A lesson finds the bounds a new angle or landing to watch. It has to try them all, which is slow,
// so only single pairs and one block in this many get one.
const visits_per_lesson = 500

data Candidate { block: Block, least_force: F64 }

// How long the walk will go on visiting blocks that touch.
type Patience = endless | visits(Size)

pub type Walk {
  job: read Job,
  strut: read Strut,
  bounds: Bounds,
  stack: List<Candidate> = [],
  visits: Int = 0,
  contacts: List<Contact> = [],
  patience: Patience,
  has_pair_ahead: Bool = false,  // A scout has seen a pair since the last one was returned.
}

pub fn Walk.new(job: Job, strut: Strut, take bounds: Bounds) -> Walk {
  var walk = Walk { job, strut, bounds, patience: patience_for(job) }
  for block in block.all_of(job) { walk.push(block, F64.infinity()) }
  walk.stack.sort_by(candidate => -candidate.least_force)
  walk
}

// Returns the next pair whose worst force may be below `limit`. Whatever is skipped is gone for
// good, so a later call can't have a higher limit.
pub fn Walk.next_pair(edit self, limit: F64) -> Block? {
  while @pop(limit) is some(block) {
    if @contacts.any(contact => contact.rules_out(@job, block)) {
      @wait_or_skip(block, limit)
    } else if @visit(block, limit) is some(pair) {
      contact = Contact.find(@job, pair.placement(@strut)) else {
        @has_pair_ahead = false
        return pair
      }

      @contacts.push(contact)
    }
  }

  none
}

// This and the next three run for every block, and calling them would slow a long walk by about 3%.
inline fn Walk.push(edit self, block: Block, limit: F64) {
  if @bounds.least_force(block, limit) is some(least_force) {
    @stack.push(Candidate { block, least_force })
  }
}

inline fn Walk.pop(edit self, limit: F64) -> Block? {
  while @stack.pop() is some(next) {
    if next.least_force >= limit { continue }  // The limit has dropped since it was pushed.
    return next.block
  }

  none
}

// Returns the block if it's a single pair that the bounds let through. Otherwise its halves take
// its place, unless a lesson rules it out.
inline fn Walk.visit(edit self, block: Block, limit: F64) -> Block? {
  @visits += 1
  halves = block.halves(@bounds.van_weight(block))
  wants_lesson = halves is none or @visits % visits_per_lesson == 0
  if wants_lesson and @bounds.learn_to_skip(block, limit) { return none }

  some((first, second)) = halves else return block
  @push_halves(first, second, limit)
  none
}

// The more promising half goes on top.
inline fn Walk.push_halves(edit self, first: Block, second: Block, limit: F64) {
  size = @stack.size
  @push(first, limit)
  @push(second, limit)
  if @stack.size == size + 2 and @stack[size].least_force < @stack[size + 1].least_force {
    @stack.swap(size, size + 1)
  }
}

// A block that touches holds no safe pair, so it could be skipped. But visits bring lessons,
// lessons set the walk's order, and the order picks among designs that are about as light. So that
// contacts don't sway that choice, the walk waits: it visits the block like any other, and throws
// its pairs away. It stops waiting when its patience runs out, or when a scout finds no pair left
// to choose.
fn Walk.wait_or_skip(edit self, block: Block, limit: F64) {
  if @patience == :visits(0) { return }

  @has_pair_ahead = @has_pair_ahead or @scout_finds_pair(limit)
  if not @has_pair_ahead {
    @stack.clear()
    return
  }

  if @patience is :visits(left) { @patience = :visits(left - 1) }
  _ = @visit(block, limit)
}

// With no drill tolerance, visits are cheap enough to wait out. With one, that could take minutes.
fn patience_for(job: Job) -> Patience {
  if job.drill_tolerance_mm == 0 { :endless } else { :visits(1000) }
}

// The scout is a copy that never waits, so it's quick, and what it learns leaves this walk alone.
fn Walk.scout_finds_pair(self, limit: F64) -> Bool {
  var scout = Walk { ..copy self, patience: :visits(0) }
  scout.next_pair(limit) is not none
}
