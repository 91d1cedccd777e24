// Says why a strut has no safe design, so that the workshop knows what to change.
import unicode
import ./bounds { Bounds }
import ./catalog { Strut }
import ./job { Job }
import ./safety { Rule }
import ./walk { Walk }

pub table Obstacle | reason: Str {
  stroke           | "bottoms out or overextends, wherever it's mounted"
  clear_space      | "enters the clear space, wherever its stroke fits"
  rising           | "doesn't leave the lowered ramp held down, wherever it fits"
}

// The strut has to be one that has no safe design.
pub fn find(job: Job, strut: Strut) -> Obstacle {
  if not any_gets_past(Job { ..job, clear_space: [] }, strut, [:within_stroke]) {
    :stroke
  } else if not any_gets_past(job, strut, [:within_stroke, :out_of_clear_space]) {
    :clear_space
  } else {
    :rising
  }
}

// Returns true if some pair of holes is stopped by none of `rules`.
fn any_gets_past(job: Job, strut: Strut, rules: [Rule]) -> Bool {
  var pairs = Walk(job, strut, Bounds(job, strut).without_hold_down())
  while pairs.next_pair(F64.infinity()) is some(pair) {
    broken = safety.first_broken_rule(job, pair.placement(strut)) else return true
    if not rules.has(broken) { return true }
  }

  false
}

// Returns a line for each strut in a catalog that has no safe design.
pub fn explain(job: Job, struts: [Strut]) -> Text {
  rows: List<List<Text>> = struts.map(strut => [strut.name, find(job, strut).reason])
  unicode.format_table(rows, [])
}
