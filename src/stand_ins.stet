// The other struts that could go in a design's holes, if its own are out of stock.
import ./balance { Placement }
import ./catalog { Strut }
import ./figures
import ./geometry { Angle }
import ./job { is_checked }
import ./safety { Design }
import ./worst { Handling, needs_at_most, some_build_falls }

const most_shown = 5

// The right length isn't enough, since a thicker strut can enter the clear space, and a stronger
// one can lift the lowered ramp. So a stand-in is a Design of its own.
pub type StandIn { design: Design, pub readonly handling: Handling }
  // Its force is never understated, and some build needs all of it at the angle that's given.
  claim every angle: Angle {
    if is_checked(@design.job, angle) { needs_at_most(@design, angle, @handling.force) }
  }
  claim not needs_at_most(@design, @handling.hardest_angle, @handling.force - 1)
  claim @handling.warnings.has(:falls_when_stowed)
    == some_build_falls(@design, @design.job.stowed_deg.units)

pub fn StandIn.strut(self) -> read Strut { @design.placement.strut }
fn StandIn.printed_force(self) -> Int { figures.force_in_tenths(@handling.force) }

// Returns none for the chosen strut itself, and for one that isn't safe in its holes.
fn stand_in(chosen: Design, strut: Strut) -> StandIn? {
  spec swapped = Placement { ..chosen.placement, strut }
  spec is_another = strut.name_key() != chosen.placement.strut.name_key()
  claim (result is not none) == (is_another and safety.is_safe(chosen.job, swapped))
  claim if result is some(one) {
    one.design.job == chosen.job and one.design.placement == swapped
  }

  if strut.name_key() == chosen.placement.strut.name_key() { return none }
  design = safety.approve(chosen.job, Placement { ..chosen.placement, strut }) catch _ {
    return none
  }

  handling = worst.handling(design)
  StandIn { design, handling }
}

// The sort is stable, so forces that print the same stay in the catalog's order.
pub fn lightest(chosen: Design, struts: [Strut]) -> List<StandIn> {
  // Whichever one the workshop orders, it's safe in the holes that are already drilled.
  claim every one in result {
    one.design.job == chosen.job
      and one.design.placement == (Placement { ..chosen.placement, strut: one.strut() })
      and safety.is_safe(chosen.job, one.design.placement)
  }

  claim every one in result {
    struts.has(one.strut()) and one.strut().name_key() != chosen.placement.strut.name_key()
  }

  claim result.size <= 5
  claim every i in 0..result.size, j in 0..i {
    result[j].printed_force() <= result[i].printed_force()
  }

  // One is left out only for five that are no heavier.
  claim every strut in catalog.without_repeats(struts) {
    if stand_in(chosen, strut) is some(one) and not result.has(one) {
      result.size == 5 and result[4].printed_force() <= one.printed_force()
    }
  }

  var found = catalog.without_repeats(struts).filter_map(strut => stand_in(chosen, strut))
  found.sort_by(one => one.printed_force())
  found.truncate(most_shown)
  found
}
