// The other struts that could go in a design's holes, if its own are out of stock.
import ./balance { Placement }
import ./catalog { Strut }
import ./figures
import ./safety { Design }
import ./worst { Handling }

const most_shown = 5

// The right length isn't enough, since a thicker strut can enter the clear space, and a stronger
// one can lift the lowered ramp. So a stand-in is a Design of its own.
pub data StandIn { design: Design, handling: Handling }

pub fn StandIn.strut(self) -> read Strut { @design.placement.strut }
fn StandIn.printed_force(self) -> Int { figures.force_in_tenths(@handling.force) }

// Returns none for the chosen strut itself, and for one that isn't safe in its holes.
fn stand_in(chosen: Design, strut: Strut) -> StandIn? {
  if strut.name_key() == chosen.placement.strut.name_key() { return none }
  design = safety.approve(chosen.job, Placement { ..chosen.placement, strut }) catch _ {
    return none
  }

  handling = worst.handling(design)
  StandIn { design, handling }
}

// The sort is stable, so forces that print the same stay in the catalog's order.
pub fn lightest(chosen: Design, struts: [Strut]) -> List<StandIn> {
  var found = catalog.without_repeats(struts).filter_map(strut => stand_in(chosen, strut))
  found.sort_by(one => one.printed_force())
  found.truncate(most_shown)
  found
}
