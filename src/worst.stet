// The worst that any build of a design does, at any of the job's temperatures.
import ./balance { HandForces }
import ./builds
import ./geometry { Angle }
import ./safety { Design }

pub data Handling {
  force: Int,  // This is what the search makes small.
  hardest_angle: Angle,
  rises_from: Angle?,
  falls_up_to: Angle?,
}

// The stroke that's left at each end, and what holds the lowered ramp down without friction.
pub data Margins { to_bottom: Int, to_full: Int, holding_moment: Int }

data AtAngle { angle: Angle, force: Int, can_rise: Bool, can_fall: Bool }

// Returns each landing's forces with the weakest push, and with the strongest.
fn extreme_forces(design: Design, angle: Angle) -> List<HandForces> {
  (job, marked) = (design.job, design.placement)
  (weakest, strongest) = (builds.weakest(job, marked.strut), builds.strongest(marked.strut))
  landings = builds.landings(job, marked)
  landings.map(landing => balance.hand_forces(job, landing, angle, job.coldest_c, weakest))
    + landings.map(landing => balance.hand_forces(job, landing, angle, job.hottest_c, strongest))
}

fn at(design: Design, angle: Angle) -> AtAngle {
  extremes = extreme_forces(design, angle)
  AtAngle {
    angle,
    force: extremes.map(forces => forces.largest()).max() else panic("a hole can land on its mark"),
    can_rise: extremes.any(forces => forces.motion() == :rises),
    can_fall: extremes.any(forces => forces.motion() == :falls),
  }
}

pub fn handling(design: Design) -> Handling {
  swing = design.job.checked_angles().map(angle => at(design, angle))
  hardest = swing.max_by(one => one.force) else panic("both ends of the swing are checked")
  Handling {
    force: hardest.force,
    hardest_angle: hardest.angle,
    rises_from: swing.first_where(one => one.can_rise)?.angle,
    falls_up_to: swing.last_where(one => one.can_fall)?.angle,
  }
}

pub fn margins(design: Design) -> Margins {
  (job, strut) = (design.job, design.placement.strut)
  (landings, angles) = (builds.landings(job, design.placement), job.checked_angles())
  lengths = landings.flat_map(landing => angles.map(angle => landing.axis(job, angle).length()))
  shortest = lengths.min() else panic("a hole can land on its mark")
  longest = lengths.max() else panic("a hole can land on its mark")
  holding_moment = landings.map(landing => safety.least_holding_moment(job, landing)).min()
    else panic("a hole can land on its mark")
  Margins {
    to_bottom: shortest - strut.compressed(),
    to_full: strut.extended() - longest,
    holding_moment,
  }
}
