// The worst that any build of a design does, at any of the job's temperatures.
import ./balance { HandForces }
import ./builds
import ./geometry { Angle }
import ./safety { Design }

// Returns each landing's forces with the weakest push, and with the strongest.
fn extreme_forces(design: Design, angle: Angle) -> List<HandForces> {
  (job, marked) = (design.job, design.placement)
  (weakest, strongest) = (builds.weakest(job, marked.strut), builds.strongest(marked.strut))
  landings = builds.landings(job, marked)
  landings.map(landing => balance.hand_forces(job, landing, angle, job.coldest_c, weakest))
    + landings.map(landing => balance.hand_forces(job, landing, angle, job.hottest_c, strongest))
}

fn force_at(design: Design, angle: Angle) -> Int {
  extreme_forces(design, angle).map(forces => forces.largest()).max()
    else panic("a hole can land on its mark")
}

// This is what the search makes small.
pub fn force(design: Design) -> Int {
  design.job.checked_angles().map(angle => force_at(design, angle)).max()
    else panic("both ends of the swing are checked")
}
