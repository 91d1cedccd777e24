// The worst that any build of a design does, at any of the job's temperatures.
import ./balance
import ./builds
import ./geometry { Angle }
import ./safety { Design }

fn force_at(design: Design, angle: Angle) -> Int {
  (job, placement) = (design.job, design.placement)
  (weakest, strongest) = (builds.weakest(job, placement.strut), builds.strongest(placement.strut))
  cold = balance.hand_forces(job, placement, angle, job.coldest_c, weakest)
  hot = balance.hand_forces(job, placement, angle, job.hottest_c, strongest)
  max(cold.largest(), hot.largest())
}

// This is what the search makes small.
pub fn force(design: Design) -> Int {
  design.job.checked_angles().map(angle => force_at(design, angle)).max()
    else panic("both ends of the swing are checked")
}
