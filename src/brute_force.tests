// Tries every pair of holes, for the tests that judge the search's shortcuts.
import ./balance { Placement }
import ./catalog { Strut }
import ./job { Job, RampArea, RampSpot, VanArea, VanSpot }
import ./safety
import ./worst

pub fn placements(strut: Strut, van: VanArea, ramp: RampArea) -> List<Placement> {
  var all = List<Placement>()
  for x in van.x.0..=van.x.1 {
    for y in van.y.0..=van.y.1 {
      for along in ramp.along.0..=ramp.along.1 {
        for above in ramp.above.0..=ramp.above.1 {
          (van_hole, ramp_hole) = (VanSpot { x, y }, RampSpot { along, above })
          all.push(Placement { strut, van_hole, ramp_hole })
        }
      }
    }
  }

  all
}

pub fn all_placements(job: Job, strut: Strut) -> List<Placement> {
  job.van_areas.flat_map(van => job.ramp_areas.flat_map(ramp => placements(strut, van, ramp)))
}

// Returns the worst force of each safe design for one strut.
pub fn safe_forces(job: Job, strut: Strut, van: VanArea, ramp: RampArea) -> List<Int> {
  placements(strut, van, ramp).filter_map(placement => {
    design = safety.approve(job, placement) catch _ { return none }
    worst.handling(design).force
  })
}
