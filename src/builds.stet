// The ways in which a real ramp may differ from its design.
//
// A build is one landing of both holes, with one strength of push. All of a ramp's struts are off
// alike.
import ./balance { Placement }
import ./catalog { Conditions, Strength, Strut }
import ./geometry { Millimeters }
import ./job { Job, RampSpot, VanSpot }

pub fn can_differ(job: Job, strut: Strut) -> Bool {
  job.drill_tolerance_mm > 0 or job.gas_loss_pct > 0 or strut.tolerance() > 0
}

pub spec fn is_strength(job: Job, strut: Strut, strength: Int) -> Bool {
  tolerance = strut.tolerance_pct else 0
  100 - tolerance - job.gas_loss_pct <= strength <= 100 + tolerance
}

pub fn weakest(job: Job, strut: Strut) -> Strength { 100 - strut.tolerance() - job.gas_loss_pct }
pub fn strongest(strut: Strut) -> Strength { 100 + strut.tolerance() }

// Returns the conditions of the least push and of the greatest. Whatever a build does on any day
// lies between what it does in these two, as `balance.extremes_bound_the_forces` shows.
pub fn extreme_conditions(job: Job, strut: Strut) -> (Conditions, Conditions) {
  (
    Conditions { temperature: job.coldest_c, strength: weakest(job, strut) },
    Conditions { temperature: job.hottest_c, strength: strongest(strut) },
  )
}

// Says that each coordinate of each hole is within the drill's tolerance of its mark.
pub spec fn is_landing(job: Job, marked: Placement, landing: Placement) -> Bool {
  landing.strut == marked.strut
    and (landing.van_hole.x - marked.van_hole.x).abs() <= job.drill_tolerance_mm
    and (landing.van_hole.y - marked.van_hole.y).abs() <= job.drill_tolerance_mm
    and (landing.ramp_hole.along - marked.ramp_hole.along).abs() <= job.drill_tolerance_mm
    and (landing.ramp_hole.above - marked.ramp_hole.above).abs() <= job.drill_tolerance_mm
}

// The farthest landings alone wouldn't do. A strut can be shortest, or touch a small clear space,
// at one that's between them.
pub fn landings(job: Job, marked: Placement) -> List<Placement> {
  claim every landing: Placement { result.has(landing) == is_landing(job, marked, landing) }

  (van, ramp) = (marked.van_hole, marked.ramp_hole)
  van_holes = around(job, van.x, van.y)
  ramp_holes = around(job, ramp.along, ramp.above)
  prove every landing: Placement {
    if is_landing(job, marked, landing) {
      van_holes.has((landing.van_hole.x, landing.van_hole.y))
        and ramp_holes.has((landing.ramp_hole.along, landing.ramp_hole.above))
    }
  }

  van_holes.flat_map(((x, y)) => {
    ramp_holes.map(((along, above)) => {
      Placement { ..marked, van_hole: VanSpot { x, y }, ramp_hole: RampSpot { along, above } }
    })
  })
}

// Returns where one hole may land.
fn around(job: Job, across: Millimeters, up: Millimeters) -> List<(Millimeters, Millimeters)> {
  claim every x: Millimeters, y: Millimeters {
    result.has((x, y)) == (max((x - across).abs(), (y - up).abs()) <= job.drill_tolerance_mm)
  }

  (xs, ys) = (near(job, across), near(job, up))
  xs.flat_map(x => ys.map(y => (x, y)))
}

fn near(job: Job, mark: Millimeters) -> List<Millimeters> {
  claim every position: Millimeters {
    result.has(position) == ((position - mark).abs() <= job.drill_tolerance_mm)
  }

  var positions = List<Millimeters>()
  for position in mark - job.drill_tolerance_mm..mark + job.drill_tolerance_mm + 1 {
    positions.push(position)
  }

  positions
}
