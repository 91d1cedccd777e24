// Random placements from the whole of the ranges that a job and a catalog may have.
import random { Rng }
import ./balance { Placement }
import ./catalog { Length, Strut }
import ./job { Degrees, Job, RampArea, RampSpot, VanArea, VanSpot }
import ./samples { plain_job, plain_placement }

// Returns a number from 1 to `most`, which is often of a far smaller order.
fn up_to(edit rng: Rng, most: Int) -> Int {
  rng.between(1, most / (rng.choice([1, 1, 10, 1000]) else panic("there are four")))
}

fn either_way(edit rng: Rng, most: Int) -> Int {
  size = up_to(edit rng, most)
  rng.between(-size, size)
}

// Draws one placement of any size, strength and stiffness that's accepted. The strut fits, and the
// job asks for no margin to hold the ramp down.
pub fn draw(edit rng: Rng) -> (Job, Placement) {
  lowered = rng.between(-900, 1799)
  coldest = rng.between(-100, 200)
  everywhere = (-10_000, 10_000)
  job = Job {
    ..plain_job(),
    center_of_mass: RampSpot {
      along: rng.between(-10_000, 10_000),
      above: either_way(edit rng, 10_000),
    },
    lowered_deg: Degrees.units(lowered),
    stowed_deg: Degrees.units(lowered + 1),
    coldest_c: coldest,
    hottest_c: rng.between(coldest, 200),
    strut_count: rng.between(1, 8),
    van_areas: [VanArea { name: "van", x: everywhere, y: everywhere }],
    ramp_areas: [RampArea { name: "ramp", along: everywhere, above: everywhere }],
    stroke_margin_mm: 1,
    hold_down_n: 0,
    drill_tolerance_mm: rng.below(2),
    gas_loss_pct: rng.below(51),
  }

  loop {
    // The van's hole is measured from either the hinge or the ramp's hole.
    ramp_hole = RampSpot { along: either_way(edit rng, 9999), above: either_way(edit rng, 9999) }
    start = if rng.chance(0.5) { job.pivot() } else { job.locate(ramp_hole, lowered) }
    x = start.x / 1000 + either_way(edit rng, 9999)
    y = start.y / 1000 + either_way(edit rng, 9999)
    if max(x.abs(), y.abs()) > 9999 { continue }

    placement = Placement { ..plain_placement(), van_hole: VanSpot { x, y }, ramp_hole }
    (shortest, longest) = placement.length_range(job)
    spare = 10 + 30 * job.drill_tolerance_mm + up_to(edit rng, 2000)
    push = up_to(edit rng, 100_000)
    (compressed, extended) = (shortest / 100 - spare, longest / 100 + spare)
    if compressed < 10 or extended > 100_000 { continue }

    strut = Strut {
      ..placement.strut,
      extended_mm: Length.units(extended),
      compressed_mm: Length.units(compressed),
      extended_n: rng.between(1, push),
      compressed_n: push,
      tolerance_pct: rng.below(26),
    }

    return (job, Placement { ..placement, strut })
  }
}
