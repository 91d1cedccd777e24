import random
import ./any_size
import ./catalog { Strut }
import ./job { Kilograms, RampArea, RampSpot, VanArea, VanSpot }
import ./safety { first_broken_rule }
import ./samples { plain_job, plain_placement, with_strut }
import ./search
import /test/support/model { Holes, Model }
import /test/support/vans

test "a ramp that stays down on a mild day is rejected if it would rise on a hot one" {
  // 2 × 350 N × 0.24 m reaches the weight's 196.133 N·m at 69.1 °C. Friction would still hold it.
  placement = with_strut(Strut { ..plain_placement().strut, extended_n: 350, compressed_n: 350 })
  job = Job { ..plain_job(), hold_down_n: 0 }
  expect first_broken_rule(Job { ..job, hottest_c: 69 }, placement) is none
  expect first_broken_rule(Job { ..job, hottest_c: 70 }, placement) == :stays_down

  // At 20 °C, it has 28.133 N to spare.
  expect first_broken_rule(Job { ..job, hold_down_n: 28 }, placement) is none
  expect first_broken_rule(Job { ..job, hold_down_n: 29 }, placement) == :stays_down
}

// The struts' 144 N·m grows by 1.44 N·m with each percent, and the margin allows 166.133 N·m.
test "the strongest strut that its tolerance allows has to leave the whole margin" {
  job = Job { ..plain_job(), hold_down_n: 30, gas_loss_pct: each(0, 50) }
  strut = plain_placement().strut
  expect first_broken_rule(job, with_strut(Strut { ..strut, tolerance_pct: 15 })) is none
  expect first_broken_rule(job, with_strut(Strut { ..strut, tolerance_pct: 16 })) == :stays_down
}

// The arm is 240.3593 mm, so the struts' 196.1332 N·m just beats the weight's 196.133 N·m.
test "a ramp that would only just rise is rejected, even if the job asks for no margin" {
  placement = Placement {
    strut: Strut { ..plain_placement().strut, extended_n: 408, compressed_n: 408, friction_n: 0 },
    van_hole: VanSpot { x: 0, y: -302 },
    ramp_hole: RampSpot { along: 397, above: 0 },
  }

  job = Job { ..plain_job(), stroke_margin_mm: 1, hold_down_n: 0 }
  expect first_broken_rule(job, placement) == :stays_down
}

test "neither a stiff hinge nor stiff seals count as holding the lowered ramp down" {
  // The struts' 240 N·m beats the weight's 196.133 N·m by far less than either friction.
  strut = Strut { ..plain_placement().strut, extended_n: 500, compressed_n: 500 }
  expect first_broken_rule(Job { ..plain_job(), hinge_friction_nm: 500 }, with_strut(strut))
    == :stays_down
  expect first_broken_rule(plain_job(), with_strut(Strut { ..strut, friction_n: 1000 }))
    == :stays_down
}

test "a counterweighted ramp that its struts hold down is rejected if it would rise in the cold" {
  job = Job {
    ..plain_job(),
    center_of_mass: RampSpot { along: -330, above: 0 },
    van_areas: [VanArea { name: "pillar", x: (0, 0), y: (300, 300) }],
    stowed_deg: 1,
    stroke_margin_mm: 1,
  }

  placement = Placement { ..plain_placement(), van_hole: VanSpot { x: 0, y: 300 } }
  expect first_broken_rule(Job { ..job, coldest_c: 20 }, placement) is none
  expect first_broken_rule(job, placement) == :stays_down

  // Losing gas does the same. The struts have 144 N·m, and the ramp needs 139.448 N·m of it.
  mild = Job { ..job, coldest_c: 20 }
  expect first_broken_rule(Job { ..mild, gas_loss_pct: 3 }, placement) is none
  expect first_broken_rule(Job { ..mild, gas_loss_pct: 4 }, placement) == :stays_down
}

// The model gives the program no benefit of the doubt here.
test "with no margin, a real design stays down on the lightest ramp that it's approved for" (
  seed: u32,
) {
  set_time_limit(120s)
  scene = each(vans.draw(seed), vans.with_tolerances(seed, 0))
  var job = Job { ..scene.job, hold_down_n: 0 }
  design = search.best_design(job, scene.struts) else return
  for grams in reverse 1..job.mass_kg.units {
    lighter = Job { ..job, mass_kg: Kilograms.units(grams) }
    if not passes(lighter, design.placement) { break }
    job = lighter
  }

  holes = Holes { van: design.placement.van_hole, ramp: design.placement.ramp_hole }
  expect Model(job, design.placement.strut).least_holding(holes).unrounded() >= 0.0
}

fn weighing(job: Job, grams: Int) -> Job { Job { ..job, mass_kg: Kilograms.units(grams) } }

// Returns an approved mass and a refused one that are a gram apart, if there are both.
fn tipping_masses(job: Job, placement: Placement) -> (Int, Int)? {
  ends = [1, 1_000_000]
  var approved =
    try ends.first_where(grams => first_broken_rule(weighing(job, grams), placement) is none)
  var refused =
    try ends.first_where(grams => first_broken_rule(weighing(job, grams), placement) is not none)
  while (approved - refused).abs() > 1 {
    grams = (approved + refused) / 2
    if first_broken_rule(weighing(job, grams), placement) is none {
      approved = grams
    } else {
      refused = grams
    }
  }

  (approved, refused)
}

test "a ramp of any size really stays down at the last gram that it's approved for" (seed: u32) {
  set_time_limit(120s)
  var rng = random.new(u64(seed)), tried = 0
  while tried < 40 {
    (job, placement) = any_size.draw(edit rng)
    some((approved, refused)) = tipping_masses(job, placement) else continue
    tried += 1

    // The model never allows a ramp that rises. A gram further, it has to be in doubt at least.
    holes = Holes { van: placement.van_hole, ramp: placement.ramp_hole }
    expect Model(weighing(job, approved), placement.strut).keeps(holes, :stays_down, :allow)
    expect not Model(weighing(job, refused), placement.strut).keeps(holes, :stays_down, :refuse)
  }
}

// The weight's 0.693 N·m is met by 0.688 N·m, and rounding is worth far more than the difference.
test "huge struts are approved where the ramp only just stays down" {
  job = Job {
    ..plain_job(),
    mass_kg: 0.044,
    center_of_mass: RampSpot { along: 569, above: 1566 },
    lowered_deg: -85.4,
    stowed_deg: -85.3,
    hottest_c: 193,
    strut_count: 3,
    van_areas: [VanArea { name: "van", x: (1975, 1975), y: (162, 162) }],
    ramp_areas: [RampArea { name: "ramp", along: (0, 0), above: (-1, -1) }],
    hold_down_n: 0,
  }

  strut = Strut {
    ..plain_placement().strut,
    extended_mm: 2059.4,
    compressed_mm: 1905.6,
    extended_n: 62_536,
    compressed_n: 98_736,
    tolerance_pct: 15,
  }

  holes = Holes { van: VanSpot { x: 1975, y: 162 }, ramp: RampSpot { along: 0, above: -1 } }
  placement = Placement { strut, van_hole: holes.van, ramp_hole: holes.ramp }
  expect tipping_masses(job, placement) == (44, 43)
  expect Model(job, strut).stays_down(holes, :allow)
  expect not Model(weighing(job, 43), strut).stays_down(holes, :allow)
}
