import random
import ./catalog { Strut }
import ./job { Kilograms, RampArea, RampSpot, Span, VanArea, VanSpot }
import ./samples { plain_job, plain_placement }
import ./scenes
import ./search
import /test/support/model { Holes, Model }
import /test/support/vans

fn with_strut(strut: Strut) -> Placement { Placement { ..plain_placement(), strut } }

test "a safe placement is approved, and an unsafe one isn't" {
  expect approve(plain_job(), plain_placement()).placement == plain_placement()
  expect approve(Job { ..plain_job(), mass_kg: 1 }, plain_placement()) fails :stays_down
}

test "a hole may be on an area's edge, but not past it" {
  job = Job { ..plain_job(), stroke_margin_mm: 1 }
  safe = plain_placement()
  expect first_broken_rule(job, Placement { ..safe, van_hole: VanSpot { x: 10, y: -300 } }) is none
  expect first_broken_rule(job, Placement { ..safe, van_hole: VanSpot { x: 11, y: -300 } })
    == :inside_areas
  expect first_broken_rule(job, Placement { ..safe, ramp_hole: RampSpot { along: 400, above: -1 } })
    == :inside_areas
}

// The plain strut has exactly the margin to spare at each end.
test "a strut can't use the margin at either end of its stroke" {
  strut = plain_placement().strut
  expect first_broken_rule(plain_job(), with_strut(Strut { ..strut, compressed_mm: 490.1 }))
    == :within_stroke
  expect first_broken_rule(plain_job(), with_strut(Strut { ..strut, extended_mm: 709.9 }))
    == :within_stroke
}

test "a strut that fits at both ends of the swing can still overextend in the middle" {
  job = Job { ..plain_job(), stowed_deg: 180 }
  placement = with_strut(Strut { ..plain_placement().strut, extended_mm: 600 })
  expect first_broken_rule(job, placement) == :within_stroke
}

fn with_clear_space(x: Span, y: Span) -> Job {
  far_away = VanArea { name: "far away", x: (-3000, -2000), y: (0, 100) }
  Job { ..plain_job(), clear_space: [far_away, VanArea { name: "bay", x, y }] }
}

test "the clear space is kept from the strut's surface, all through the swing" {
  // The stowed strut is upright at x = 0, and is 20 mm thick.
  expect first_broken_rule(with_clear_space((-900, -11), (0, 900)), plain_placement()) is none
  expect first_broken_rule(with_clear_space((-900, -10), (0, 900)), plain_placement())
    == :out_of_clear_space

  // Only the middle of the strut passes through this, in the middle of the swing.
  expect first_broken_rule(with_clear_space((150, 151), (0, 1)), plain_placement())
    == :out_of_clear_space
}

test "a ramp that stays down on a mild day is rejected if it would rise on a hot one" {
  // 2 × 350 N × 0.24 m reaches the weight's 196.133 N·m at 69.1 °C. Friction would still hold it.
  placement = with_strut(Strut { ..plain_placement().strut, extended_n: 350, compressed_n: 350 })
  job = Job { ..plain_job(), hold_down_n: 0 }
  expect first_broken_rule(Job { ..job, hottest_c: 69 }, placement) is none
  expect first_broken_rule(Job { ..job, hottest_c: 70 }, placement) == :stays_down

  // At 20 °C, it has 28.133 N to spare.
  expect first_broken_rule(Job { ..job, hold_down_n: 28 }, placement) is none
  expect first_broken_rule(Job { ..job, hold_down_n: 29 }, placement) == :stays_down
}

// The struts' 144 N·m grows by 1.44 N·m with each percent, and the margin allows 166.133 N·m.
test "the strongest strut that its tolerance allows has to leave the whole margin" {
  job = Job { ..plain_job(), hold_down_n: 30, gas_loss_pct: each(0, 50) }
  strut = plain_placement().strut
  expect first_broken_rule(job, with_strut(Strut { ..strut, tolerance_pct: 15 })) is none
  expect first_broken_rule(job, with_strut(Strut { ..strut, tolerance_pct: 16 })) == :stays_down
}

// The arm is 240.3593 mm, so the struts' 196.1332 N·m just beats the weight's 196.133 N·m.
test "a ramp that would only just rise is rejected, even if the job asks for no margin" {
  placement = Placement {
    strut: Strut { ..plain_placement().strut, extended_n: 408, compressed_n: 408, friction_n: 0 },
    van_hole: VanSpot { x: 0, y: -302 },
    ramp_hole: RampSpot { along: 397, above: 0 },
  }

  job = Job { ..plain_job(), stroke_margin_mm: 1, hold_down_n: 0 }
  expect first_broken_rule(job, placement) == :stays_down
}

test "neither a stiff hinge nor stiff seals count as holding the lowered ramp down" {
  // The struts' 240 N·m beats the weight's 196.133 N·m by far less than either friction.
  strut = Strut { ..plain_placement().strut, extended_n: 500, compressed_n: 500 }
  expect first_broken_rule(Job { ..plain_job(), hinge_friction_nm: 500 }, with_strut(strut))
    == :stays_down
  expect first_broken_rule(plain_job(), with_strut(Strut { ..strut, friction_n: 1000 }))
    == :stays_down
}

test "a counterweighted ramp that its struts hold down is rejected if it would rise in the cold" {
  job = Job {
    ..plain_job(),
    center_of_mass: RampSpot { along: -330, above: 0 },
    van_areas: [VanArea { name: "pillar", x: (0, 0), y: (300, 300) }],
    stowed_deg: 1,
    stroke_margin_mm: 1,
  }

  placement = Placement { ..plain_placement(), van_hole: VanSpot { x: 0, y: 300 } }
  expect first_broken_rule(Job { ..job, coldest_c: 20 }, placement) is none
  expect first_broken_rule(job, placement) == :stays_down

  // Losing gas does the same. The struts have 144 N·m, and the ramp needs 139.448 N·m of it.
  mild = Job { ..job, coldest_c: 20 }
  expect first_broken_rule(Job { ..mild, gas_loss_pct: 3 }, placement) is none
  expect first_broken_rule(Job { ..mild, gas_loss_pct: 4 }, placement) == :stays_down
}

fn with_drill_tolerance(job: Job, millimeters: Int) -> Job {
  Job {
    ..job,
    drill_tolerance_mm: millimeters,
    stroke_margin_mm: 1,
    ramp_areas: [RampArea { name: "rail", along: (390, 410), above: (-5, 5) }],
  }
}

test "all of a hole's landings have to be in one area" {
  var job = with_drill_tolerance(plain_job(), 2)
  job.van_areas[0].x = (-2, 2)
  expect first_broken_rule(job, plain_placement()) is none

  // Each landing is in one of these two.
  job.van_areas = [
    VanArea { ..job.van_areas[0], x: (-9, 1) },
    VanArea { ..job.van_areas[0], x: (-1, 9) },
  ]
  expect first_broken_rule(job, plain_placement()) == :inside_areas

  // The plain ramp hole is on its area's edge.
  expect first_broken_rule(Job { ..plain_job(), drill_tolerance_mm: 1 }, plain_placement())
    == :inside_areas
}

// With both holes 2 mm off, the strut is from 494.401 mm to 704.011 mm long.
test "every landing has to leave the whole margin at each end of the stroke" {
  job = with_drill_tolerance(plain_job(), 2)
  strut = Strut { ..plain_placement().strut, compressed_mm: 493.4, extended_mm: 705.1 }
  expect first_broken_rule(job, with_strut(strut)) is none
  expect first_broken_rule(job, with_strut(Strut { ..strut, compressed_mm: 493.5 }))
    == :within_stroke
  expect first_broken_rule(job, with_strut(Strut { ..strut, extended_mm: 705 })) == :within_stroke
}

// The farthest landings put the stowed strut about 0.7 mm or 5 mm to one side of the pin.
test "a clear space that's between the farthest landings is kept clear too" {
  pin = VanArea { name: "pin", x: (0, 0), y: (0, 0) }
  job = Job { ..with_drill_tolerance(plain_job(), 5), lowered_deg: 89.9, clear_space: [pin] }
  wire = with_strut(Strut { ..plain_placement().strut, extended_mm: 800, diameter_mm: 0.1 })
  farthest = Placement {
    ..wire,
    van_hole: VanSpot { x: each(-5, 5), y: each(-305, -295) },
    ramp_hole: RampSpot { along: each(395, 405), above: each(-5, 5) },
  }

  expect is_out_of_clear_space(job, farthest)
  expect first_broken_rule(job, wire) == :out_of_clear_space
}

// The arm grows from 240 mm to 242.8 mm, which leaves 50.45 N of the 52.13 N.
test "every landing has to leave the lowered ramp held down" {
  job = with_drill_tolerance(plain_job(), 2)
  expect first_broken_rule(Job { ..job, hold_down_n: 50 }, plain_placement()) is none
  expect first_broken_rule(Job { ..job, hold_down_n: 51 }, plain_placement()) == :stays_down
}

// Returns how many of the rules a placement gets past.
fn rules_kept(first_broken: Rule?) -> Int { first_broken.map(rule => Int(rule)) else Rule.all.size }

test "the check agrees with a separate calculation, on which rule is broken if any" (seed: u32) {
  set_time_limit(120s)
  scene = each(scenes.small(seed), scenes.with_tolerances(seed))
  (job, strut) = (scene.job, scene.struts[0])
  ramp = Model(job, strut)
  for placement in scenes.placements(strut, job.van_areas[0], job.ramp_areas[0]) {
    holes = Holes { van: placement.van_hole, ramp: placement.ramp_hole }
    expect rules_kept(ramp.first_broken_rule(holes, :refuse))
      <= rules_kept(first_broken_rule(job, placement))
      <= rules_kept(ramp.first_broken_rule(holes, :allow))
  }
}

test "in the random scenes, each rule often divides safe holes from unsafe ones" {
  set_time_limit(120s)
  has_tolerances = each(false, true)
  var dividing = List<Rule>()
  for seed in 0..100 {
    scene = if has_tolerances { scenes.with_tolerances(u32(seed)) } else { scenes.small(u32(seed)) }
    placements = scenes.all_placements(scene.job, scene.struts[0])
    broken = placements.filter_map(placement => first_broken_rule(scene.job, placement))
    if broken.size < placements.size { dividing += Rule.all.filter(rule => broken.has(rule)) }
  }

  for rule in [Rule.within_stroke, :out_of_clear_space, :stays_down] {
    expect dividing.count(other => other == rule) >= 10
  }
}

// The model gives the program no benefit of the doubt here.
test "with no margin, a real design stays down on the lightest ramp that it's approved for" (
  seed: u32,
) {
  set_time_limit(120s)
  scene = each(vans.draw(seed), vans.with_tolerances(seed, 0))
  var job = Job { ..scene.job, hold_down_n: 0 }
  design = search.best_design(job, scene.struts) else return
  for grams in reverse 1..job.mass_kg.units {
    lighter = Job { ..job, mass_kg: Kilograms.units(grams) }
    if not stays_down(lighter, design.placement) { break }
    job = lighter
  }

  holes = Holes { van: design.placement.van_hole, ramp: design.placement.ramp_hole }
  expect Model(job, design.placement.strut).least_holding(holes).unrounded() >= 0.0
}

fn weighing(job: Job, grams: Int) -> Job { Job { ..job, mass_kg: Kilograms.units(grams) } }

// Returns an approved mass and a refused one that are a gram apart, if there are both.
fn tipping_masses(job: Job, placement: Placement) -> (Int, Int)? {
  ends = [1, 1_000_000]
  var approved =
    try ends.first_where(grams => first_broken_rule(weighing(job, grams), placement) is none)
  var refused =
    try ends.first_where(grams => first_broken_rule(weighing(job, grams), placement) is not none)
  while (approved - refused).abs() > 1 {
    grams = (approved + refused) / 2
    if first_broken_rule(weighing(job, grams), placement) is none {
      approved = grams
    } else {
      refused = grams
    }
  }

  (approved, refused)
}

test "a ramp of any size really stays down at the last gram that it's approved for" (seed: u32) {
  set_time_limit(120s)
  var rng = random.new(u64(seed)), tried = 0
  while tried < 40 {
    (job, placement) = scenes.of_any_size(edit rng)
    some((approved, refused)) = tipping_masses(job, placement) else continue
    tried += 1

    // The model never allows a ramp that rises. A gram further, it has to be in doubt at least.
    holes = Holes { van: placement.van_hole, ramp: placement.ramp_hole }
    expect Model(weighing(job, approved), placement.strut).keeps(holes, :stays_down, :allow)
    expect not Model(weighing(job, refused), placement.strut).keeps(holes, :stays_down, :refuse)
  }
}

// The weight's 0.693 N·m is met by 0.688 N·m, and rounding is worth far more than the difference.
test "huge struts are approved where the ramp only just stays down" {
  job = Job {
    ..plain_job(),
    mass_kg: 0.044,
    center_of_mass: RampSpot { along: 569, above: 1566 },
    lowered_deg: -85.4,
    stowed_deg: -85.3,
    hottest_c: 193,
    strut_count: 3,
    van_areas: [VanArea { name: "van", x: (1975, 1975), y: (162, 162) }],
    ramp_areas: [RampArea { name: "ramp", along: (0, 0), above: (-1, -1) }],
    hold_down_n: 0,
  }

  strut = Strut {
    ..plain_placement().strut,
    extended_mm: 2059.4,
    compressed_mm: 1905.6,
    extended_n: 62_536,
    compressed_n: 98_736,
    tolerance_pct: 15,
  }

  holes = Holes { van: VanSpot { x: 1975, y: 162 }, ramp: RampSpot { along: 0, above: -1 } }
  placement = Placement { strut, van_hole: holes.van, ramp_hole: holes.ramp }
  expect tipping_masses(job, placement) == (44, 43)
  expect Model(job, strut).stays_down(holes, :allow)
  expect not Model(weighing(job, 43), strut).stays_down(holes, :allow)
}
