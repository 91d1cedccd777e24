import ./brute_force
import ./catalog { Strut }
import ./job { RampArea, RampSpot, Span, VanArea, VanSpot }
import ./samples { plain_job, plain_placement, with_strut }
import ./scenes
import /test/support/model { Holes, Model }

test "a safe placement is approved, and an unsafe one isn't" {
  expect approve(plain_job(), plain_placement()).placement == plain_placement()
  expect approve(Job { ..plain_job(), mass_kg: 1 }, plain_placement()) fails :stays_down
}

test "a hole may be on an area's edge, but not past it" {
  job = Job { ..plain_job(), stroke_margin_mm: 1 }
  safe = plain_placement()
  expect first_broken_rule(job, Placement { ..safe, van_hole: VanSpot { x: 10, y: -300 } }) is none
  expect first_broken_rule(job, Placement { ..safe, van_hole: VanSpot { x: 11, y: -300 } })
    == :inside_areas
  expect first_broken_rule(job, Placement { ..safe, ramp_hole: RampSpot { along: 400, above: -1 } })
    == :inside_areas
}

// The plain strut has exactly the margin to spare at each end.
test "a strut can't use the margin at either end of its stroke" {
  strut = plain_placement().strut
  expect first_broken_rule(plain_job(), with_strut(Strut { ..strut, compressed_mm: 490.1 }))
    == :within_stroke
  expect first_broken_rule(plain_job(), with_strut(Strut { ..strut, extended_mm: 709.9 }))
    == :within_stroke
}

test "a strut that fits at both ends of the swing can still overextend in the middle" {
  job = Job { ..plain_job(), stowed_deg: 180 }
  placement = with_strut(Strut { ..plain_placement().strut, extended_mm: 600 })
  expect first_broken_rule(job, placement) == :within_stroke
}

fn with_clear_space(x: Span, y: Span) -> Job {
  far_away = VanArea { name: "far away", x: (-3000, -2000), y: (0, 100) }
  Job { ..plain_job(), clear_space: [far_away, VanArea { name: "bay", x, y }] }
}

test "the clear space is kept from the strut's surface, all through the swing" {
  // The stowed strut is upright at x = 0, and is 20 mm thick.
  expect first_broken_rule(with_clear_space((-900, -11), (0, 900)), plain_placement()) is none
  expect first_broken_rule(with_clear_space((-900, -10), (0, 900)), plain_placement())
    == :out_of_clear_space

  // Only the middle of the strut passes through this, in the middle of the swing.
  expect first_broken_rule(with_clear_space((150, 151), (0, 1)), plain_placement())
    == :out_of_clear_space
}

fn with_drill_tolerance(job: Job, millimeters: Int) -> Job {
  Job {
    ..job,
    drill_tolerance_mm: millimeters,
    stroke_margin_mm: 1,
    ramp_areas: [RampArea { name: "rail", along: (390, 410), above: (-5, 5) }],
  }
}

test "all of a hole's landings have to be in one area" {
  var job = with_drill_tolerance(plain_job(), 2)
  job.van_areas[0].x = (-2, 2)
  expect first_broken_rule(job, plain_placement()) is none

  // Each landing is in one of these two.
  job.van_areas = [
    VanArea { ..job.van_areas[0], x: (-9, 1) },
    VanArea { ..job.van_areas[0], x: (-1, 9) },
  ]
  expect first_broken_rule(job, plain_placement()) == :inside_areas

  // The plain ramp hole is on its area's edge.
  expect first_broken_rule(Job { ..plain_job(), drill_tolerance_mm: 1 }, plain_placement())
    == :inside_areas
}

// With both holes 2 mm off, the strut is from 494.401 mm to 704.011 mm long.
test "every landing has to leave the whole margin at each end of the stroke" {
  job = with_drill_tolerance(plain_job(), 2)
  strut = Strut { ..plain_placement().strut, compressed_mm: 493.4, extended_mm: 705.1 }
  expect first_broken_rule(job, with_strut(strut)) is none
  expect first_broken_rule(job, with_strut(Strut { ..strut, compressed_mm: 493.5 }))
    == :within_stroke
  expect first_broken_rule(job, with_strut(Strut { ..strut, extended_mm: 705 })) == :within_stroke
}

// The farthest landings put the stowed strut about 0.7 mm or 5 mm to one side of the pin.
test "a clear space that's between the farthest landings is kept clear too" {
  pin = VanArea { name: "pin", x: (0, 0), y: (0, 0) }
  job = Job { ..with_drill_tolerance(plain_job(), 5), lowered_deg: 89.9, clear_space: [pin] }
  wire = with_strut(Strut { ..plain_placement().strut, extended_mm: 800, diameter_mm: 0.1 })
  farthest = Placement {
    ..wire,
    van_hole: VanSpot { x: each(-5, 5), y: each(-305, -295) },
    ramp_hole: RampSpot { along: each(395, 405), above: each(-5, 5) },
  }

  expect is_out_of_clear_space(job, farthest)
  expect first_broken_rule(job, wire) == :out_of_clear_space
}

// The arm grows from 240 mm to 242.8 mm, which leaves 50.45 N of the 52.13 N.
test "every landing has to leave the lowered ramp held down" {
  job = with_drill_tolerance(plain_job(), 2)
  expect first_broken_rule(Job { ..job, hold_down_n: 50 }, plain_placement()) is none
  expect first_broken_rule(Job { ..job, hold_down_n: 51 }, plain_placement()) == :stays_down
}

// Returns how many of the rules a placement gets past.
fn rules_kept(first_broken: Rule?) -> Int { first_broken.map(rule => Int(rule)) else Rule.all.size }

test "the check agrees with a separate calculation, on which rule is broken if any" (seed: u32) {
  set_time_limit(120s)
  scene = each(scenes.small(seed), scenes.with_tolerances(seed))
  (job, strut) = (scene.job, scene.struts[0])
  ramp = Model(job, strut)
  for placement in brute_force.placements(strut, job.van_areas[0], job.ramp_areas[0]) {
    holes = Holes { van: placement.van_hole, ramp: placement.ramp_hole }
    expect rules_kept(ramp.first_broken_rule(holes, :refuse))
      <= rules_kept(first_broken_rule(job, placement))
      <= rules_kept(ramp.first_broken_rule(holes, :allow))
  }
}

test "in the random scenes, each rule often divides safe holes from unsafe ones" {
  set_time_limit(120s)
  has_tolerances = each(false, true)
  var dividing = List<Rule>()
  for seed in 0..100 {
    scene = if has_tolerances { scenes.with_tolerances(u32(seed)) } else { scenes.small(u32(seed)) }
    placements = brute_force.all_placements(scene.job, scene.struts[0])
    broken = placements.filter_map(placement => first_broken_rule(scene.job, placement))
    if broken.size < placements.size { dividing += Rule.all.filter(rule => broken.has(rule)) }
  }

  for rule in [Rule.within_stroke, :out_of_clear_space, :stays_down] {
    expect dividing.count(other => other == rule) >= 10
  }
}
