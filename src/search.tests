import ./brute_force
import ./job { RampArea, RampSpot, VanArea, VanSpot }
import ./samples { example_job, example_struts, plain_job, plain_placement }
import ./scenes
import ./swing
import /test/support/scene { Scene }
import /test/support/vans

fn lightest_by_brute_force(scene: Scene) -> Int? {
  var forces = List<Int>()
  for strut in scene.struts {
    for van in scene.job.van_areas {
      for ramp in scene.job.ramp_areas {
        forces += brute_force.safe_forces(scene.job, strut, van, ramp)
      }
    }
  }

  forces.min()
}

// Returns true if the scene has a safe design.
fn check_against_brute_force(scene: Scene) -> Bool {
  found = best_design(scene.job, scene.struts)
  lightest = lightest_by_brute_force(scene) else {
    expect found is none
    return false
  }

  expect found is some(design)
    and design.job == scene.job
    and scene.struts.has(design.placement.strut)
    and lightest <= worst.handling(design).force <= lightest + 100
  true
}

test "the search is within 0.1 N of trying every pair, and finds none only if that does" (
  seed: u32,
) {
  set_time_limit(120s)
  _ = check_against_brute_force(scenes.small(seed))
}

test "with tolerances, it's as near to trying every build of every pair" (seed: u32) {
  set_time_limit(120s)
  _ = check_against_brute_force(scenes.with_tolerances(seed))
}

test "the random scenes include plenty with a design, and plenty without" {
  set_time_limit(120s)
  has_tolerances = each(false, true)
  var solved = 0
  for seed in 0..60 {
    scene = if has_tolerances { scenes.with_tolerances(u32(seed)) } else { scenes.small(u32(seed)) }
    if check_against_brute_force(scene) { solved += 1 }
  }

  expect 15 <= solved <= 54
}

test "the example needs under 48 N" {
  design = best_design(example_job(), example_struts()) else panic("the example has a design")
  expect design.placement.strut.name == "GS28-300-1400"
  expect 47_700 <= swing.peak(design).force <= 47_877
}

test "a strut that's made more exactly beats one that's lighter only by its catalog" {
  loose = Strut { ..plain_placement().strut, name: "loose", tolerance_pct: 10 }
  tight = Strut { ..loose, name: "tight", friction_n: 30, tolerance_pct: 1 }
  expect best_design(plain_job(), [loose, tight])?.placement.strut == tight
  expect best_design(plain_job(), [Strut { ..loose, tolerance_pct: 1 }, tight]) is some(design)
    and design.placement.strut.name == "loose"
}

test "a strut with less stroke than its two margins has no design" {
  strut = Strut { ..plain_placement().strut, compressed_mm: 700 }
  expect best_design(plain_job(), [strut]) is none
}

test "a hole may be on the hinge, where the strut does nothing" {
  var job = plain_job()
  job.van_areas[0].x = (0, 0)
  job.van_areas[0].y = (0, 0)
  job.ramp_areas[0].along = (0, 501)  // At some angles, 500 mm rounds to just inside the margin.
  job.ramp_areas[0].above = (0, 0)
  design = best_design(job, [plain_placement().strut]) else panic("501 mm is in the stroke")
  expect design.placement.van_hole == VanSpot { x: 0, y: 0 }
  expect design.placement.ramp_hole == RampSpot { along: 501, above: 0 }
}

fn choice(seed: Int) -> Text {
  scene = vans.draw(seed)
  design = best_design(scene.job, scene.struts) else return "no design"
  (van, ramp) = (design.placement.van_hole, design.placement.ramp_hole)
  "{design.placement.strut.name} from ({van.x}, {van.y}) to ({ramp.along}, {ramp.above})"
}

// Many designs are within 0.1 N of the best. These pin the ones that the search's order picks.
test choice {
  0 => "GS-1 from (605, 476) to (507, 2)"
  1 => "GS-0 from (1239, 159) to (517, -24)"
  2 => "GS-1 from (-2342, 410) to (368, -4)"
  3 => "GS-1 from (1117, 424) to (407, 25)"
  4 => "GS-0 from (-1414, 722) to (438, 5)"
  5 => "GS-0 from (-1248, 279) to (443, 32)"
  6 => "GS-1 from (1423, 1114) to (-22, -9)"
  7 => "GS-0 from (1223, -188) to (501, 41)"
  8 => "GS-0 from (1974, 262) to (303, 63)"
  9 => "GS-1 from (-3050, 144) to (-51, 1)"
}

// A walk that skipped the touching pairs would end at an `above` of -14, which is about as light.
test "with no drill tolerance, struts that just touch the clear space don't sway the choice" {
  var job = Job { ..example_job(), mass_kg: 24, lowered_deg: -11, hold_down_n: 20 }
  job.van_areas[0] = VanArea { name: "post", x: (-57, 3), y: (209, 340) }
  job.ramp_areas = [
    RampArea { name: "rail", along: (150, 900), above: (-3, 57) },
    RampArea { name: "lip", along: (366, 460), above: (-15, -14) },
  ]

  job.clear_space = [VanArea { name: "wheel", x: (-1400, -8), y: (380, 500) }]
  design = best_design(job, example_struts()) else panic("the lip has safe holes")
  expect design.placement.van_hole == VanSpot { x: 3, y: 336 }
  expect design.placement.ramp_hole == RampSpot { along: 421, above: -15 }
}
