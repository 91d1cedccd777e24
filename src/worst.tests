import ./catalog { Strut }
import ./job { RampArea, VanArea, VanSpot }
import ./samples { plain_job, plain_placement }

// Lowered, the strut runs 20 mm along the ramp and 3 mm down. It gets down to 9.995 mm if the
// holes land about level, but stays over 10.2 mm at any of the farthest landings.
test "the shortest strut can be at a landing that's between the farthest ones" {
  set_time_limit(120s)
  job = Job {
    ..plain_job(),
    stowed_deg: 0.1,
    van_areas: [VanArea { name: "bracket", x: (375, 385), y: (-2, 8) }],
    ramp_areas: [RampArea { name: "rail", along: (395, 405), above: (-5, 5) }],
    stroke_margin_mm: 1,
    drill_tolerance_mm: 5,
  }

  strut = Strut { ..plain_placement().strut, compressed_mm: 8.9, extended_n: 1, compressed_n: 1 }
  var placement = Placement { ..plain_placement(), strut, van_hole: VanSpot { x: 380, y: 3 } }
  expect least_margins(safety.approve(job, placement)).to_bottom == 1095

  placement.strut.compressed_mm = 9
  expect safety.approve(job, placement) fails :within_stroke
}
