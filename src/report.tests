import ./balance { Placement }
import ./catalog { Strut }
import ./job { Job, RampArea, RampSpot, VanArea, VanSpot }
import ./samples { plain_job, plain_placement }
import ./search
import /test/support/printout { Printout }

fn plain_design() -> Design {
  safety.approve(plain_job(), plain_placement()) catch _ { panic("the plain placement is safe") }
}

// Lowered, the weight's 196.133 N·m is met by 144 N·m at 20 °C, and by 134.176 N·m at 0 °C. The
// seals add 12 N·m, and the handle is 1 m from the hinge.
test "the figures are those worked out by hand" {
  expect drilling(plain_design()).lines() == [
    "Drilling positions",
    "  Van   bracket      x    0 mm      y  -300 mm",
    "  Ramp  rail     along  400 mm  above     0 mm",
  ]

  expect margins(plain_design()).lines() == [
    "Margins",
    "  Each strut stops 10.0 mm from bottoming out, and 10.0 mm from full extension.",
    "  Without friction, the lowered ramp is held down by 61.9 N at 0 °C and 52.1 N at 20 °C.",
  ]
}

test "the area that's named is the first that has all of the hole's landings" {
  var job = Job { ..plain_job(), drill_tolerance_mm: 2, stroke_margin_mm: 1 }
  job.van_areas =
    [1, 2, 3].map(edge => VanArea { name: "van{edge}", x: (-9, edge), y: (-310, -290) })
  job.ramp_areas =
    [1, 2, 3].map(edge => RampArea { name: "ramp{edge}", along: (390, 410), above: (-edge, 9) })
  printed = drilling(safety.approve(job, plain_placement()))
  expect printed.contains("van2") and printed.contains("ramp2")
}

fn summary_of(job: Job, placement: Placement) -> Text {
  design = safety.approve(job, placement)
  summary(design, worst.handling(design))
}

// At 21° and 0 °C, the weight has 183.11 N·m, the struts 108.05 N·m and the seals 9.66 N·m.
test "the summary compares the worst force with that of a ramp with no struts" {
  expect summary_of(plain_job(), plain_placement()).lines()
    == ["Fit 2 × plain.", "The worst hand force is 84.8 N, at 21°. Without struts it's 196.2 N."]
}

test "a design that doesn't help gets a warning" {
  var placement = plain_placement()
  placement.strut.friction_n = 400
  expect summary_of(plain_job(), placement).contains("Warning: the ramp is no lighter")
}

// With half of their gas gone, the struts have 67.088 N·m at 0 °C. Their seals take 96 N·m.
test "both warnings go by the worst build" {
  var placement = plain_placement()
  placement.strut.friction_n = 200
  job = Job { ..plain_job(), stowed_deg: 1 }
  expect summary_of(job, placement).lines().size == 2
  expect summary_of(Job { ..job, gas_loss_pct: 50 }, placement).lines()[2..] == [
    "Within the tolerances it can reach 225.1 N, at 0°.",
    "Warning: the ramp is no lighter with these struts.",
    "Warning: the stowed ramp can fall by itself.",
  ]
}

// The plain ramp falls up to 89°, and stays put at 90°.
test "a stowed ramp gets a warning just if it can fall, with tolerances or without" {
  job = Job { ..plain_job(), gas_loss_pct: each(0, 1) }
  expect not summary_of(job, plain_placement()).contains("Warning")
  expect summary_of(Job { ..job, stowed_deg: each(80, 89) }, plain_placement())
    .ends_with(".\nWarning: the stowed ramp can fall by itself.\n")
}

// The struts push through the hinge, and the weight's arm changes by less than a micrometer.
test "a ramp that's as hard at every angle names the lowest, and never moves by itself" {
  job = Job {
    ..plain_job(),
    mass_kg: 200,
    center_of_mass: RampSpot { along: 100, above: 0 },
    lowered_deg: -0.1,
    stowed_deg: 0.1,
    van_areas: [VanArea { name: "hinge", x: (0, 0), y: (0, 0) }],
    hinge_friction_nm: 200,
    gas_loss_pct: 10,
  }

  var placement = Placement { ..plain_placement(), van_hole: job.hinge }
  placement.strut.compressed_mm = 300
  placement.strut.tolerance_pct = 5
  design = safety.approve(job, placement)
  expect summary_of(job, placement).lines()[2]
    == "Within the tolerances it can reach 396.2 N, at -0.1°."

  // Off level, the strut's 400 mm is rounded down by a micrometer.
  expect tolerances(design, worst.handling(design)).lines() == [
    "Within the tolerances",
    "  Each hole may be 0 mm off, and the push from 85% to 105% of the catalog's.",
    "  Each strut stops at least 99.9 mm from bottoming out, and 310.0 mm from full extension.",
    "  Without friction, the lowered ramp is held down by at least 196.1 N.",
    "  It never rises by itself.",
    "  It never falls by itself.",
  ]
}

test "a name can't forge a line of the report" {
  var job = plain_job()
  var placement = plain_placement()
  job.van_areas[0].name = "a\nb\u{1b}[2J"
  placement.strut.name = "a\nb\u{1b}[2J"
  forged = text(safety.approve(job, placement), 5)
  expect forged.lines().size == text(plain_design(), 5).lines().size
    and not forged.contains("\u{1b}")
}

test "the force table has a row at each step, at both ends and at the hardest angle" {
  expect force_table(plain_design(), 60).lines()[1..] == [
    "              Strut  Raising  Lowering   Raising  Lowering  Raising with",
    "  Angle  length, mm  at 0 °C   at 0 °C  at 20 °C  at 20 °C     no struts",
    "     0°       500.0     74.0      50.0      64.2      40.2         196.2",
    "    21°       579.6     84.8      65.4      76.9      57.5         183.2",
    "    60°       676.6     53.0      44.1      49.3      40.5          98.1",
    "    90°       700.0      0.0       0.0       0.0       0.0           0.0",
  ]
}

test "the angles at which the ramp moves by itself are given for both extremes" {
  job = Job { ..plain_job(), center_of_mass: RampSpot { along: 500, above: 100 } }
  expect self_motion(safety.approve(job, plain_placement())).lines()[4..] == [
    "  At 20 °C  it falls by itself  from 0° to 64°",
    "            it stays put        from 65° to 68°",
    "            it rises by itself  from 69° to 90°",
  ]

  expect self_motion(plain_design()).lines()[1..3]
    == ["  At 0 °C   it falls by itself  from 0° to 89°", "            it stays put        at 90°"]
}

// The raising force peaks at 84.8 N when it's cold, and below 70 N at 60 °C.
test "each day has its own curves, on one scale" {
  var job = plain_job()
  job.hottest_c = 60
  lines = force_curves(safety.approve(job, plain_placement())).lines()
  hot = lines.find("Hand force at 60 °C ({chart.legend})") else panic("the hot day has a title")
  expect lines[0] == "Hand force at 0 °C ({chart.legend})"
  expect lines[1].starts_with("  80 N |") and lines[1].contains("^")
  expect lines[hot + 1] == "  80 N |"
}

// The struts push the lowered ramp down, so it's safe however hard they push.
test "the figures are right at the ends of the ranges that a job and a strut may have" {
  corner = each(-10_000, 10_000)
  everywhere = (-10_000, 10_000)
  job = Job {
    ..plain_job(),
    mass_kg: each(0.001, 1000),
    hinge: VanSpot { x: corner, y: -10_000 },
    center_of_mass: RampSpot { along: 10_000, above: -10_000 },
    handle: each(RampSpot { along: 0, above: 1 }, RampSpot { along: 10_000, above: 10_000 }),
    coldest_c: -100,
    hottest_c: 200,
    strut_count: 8,
    van_areas: [VanArea { name: "van", x: everywhere, y: everywhere }],
    ramp_areas: [RampArea { name: "ramp", along: everywhere, above: everywhere }],
    hinge_friction_nm: each(0, 1000),
    hold_down_n: 0,
  }

  strut = Strut {
    name: "huge",
    extended_mm: 10_000,
    compressed_mm: 1,
    extended_n: each(1, 100_000),
    compressed_n: 100_000,
    diameter_mm: 1000,
    friction_n: each(0, 100_000),
  }

  van_hole = VanSpot { x: corner, y: -3000 }
  placement = Placement { strut, van_hole, ramp_hole: RampSpot { along: 7100, above: 0 } }
  printed = text(safety.approve(job, placement), 1)
  expect Printout.read(printed, job, [strut]).check(1) succeeds
}

test "the figures are right with the widest tolerances, on the heaviest ramp and strongest struts" {
  set_time_limit(120s)
  job = Job {
    ..plain_job(),
    mass_kg: 1000,
    hinge: VanSpot { x: 9995, y: -10_000 },
    stowed_deg: 0.1,
    coldest_c: -100,
    hottest_c: 200,
    strut_count: 8,
    van_areas: [VanArea { name: "van", x: (9990, 10_000), y: (-3005, -2995) }],
    ramp_areas: [RampArea { name: "ramp", along: (7095, 7105), above: (-5, 5) }],
    drill_tolerance_mm: 5,
    gas_loss_pct: 50,
  }

  strut = Strut {
    ..plain_placement().strut,
    extended_mm: 10_000,
    extended_n: 100_000,
    compressed_n: 100_000,
    tolerance_pct: 25,
  }

  design = search.best_design(job, [strut]) else panic("the struts push the lowered ramp down")
  expect Printout.read(text(design, 1), job, [strut]).check(1) succeeds
}
