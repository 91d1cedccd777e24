// The design that's chosen, and its whole report.
import server/scenarios { CommandResult }
import /src/job { Job, VanArea }
import /src/samples { beside_a_wheel, catalog_csv, falling_when_stowed, fixed_holes, narrowed }
import ./runs { check_run, columns }

const falling_report: Str = embed "golden/falls_when_stowed.txt"
const both_warnings_report: Str = embed "golden/both_warnings.txt"
const stiff_hinge_report: Str = embed "golden/stiff_hinge.txt"
const stroke_margin_report: Str = embed "golden/stroke_margin.txt"
const drill_report: Str = embed "golden/drill.txt"
const tight_strut_report: Str = embed "golden/tight_strut.txt"
const exact_strut_report: Str = embed "golden/exact_strut.txt"
const gas_loss_report: Str = embed "golden/gas_loss.txt"
const all_tolerances_report: Str = embed "golden/all_tolerances.txt"
const exact_touch_report: Str = embed "golden/exact_touch.txt"

test "a job without tolerances is warned that the stowed ramp can fall" with scenarios {
  check_run(falling_when_stowed(), catalog_csv.lines(), CommandResult { stdout: falling_report })
}

test "a design that doesn't help is still printed, with both warnings" with scenarios {
  ramp = Job { ..fixed_holes(), stowed_deg: 80 }
  check_run(ramp, [columns, "Flat,695,395,40,55,22,90"], CommandResult {
    stdout: both_warnings_report,
  })
}

test "a ramp with a stiff hinge stays put, and its narrow chart has one label" with scenarios {
  ramp = Job {
    ..fixed_holes(),
    lowered_deg: 12.5,
    stowed_deg: 18,
    hinge_friction_nm: 120,
    gas_loss_pct: 5,
  }

  struts = [columns, "GS22-300-1000,695,395,1000,1350,22,60"]
  check_run(ramp, struts, CommandResult { stdout: stiff_hinge_report }, options: "--step 2")
}

test "a lighter strut is passed over if it would use the stroke margin" with scenarios {
  ramp = Job { ..fixed_holes(), stroke_margin_mm: 22 }
  struts = [
    columns,
    "GS28-300-1400,710,410,1400,2000,28,80",
    "GS22-300-1000,695,395,1000,1350,22,60",
  ]

  check_run(ramp, struts, CommandResult { stdout: stroke_margin_report })
}

test "a wandering drill moves the marks to where every landing is safe" with scenarios {
  ramp = Job { ..narrowed((13, 15), (333, 339), (450, 452), (18, 20)), drill_tolerance_mm: 1 }
  struts = [columns, "GS28-300-1400,710,410,1400,2000,28,80"]
  check_run(ramp, struts, CommandResult { stdout: drill_report })
}

test "the strut with the lightest worst build is chosen" with scenarios {
  check_run(
    narrowed((14, 14), (334, 340), (452, 452), (17, 17)),
    [
      "{columns},tolerance_pct",
      "Loose,710,410,1400,2000,28,80,10",
      "Tight,710,410,1400,2000,28,100,3",
      "Weak,710,410,1100,1570,28,80,",
    ],
    CommandResult { stdout: tight_strut_report },
  )
}

test "the tolerance of a strut that isn't chosen leaves the report as it was" with scenarios {
  check_run(
    narrowed((14, 14), (333, 336), (451, 451), (19, 19)),
    [
      "{columns},tolerance_pct",
      "GS22-300-1000,695,395,1000,1350,22,60,5",
      "GS28-300-1400,710,410,1400,2000,28,80,",
    ],
    CommandResult { stdout: exact_strut_report },
  )
}

test "lost gas makes the ramp heavier, and a stowed ramp that can fall gets a warning"
    with scenarios {
  ramp = Job {
    ..narrowed((14, 14), (333, 336), (451, 451), (19, 19)),
    lowered_deg: 4,
    stowed_deg: 62.5,
    gas_loss_pct: 20,
  }

  struts = [columns, "GS22-300-1000,695,395,1000,1350,22,60"]
  check_run(ramp, struts, CommandResult { stdout: gas_loss_report })
}

test "an area and a strut that suit only the marks are passed over" with scenarios {
  var ramp = Job {
    ..narrowed((56, 60), (274, 284), (366, 370), (1, 5)),
    hinge_friction_nm: 2.3,
    drill_tolerance_mm: 2,
    gas_loss_pct: 10,
  }

  ramp.van_areas.insert(0, VanArea { name: "tab", x: (57, 59), y: (270, 284) })
  check_run(
    ramp,
    [
      "{columns},tolerance_pct",
      "GS18-200-600,485,285,600,780,18,40,5",
      "GS18-220-600,505,285,600,780,18,40,5",
    ],
    CommandResult { stdout: all_tolerances_report },
  )
}

test "struts that just touch a clear space don't hold up a thinner one's design" with scenarios {
  set_time_limit(120s)
  struts = catalog_csv.lines() + ["GS15-250-400,585,335,400,520,15,30"]
  check_run(beside_a_wheel(), struts, CommandResult { stdout: exact_touch_report })
}
