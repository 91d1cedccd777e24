// These tests run the real main on a simulated machine.
import json
import tasks
import server/scenarios { CommandResult, run_command }
import ./job { Job, RampArea, RampSpot, Span, VanArea }
import ./samples { catalog_csv, example_job, example_struts, job_json }
import ./scenes
import /test/support/printout { Printout }

fn with_files(job_text: Str, catalog_text: Str, scene: fn()) {
  files: List<(Str, [u8])> = [("job.json", job_text.bytes), ("struts.csv", catalog_text.bytes)]
  scenarios.run(main, autostart: false, files: files, scene)
}

test "the example's design is printed" with scenarios {
  design = search.best_design(example_job(), example_struts()) else panic("it has a design")
  with_files(job_json, catalog_csv, () => {
    expect run_command("job.json struts.csv") == CommandResult { stdout: report.text(design, 5) }
    expect run_command("--step 1 job.json struts.csv").stdout == report.text(design, 1)
    expect run_command("--step 0 job.json struts.csv").exit_code == 2
  })
}

test "every printed figure is that of the printed holes and strut" (seed: u32, step: report.Step)
    with scenarios {
  scene = each(scenes.small(seed), scenes.with_tolerances(seed))
  with_files(scene.job_json(), scene.catalog_csv(), () => {
    output = run_command("--step {step} job.json struts.csv")
    has_design = search.best_design(scene.job, scene.struts) is not none
    expect output.exit_code == if has_design { 0 } else { 1 }
    if has_design {
      expect Printout.read(output.stdout, scene.job, scene.struts).check(step) succeeds
    }
  })
}

test "files from Windows may begin with a byte-order mark" with scenarios {
  with_files("\u{feff}{job_json}", "\u{feff}{catalog_csv}", () => {
    expect run_command("job.json struts.csv").exit_code == 0
  })
}

test "a job with no safe design prints the reason and no holes, and exits with 1" with scenarios {
  one_strut = catalog_csv.lines()[..2].join("\n")
  with_files(job_json.replace("[150, 900]", "[2000, 2100]"), one_strut, () => {
    expect run_command("job.json struts.csv") == CommandResult {
      exit_code: 1,
      stdout: "GS18-150-400  bottoms out or overextends, wherever it's mounted\n",
      stderr: "ramp-struts: there's no safe design\n",
    }
  })
}

fn refusal(message: Str) -> CommandResult {
  CommandResult { exit_code: 2, stderr: "ramp-struts: {message}\n" }
}

test "a mistake names its file, and exits with 2" with scenarios {
  with_files(job_json.replace("-12.5", "95"), catalog_csv, () => {
    expect run_command("job.json struts.csv")
      == refusal("job.json: lowered_deg must be below stowed_deg")
    expect run_command("x struts.csv") == refusal(`"x": no such file or folder`)
    expect run_command("job.json").exit_code == 2
  })

  with_files(job_json, catalog_csv.lines()[0], () => {
    expect run_command("job.json struts.csv") == refusal("struts.csv: the catalog has no struts")
  })
}

// In the holes that suit the 1400 N strut, the 2500 N one would throw the lowered ramp up.
test "a catalog that gives two different struts one name is refused" with scenarios {
  with_files(job_json, catalog_csv + "GS28-300-1400,710,410,2500,3500,28,80\n", () => {
    expect run_command("job.json struts.csv")
      == refusal("struts.csv: two different struts are named GS28-300-1400")
  })
}

// Returns the example, with just one area on the van and one on the ramp.
fn narrowed(x: Span, y: Span, along: Span, above: Span) -> Job {
  Job {
    ..example_job(),
    van_areas: [VanArea { name: "sill bracket", x, y }],
    ramp_areas: [RampArea { name: "side rail", along, above }],
  }
}

const columns = "name,extended_mm,compressed_mm,extended_n,compressed_n,diameter_mm,friction_n"

fn check_run(ramp: Job, catalog_lines: [Str], expected: CommandResult) {
  with_files(json.encode(ramp), catalog_lines.join("\n"), () => {
    expect run_command("--step 45 job.json struts.csv") == expected
  })
}

const drill_report: Str = embed "golden/drill.txt"
const tight_strut_report: Str = embed "golden/tight_strut.txt"
const gas_loss_report: Str = embed "golden/gas_loss.txt"
const all_tolerances_report: Str = embed "golden/all_tolerances.txt"
const exact_strut_report: Str = embed "golden/exact_strut.txt"

test "a wandering drill moves the marks to where every landing is safe" with scenarios {
  ramp = Job { ..narrowed((13, 15), (333, 339), (450, 452), (18, 20)), drill_tolerance_mm: 1 }
  struts = [columns, "GS28-300-1400,710,410,1400,2000,28,80"]
  check_run(ramp, struts, CommandResult { stdout: drill_report })
}

test "the strut with the lightest worst build is chosen" with scenarios {
  check_run(
    narrowed((14, 14), (334, 340), (452, 452), (17, 17)),
    [
      "{columns},tolerance_pct",
      "Loose,710,410,1400,2000,28,80,10",
      "Tight,710,410,1400,2000,28,100,3",
      "Weak,710,410,1100,1570,28,80,",
    ],
    CommandResult { stdout: tight_strut_report },
  )
}

test "lost gas makes the ramp heavier, and a stowed ramp that can fall gets a warning"
    with scenarios {
  ramp = Job {
    ..narrowed((14, 14), (333, 336), (451, 451), (19, 19)),
    lowered_deg: 4,
    stowed_deg: 62.5,
    gas_loss_pct: 20,
  }

  struts = [columns, "GS22-300-1000,695,395,1000,1350,22,60"]
  check_run(ramp, struts, CommandResult { stdout: gas_loss_report })
}

test "an area and a strut that suit only the marks are passed over" with scenarios {
  var ramp = Job {
    ..narrowed((56, 60), (274, 284), (366, 370), (1, 5)),
    hinge_friction_nm: 2.3,
    drill_tolerance_mm: 2,
    gas_loss_pct: 10,
  }

  ramp.van_areas.insert(0, VanArea { name: "tab", x: (57, 59), y: (270, 284) })
  check_run(
    ramp,
    [
      "{columns},tolerance_pct",
      "GS18-200-600,485,285,600,780,18,40,5",
      "GS18-220-600,505,285,600,780,18,40,5",
    ],
    CommandResult { stdout: all_tolerances_report },
  )
}

test "a strut fits only where every build of it does" with scenarios {
  ramp = Job { ..narrowed((12, 16), (332, 336), (449, 453), (17, 21)), drill_tolerance_mm: 2 }
  struts = [
    columns,
    "Long,710,420,1000,1400,28,80",
    "Thick,710,410,1000,1400,80,80",
    "Strong,710,410,1400,2000,28,80",
  ]
  check_run(ramp, struts, CommandResult {
    exit_code: 1,
    stdout: "Long    bottoms out or overextends, wherever it's mounted\n"
      + "Thick   enters the clear space, wherever its stroke fits\n"
      + "Strong  doesn't leave the lowered ramp held down, wherever it fits\n",
    stderr: "ramp-struts: there's no safe design\n",
  })
}

test "the tolerance of a strut that isn't chosen leaves the report as it was" with scenarios {
  check_run(
    narrowed((14, 14), (333, 336), (451, 451), (19, 19)),
    [
      "{columns},tolerance_pct",
      "GS22-300-1000,695,395,1000,1350,22,60,5",
      "GS28-300-1400,710,410,1400,2000,28,80,",
    ],
    CommandResult { stdout: exact_strut_report },
  )
}

test "two areas that are each too small for the drill don't add up to one" with scenarios {
  var ramp = narrowed((10, 13), (330, 340), (150, 900), (-10, 45))
  ramp.van_areas.push(VanArea { name: "right", x: (13, 16), y: (330, 340) })
  source = json.encode(ramp).replace(`"drill_tolerance_mm":0`, `"drill_tolerance_mm":2`)
  with_files(source, catalog_csv, () => {
    expect run_command("job.json struts.csv")
      == refusal("job.json: no van area is large enough for drill_tolerance_mm")
  })
}

test "a strut's tolerance that's out of range is refused by name" with scenarios {
  check_run(
    example_job(),
    ["{columns},tolerance_pct", "GS28-300-1400,710,410,1400,2000,28,80,26"],
    refusal("struts.csv: tolerance_pct: must be 0 to 25, on line 2"),
  )
}

// Returns the example, with room for only the holes that it gets.
fn fixed_holes() -> Job { narrowed((14, 14), (334, 334), (451, 451), (19, 19)) }

fn check_stand_ins_run(ramp: Job, catalog_lines: [Str], expected: CommandResult) {
  with_files(json.encode(ramp), catalog_lines.join("\n"), () => {
    expect run_command("--stand-ins --step 45 job.json struts.csv") == expected
  })
}

test "a misspelled tolerance heading is refused by name" with scenarios {
  struts = ["{columns},Tolerance %", "GS28-300-1400,710,410,1400,2000,28,80,5"]
  refused = refusal(`struts.csv: the heading "Tolerance %" looks like a misspelled tolerance_pct`)
  check_run(fixed_holes(), struts, refused)
  check_stand_ins_run(fixed_holes(), struts, refused)
}

// Checks the report without the option, and that the option adds just a section with these lines.
fn check_stand_ins(ramp: Job, catalog_lines: [Str], plain_report: Str, lines: [Str]) {
  check_run(ramp, catalog_lines, CommandResult { stdout: plain_report })
  stdout = "{plain_report}\nStand-ins for the same holes\n  {lines.join("\n  ")}\n"
  check_stand_ins_run(ramp, catalog_lines, CommandResult { stdout })
}

const fixed_marks_report: Str = embed "golden/fixed_marks.txt"

test "the stand-ins are the other struts that fit, lightest first" with scenarios {
  struts = [
    columns,
    "GS18-200-600,485,285,600,780,18,40",
    "GS22-300-1000,695,395,1000,1350,22,60",
    "GS28-300-1400,710,410,1400,2000,28,80",
    "GS28-320-1200,745,425,1200,1710,28,80",
    "GS28-300-1200,710,410,1200,1710,28,80",
  ]

  check_stand_ins(fixed_holes(), struts, exact_strut_report, [
    "GS28-300-1200: up to 65.1 N, at -12.5°",
    "GS22-300-1000: up to 86.1 N, at -9°",
  ])
}

test "five stand-ins are shown, each once, with ties in the catalog's order" with scenarios {
  struts = [
    columns,
    "Light,695,395,500,680,22,40",
    "GS28-300-1400,710,410,1400,2000,28,80",
    "Zenith,710,410,1250,1780,28,80",
    "GS22-300-1000,695,395,1000,1350,22,60",
    "Acme,710,410,1250,1780,22,80",
    "ZENITH,710,410,1250,1780,28,80",
    "GS28-300-1400,710,410,1400,2000,28,80",
    "GS22-300-800,695,395,800,1080,22,50",
    "GS28-300-1200,710,410,1200,1710,28,80",
  ]

  check_stand_ins(fixed_holes(), struts, exact_strut_report, [
    "Zenith: up to 60.9 N, at -12.5°",
    "Acme: up to 60.9 N, at -12.5°",
    "GS28-300-1200: up to 65.1 N, at -12.5°",
    "GS22-300-1000: up to 86.1 N, at -9°",
    "GS22-300-800: up to 101.7 N, at -6°",
  ])
}

test "a stand-in's force is that of its worst build, with its own tolerance" with scenarios {
  ramp = Job {
    ..narrowed((56, 60), (277, 281), (366, 370), (1, 5)),
    drill_tolerance_mm: 2,
    gas_loss_pct: 10,
  }

  struts = [
    "{columns},tolerance_pct",
    "GS18-200-500,485,285,500,650,18,40,5",
    "Loose,505,285,520,680,18,40,15",
    "GS18-220-600,505,285,600,780,18,40,5",
    "Exact,505,285,520,680,18,40,",
  ]

  check_stand_ins(ramp, struts, fixed_marks_report, [
    "Exact: up to 84.3 N, at -12.5°",
    "Loose: up to 98.3 N, at -8°",
  ])
}

test "the section says so if there's no stand-in" with scenarios {
  struts = [columns, "GS18-200-600,485,285,600,780,18,40", "GS28-300-1400,710,410,1400,2000,28,80"]

  check_stand_ins(fixed_holes(), struts, exact_strut_report, ["None in this catalog."])
}

test "a stand-in's tolerance counts even if the chosen strut has none" with scenarios {
  struts = [
    "{columns},tolerance_pct,length_tolerance_mm",
    "GS28-300-1400,710,410,1400,2000,28,80,,2",
    "GS28-300-1200,710,410,1200,1710,28,80,5,2",
  ]

  check_stand_ins(fixed_holes(), struts, exact_strut_report, [
    "GS28-300-1200: up to 70.1 N, at -12.5°",
  ])
}

test "a strut that would lift the ramp or enter the wheelchair's bay isn't offered" with scenarios {
  struts = [
    columns,
    "GS28-300-1400,710,410,1400,2000,28,80",
    "Strong,710,410,1600,2280,28,80",
    "Thick,710,410,1300,1850,100,80",
  ]

  check_stand_ins(fixed_holes(), struts, exact_strut_report, ["None in this catalog."])
}

test "a stand-in's name can't forge a line" with scenarios {
  struts = [
    columns,
    "GS28-300-1400,710,410,1400,2000,28,80",
    "\"a\u{b}b\u{1b}\",710,410,1200,1710,28,80",
  ]

  line = "a\u{fffd}b\u{fffd}: up to 65.1 N, at -12.5°"
  check_stand_ins(fixed_holes(), struts, exact_strut_report, [line])
}

test "with no design, asking for stand-ins changes nothing" with scenarios {
  check_stand_ins_run(
    fixed_holes(),
    [columns, "GS18-200-600,485,285,600,780,18,40"],
    CommandResult {
      exit_code: 1,
      stdout: "GS18-200-600  bottoms out or overextends, wherever it's mounted\n",
      stderr: "ramp-struts: there's no safe design\n",
    },
  )
}

test "the option only adds stand-ins, and they're the ones that the model finds" (seed: u32)
    with scenarios {
  set_time_limit(120s)
  scene = scenes.with_similar_struts(each(scenes.small(seed), scenes.with_tolerances(seed)), seed)
  with_files(scene.job_json(), scene.catalog_csv(), () => {
    plain = run_command("job.json struts.csv")
    output = run_command("--stand-ins job.json struts.csv")
    if plain.exit_code == 1 {
      expect output == plain
      return
    }

    added = output.stdout.trim_prefix(plain.stdout)
    expect plain.exit_code == 0 and output == CommandResult { stdout: plain.stdout + added }
    printed = Printout.read(plain.stdout, scene.job, scene.struts)
    expect printed.check_stand_ins(added, scene.struts) succeeds
  })
}

const falling_report: Str = embed "golden/falls_when_stowed.txt"

test "a job without tolerances is warned that the stowed ramp can fall" with scenarios {
  ramp = narrowed((-40, -40), (251, 251), (427, 427), (-10, -10))
  check_run(ramp, catalog_csv.lines(), CommandResult { stdout: falling_report })
}

fn stowed_at_80() -> Job {
  Job { ..narrowed((20, 20), (335, 335), (444, 444), (39, 39)), stowed_deg: 80 }
}

const stowed_at_80_report: Str = embed "golden/stowed_at_80.txt"

test "a stand-in that lets the stowed ramp fall gets a warning" with scenarios {
  check_stand_ins(stowed_at_80(), catalog_csv.lines(), stowed_at_80_report, [
    "GS22-300-1000: up to 86.0 N, at -12.5°",
    "GS22-250-800: up to 105.1 N, at -9°",
    "GS18-250-600: up to 121.6 N, at -6°",
    "  Warning: the stowed ramp can fall by itself.",
  ])
}

test "a stand-in's warnings go by its own tolerance, and it can have both" with scenarios {
  struts = [
    "{columns},tolerance_pct",
    "GS28-300-1400,710,410,1400,2000,28,80,",
    "Exact,595,345,800,1080,22,50,0",
    "Loose,595,345,800,1080,22,50,25",
    "Flat,695,395,50,70,22,90,0",
  ]

  check_stand_ins(stowed_at_80(), struts, stowed_at_80_report, [
    "Exact: up to 105.1 N, at -9°",
    "Loose: up to 120.5 N, at -6°",
    "  Warning: the stowed ramp can fall by itself.",
    "Flat: up to 166.4 N, at -1°",
    "  Warning: the ramp is no lighter with these struts.",
    "  Warning: the stowed ramp can fall by itself.",
  ])
}

// Returns the example's catalog with one more column, which has these cells.
fn with_suppliers(cells: [Str], line_ending: Str) -> Text {
  var text = "{columns},supplier{line_ending}"
  for i, row in catalog_csv.lines()[1..] { text.add("{row},{cells[i]}{line_ending}") }
  text
}

test "ditto marks that would swallow a strut are refused" with scenarios {
  cells = ["Acme", "Acme", "Acme", "Acme", "Acme", "Acme", `"`, `"`]
  with_files(job_json, with_suppliers(cells, "\n"), () => {
    expect run_command("job.json struts.csv")
      == refusal("struts.csv: a quoted cell holds a line break, on line 8")
  })
}

test "quoted commas, doubled quotes and CRLF endings are accepted" with scenarios {
  ramp = narrowed((-40, -40), (251, 251), (427, 427), (-10, -10))
  (perth, ditto) = (`"Acme, Perth"`, `""""`)
  cells = [perth, perth, perth, ditto, ditto, ditto, ditto, ditto]
  check_run(ramp, [with_suppliers(cells, "\r\n")], CommandResult { stdout: falling_report })
}

// At 65 °C, this ramp is 0.69 N·m short of staying down.
test "a ramp that huge struts would only just lift has no design" with scenarios {
  ramp = Job {
    ..narrowed((8, 8), (339, 339), (543, 543), (6, 6)),
    mass_kg: 925.7,
    center_of_mass: RampSpot { along: 3579, above: 15 },
    strut_count: 8,
    clear_space: [],
    hinge_friction_nm: 0,
    hold_down_n: 0,
  }

  check_run(ramp, [columns, "Big,710,410,70000,98000,28,0"], CommandResult {
    exit_code: 1,
    stdout: "Big  doesn't leave the lowered ramp held down, wherever it fits\n",
    stderr: "ramp-struts: there's no safe design\n",
  })
}

// Stowed, the best-placed strut can land upright at x = -44. So an 18 mm one just touches the
// wheel.
fn beside_a_wheel() -> Job {
  Job {
    ..example_job(),
    van_areas: [VanArea { name: "post", x: (-100, -40), y: (150, 340) }],
    ramp_areas: [RampArea { name: "rail", along: (150, 900), above: (40, 100) }],
    clear_space: [
      VanArea { name: "wheel", x: (-1400, -53), y: (380, 500) },
      VanArea { name: "bay", x: (-1400, -200), y: (380, 1780) },
    ],
    drill_tolerance_mm: 2,
  }
}

const exact_touch_report: Str = embed "golden/exact_touch.txt"

test "struts that just touch a clear space don't hold up a thinner one's design" with scenarios {
  set_time_limit(120s)
  struts = catalog_csv.lines() + ["GS15-250-400,585,335,400,520,15,30"]
  check_run(beside_a_wheel(), struts, CommandResult { stdout: exact_touch_report })
}

test "struts that just touch a clear space are soon said to enter it" with scenarios {
  reasons = example_struts().map(strut => {
    "{strut.name.pad_end(13)}  enters the clear space, wherever its stroke fits\n"
  })

  check_run(beside_a_wheel(), catalog_csv.lines(), CommandResult {
    exit_code: 1,
    stdout: reasons.join(""),
    stderr: "ramp-struts: there's no safe design\n",
  })
}

// Changes one byte of a text, or truncates it there.
fn damaged(text: Str, position: u16, new_byte: u8?) -> Text {
  var bytes = copy text.bytes
  index = Int(position) % bytes.size
  if new_byte is some(byte) { bytes[index] = byte } else { bytes.truncate(index) }
  bytes.utf8_lossy()
}

fn report_size(job_text: Str, catalog_text: Str) -> Int? {
  ramp = job.parse(job_text) catch _ { return none }
  struts = catalog.parse(catalog_text) catch _ { return none }
  report.text(try search.best_design(ramp, struts), 1).size
}

test "damaged input doesn't crash or hang the program" (position: u16, new_byte: u8?) {
  set_time_limit(120s)
  _ = tasks.isolated(limits: tasks.Limits { cpu: :total(30s), memory: 1 << 28 }, () => {
    (
      report_size(damaged(job_json, position, new_byte), catalog_csv),
      report_size(job_json, damaged(catalog_csv, position, new_byte)),
    )
  })
}
