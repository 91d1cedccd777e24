// What --stand-ins adds to the report.
import server/scenarios { CommandResult, run_command }
import /src/job { Job }
import /src/samples { catalog_csv, fixed_holes, narrowed }
import /src/scenes
import /test/support/printout { Printout }
import /test/support/stand_in_list
import ./runs { check_run, columns, no_design, with_files }

const exact_strut_report: Str = embed "golden/exact_strut.txt"
const fixed_marks_report: Str = embed "golden/fixed_marks.txt"
const stowed_at_80_report: Str = embed "golden/stowed_at_80.txt"

const with_stand_ins = "--stand-ins --step 45"

fn stowed_at_80() -> Job {
  Job { ..narrowed((20, 20), (335, 335), (444, 444), (39, 39)), stowed_deg: 80 }
}

// Checks the report without the option, and that the option adds just a section with these lines.
fn check_stand_ins(ramp: Job, catalog_lines: [Str], plain_report: Str, lines: [Str]) {
  check_run(ramp, catalog_lines, CommandResult { stdout: plain_report })
  stdout = "{plain_report}\nStand-ins for the same holes\n  {lines.join("\n  ")}\n"
  check_run(ramp, catalog_lines, CommandResult { stdout }, with_stand_ins)
}

test "the stand-ins are the other struts that fit, lightest first" with scenarios {
  struts = [
    columns,
    "GS18-200-600,485,285,600,780,18,40",
    "GS22-300-1000,695,395,1000,1350,22,60",
    "GS28-300-1400,710,410,1400,2000,28,80",
    "GS28-320-1200,745,425,1200,1710,28,80",
    "GS28-300-1200,710,410,1200,1710,28,80",
  ]

  check_stand_ins(fixed_holes(), struts, exact_strut_report, [
    "GS28-300-1200: up to 65.1 N, at -12.5°",
    "GS22-300-1000: up to 86.1 N, at -9°",
  ])
}

test "five stand-ins are shown, each once, with ties in the catalog's order" with scenarios {
  struts = [
    columns,
    "Light,695,395,500,680,22,40",
    "GS28-300-1400,710,410,1400,2000,28,80",
    "Zenith,710,410,1250,1780,28,80",
    "GS22-300-1000,695,395,1000,1350,22,60",
    "Acme,710,410,1250,1780,22,80",
    "ZENITH,710,410,1250,1780,28,80",
    "GS28-300-1400,710,410,1400,2000,28,80",
    "GS22-300-800,695,395,800,1080,22,50",
    "GS28-300-1200,710,410,1200,1710,28,80",
  ]

  check_stand_ins(fixed_holes(), struts, exact_strut_report, [
    "Zenith: up to 60.9 N, at -12.5°",
    "Acme: up to 60.9 N, at -12.5°",
    "GS28-300-1200: up to 65.1 N, at -12.5°",
    "GS22-300-1000: up to 86.1 N, at -9°",
    "GS22-300-800: up to 101.7 N, at -6°",
  ])
}

test "a strut that would lift the ramp or enter the wheelchair's bay isn't offered" with scenarios {
  struts = [
    columns,
    "GS28-300-1400,710,410,1400,2000,28,80",
    "Strong,710,410,1600,2280,28,80",
    "Thick,710,410,1300,1850,100,80",
  ]

  check_stand_ins(fixed_holes(), struts, exact_strut_report, ["None in this catalog."])
}

test "the section says so if there's no stand-in" with scenarios {
  struts = [columns, "GS18-200-600,485,285,600,780,18,40", "GS28-300-1400,710,410,1400,2000,28,80"]

  check_stand_ins(fixed_holes(), struts, exact_strut_report, ["None in this catalog."])
}

test "a stand-in's force is that of its worst build, with its own tolerance" with scenarios {
  ramp = Job {
    ..narrowed((56, 60), (277, 281), (366, 370), (1, 5)),
    drill_tolerance_mm: 2,
    gas_loss_pct: 10,
  }

  struts = [
    "{columns},tolerance_pct",
    "GS18-200-500,485,285,500,650,18,40,5",
    "Loose,505,285,520,680,18,40,15",
    "GS18-220-600,505,285,600,780,18,40,5",
    "Exact,505,285,520,680,18,40,",
  ]

  check_stand_ins(ramp, struts, fixed_marks_report, [
    "Exact: up to 84.3 N, at -12.5°",
    "Loose: up to 98.3 N, at -8°",
  ])
}

test "a stand-in's tolerance counts even if the chosen strut has none" with scenarios {
  struts = [
    "{columns},tolerance_pct,length_tolerance_mm",
    "GS28-300-1400,710,410,1400,2000,28,80,,2",
    "GS28-300-1200,710,410,1200,1710,28,80,5,2",
  ]

  check_stand_ins(fixed_holes(), struts, exact_strut_report, [
    "GS28-300-1200: up to 70.1 N, at -12.5°",
  ])
}

test "a stand-in that lets the stowed ramp fall gets a warning" with scenarios {
  check_stand_ins(stowed_at_80(), catalog_csv.lines(), stowed_at_80_report, [
    "GS22-300-1000: up to 86.0 N, at -12.5°",
    "GS22-250-800: up to 105.1 N, at -9°",
    "GS18-250-600: up to 121.6 N, at -6°",
    "  Warning: the stowed ramp can fall by itself.",
  ])
}

test "a stand-in's warnings go by its own tolerance, and it can have both" with scenarios {
  struts = [
    "{columns},tolerance_pct",
    "GS28-300-1400,710,410,1400,2000,28,80,",
    "Exact,595,345,800,1080,22,50,0",
    "Loose,595,345,800,1080,22,50,25",
    "Flat,695,395,50,70,22,90,0",
  ]

  check_stand_ins(stowed_at_80(), struts, stowed_at_80_report, [
    "Exact: up to 105.1 N, at -9°",
    "Loose: up to 120.5 N, at -6°",
    "  Warning: the stowed ramp can fall by itself.",
    "Flat: up to 166.4 N, at -1°",
    "  Warning: the ramp is no lighter with these struts.",
    "  Warning: the stowed ramp can fall by itself.",
  ])
}

test "a stand-in's name can't forge a line" with scenarios {
  struts = [
    columns,
    "GS28-300-1400,710,410,1400,2000,28,80",
    "\"a\u{b}b\u{1b}\",710,410,1200,1710,28,80",
  ]

  line = "a\u{fffd}b\u{fffd}: up to 65.1 N, at -12.5°"
  check_stand_ins(fixed_holes(), struts, exact_strut_report, [line])
}

test "with no design, asking for stand-ins changes nothing" with scenarios {
  struts = [columns, "GS18-200-600,485,285,600,780,18,40"]
  expected = no_design("GS18-200-600  bottoms out or overextends, wherever it's mounted\n")
  check_run(fixed_holes(), struts, expected, with_stand_ins)
}

test "the option only adds stand-ins, and they're the ones that the model finds" (seed: u32)
    with scenarios {
  set_time_limit(120s)
  scene = scenes.with_similar_struts(each(scenes.small(seed), scenes.with_tolerances(seed)), seed)
  with_files(scene.job_json(), scene.catalog_csv(), () => {
    plain = run_command("job.json struts.csv")
    output = run_command("--stand-ins job.json struts.csv")
    if plain.exit_code == 1 {
      expect output == plain
      return
    }

    added = output.stdout.trim_prefix(plain.stdout)
    expect plain.exit_code == 0 and output == CommandResult { stdout: plain.stdout + added }
    printed = Printout.read(plain.stdout, scene.job, scene.struts)
    expect stand_in_list.check(added, printed, scene.struts) succeeds
  })
}
