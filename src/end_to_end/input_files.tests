// Which files are accepted, and how the rest are refused: first any file, then jobs, then catalogs.
import json
import server/scenarios { CommandResult, run_command }
import /src/job { Job, VanArea }
import /src/samples {
  catalog_csv, example_job, falling_when_stowed, fixed_holes, job_json, narrowed,
}
import ./runs { check_run, columns, refusal, with_files }

const falling_report: Str = embed "golden/falls_when_stowed.txt"
const past_upright_report: Str = embed "golden/past_upright.txt"

// Returns the example's catalog with one more column, which has these cells.
fn with_suppliers(cells: [Str], line_ending: Str) -> Text {
  var text = "{columns},supplier{line_ending}"
  for i, row in catalog_csv.lines()[1..] { text.add("{row},{cells[i]}{line_ending}") }
  text
}

test "files from Windows may begin with a byte-order mark" with scenarios {
  with_files("\u{feff}{job_json}", "\u{feff}{catalog_csv}", () => {
    expect run_command("job.json struts.csv").exit_code == 0
  })
}

test "a mistake names its file, and exits with 2" with scenarios {
  with_files(job_json.replace("-12.5", "95"), catalog_csv, () => {
    expect run_command("job.json struts.csv")
      == refusal("job.json: lowered_deg must be below stowed_deg")
    expect run_command("x struts.csv") == refusal(`"x": no such file or folder`)
    expect run_command("job.json").exit_code == 2
  })

  with_files(job_json, catalog_csv.lines()[0], () => {
    expect run_command("job.json struts.csv") == refusal("struts.csv: the catalog has no struts")
  })
}

test "a misspelled margin is refused by name" with scenarios {
  with_files(job_json.replace(`"mass_kg"`, `"stroke_margin": 20, "mass_kg"`), catalog_csv, () => {
    message = "job.json: line 2: stroke_margin isn't allowed here. Did you mean stroke_margin_mm?"
    expect run_command("job.json struts.csv") == refusal(message)
  })
}

test "two areas that are each too small for the drill don't add up to one" with scenarios {
  var ramp = narrowed((10, 13), (330, 340), (150, 900), (-10, 45))
  ramp.van_areas.push(VanArea { name: "right", x: (13, 16), y: (330, 340) })
  source = json.encode(ramp).replace(`"drill_tolerance_mm":0`, `"drill_tolerance_mm":2`)
  with_files(source, catalog_csv, () => {
    expect run_command("job.json struts.csv")
      == refusal("job.json: no van area is large enough for drill_tolerance_mm")
  })
}

test "a spreadsheet's export is accepted, with its blank rows and its own columns" with scenarios {
  var ramp = Job {
    ..narrowed((40, 40), (300, 300), (461, 461), (10, 10)),
    stowed_deg: 102.5,
    strut_count: 1,
  }

  ramp.clear_space[0].x = (-1400, -200)
  rows = [
    "\u{feff}price, friction_n,diameter_mm,compressed_n,extended_n,compressed_mm,extended_mm,name",
    "$41,60,22,1350,1000,395,695,GS22-300-1000",
    ",,,,,,,",
    "",
    `$48,60,22.5,1600,1200,395.5,695.5,"GS22, long"`,
  ]

  export = rows.join("\r\n") + "\r\n"
  check_run(ramp, [export], CommandResult { stdout: past_upright_report }, options: "")
}

test "quoted commas, doubled quotes and CRLF endings are accepted" with scenarios {
  (perth, ditto) = (`"Acme, Perth"`, `""""`)
  cells = [perth, perth, perth, ditto, ditto, ditto, ditto, ditto]
  check_run(falling_when_stowed(), [with_suppliers(cells, "\r\n")], CommandResult {
    stdout: falling_report,
  })
}

test "ditto marks that would swallow a strut are refused" with scenarios {
  cells = ["Acme", "Acme", "Acme", "Acme", "Acme", "Acme", `"`, `"`]
  with_files(job_json, with_suppliers(cells, "\n"), () => {
    expect run_command("job.json struts.csv")
      == refusal("struts.csv: a quoted cell holds a line break, on line 8")
  })
}

test "a misspelled tolerance heading is refused by name" with scenarios {
  struts = ["{columns},Tolerance %", "GS28-300-1400,710,410,1400,2000,28,80,5"]
  refused = refusal(`struts.csv: the heading "Tolerance %" looks like a misspelled tolerance_pct`)
  check_run(fixed_holes(), struts, refused)
  check_run(fixed_holes(), struts, refused, options: "--stand-ins --step 45")
}

test "a strut's tolerance that's out of range is refused by name" with scenarios {
  check_run(
    example_job(),
    ["{columns},tolerance_pct", "GS28-300-1400,710,410,1400,2000,28,80,26"],
    refusal("struts.csv: tolerance_pct: must be 0 to 25, on line 2"),
  )
}

// In the holes that suit the 1400 N strut, the 2500 N one would throw the lowered ramp up.
test "a catalog that gives two different struts one name is refused" with scenarios {
  with_files(job_json, catalog_csv + "GS28-300-1400,710,410,2500,3500,28,80\n", () => {
    expect run_command("job.json struts.csv")
      == refusal("struts.csv: two different struts are named GS28-300-1400")
  })
}

test "names that differ only in case count as one" with scenarios {
  struts = [
    columns,
    "GS28-300-1400,710,410,1400,2000,28,80",
    "gs28-300-1400,710,410,2500,3500,28,80",
  ]

  check_run(
    example_job(),
    struts,
    refusal("struts.csv: two different struts are named GS28-300-1400"),
  )
}
