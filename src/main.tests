// These tests run the real main on a simulated machine.
import tasks
import server/scenarios { CommandResult, run_command }
import ./samples { catalog_csv, example_job, example_struts, job_json }
import ./scenes
import /test/support/printout { Printout }

fn with_files(job_text: Str, catalog_text: Str, scene: fn()) {
  files: List<(Str, [u8])> = [("job.json", job_text.bytes), ("struts.csv", catalog_text.bytes)]
  scenarios.run(main, autostart: false, files: files, scene)
}

test "the example's design is printed" with scenarios {
  design = search.best_design(example_job(), example_struts()) else panic("it has a design")
  with_files(job_json, catalog_csv, () => {
    expect run_command("job.json struts.csv") == CommandResult { stdout: report.text(design, 5) }
    expect run_command("--step 1 job.json struts.csv").stdout == report.text(design, 1)
    expect run_command("--step 0 job.json struts.csv").exit_code == 2
  })
}

test "every printed figure is that of the printed holes and strut" (seed: u32, step: report.Step)
    with scenarios {
  scene = scenes.small(seed)
  with_files(scene.job_json(), scene.catalog_csv(), () => {
    output = run_command("--step {step} job.json struts.csv")
    has_design = search.best_design(scene.job, scene.struts) is not none
    expect output.exit_code == if has_design { 0 } else { 1 }
    if has_design {
      expect Printout.read(output.stdout, scene.job, scene.struts).check(step) succeeds
    }
  })
}

test "files from Windows may begin with a byte-order mark" with scenarios {
  with_files("\u{feff}{job_json}", "\u{feff}{catalog_csv}", () => {
    expect run_command("job.json struts.csv").exit_code == 0
  })
}

test "a job with no safe design prints the reason and no holes, and exits with 1" with scenarios {
  one_strut = catalog_csv.lines()[..2].join("\n")
  with_files(job_json.replace("[150, 900]", "[2000, 2100]"), one_strut, () => {
    expect run_command("job.json struts.csv") == CommandResult {
      exit_code: 1,
      stdout: "GS18-150-400  bottoms out or overextends, wherever it's mounted\n",
      stderr: "ramp-struts: there's no safe design\n",
    }
  })
}

fn refusal(message: Str) -> CommandResult {
  CommandResult { exit_code: 2, stderr: "ramp-struts: {message}\n" }
}

test "a mistake names its file, and exits with 2" with scenarios {
  with_files(job_json.replace("-12.5", "95"), catalog_csv, () => {
    expect run_command("job.json struts.csv")
      == refusal("job.json: lowered_deg must be below stowed_deg")
    expect run_command("x struts.csv") == refusal(`"x": no such file or folder`)
    expect run_command("job.json").exit_code == 2
  })

  with_files(job_json, catalog_csv.lines()[0], () => {
    expect run_command("job.json struts.csv") == refusal("struts.csv: the catalog has no struts")
  })
}

// In the holes that suit the 1400 N strut, the 2500 N one would throw the lowered ramp up.
test "a catalog that gives two different struts one name is refused" with scenarios {
  with_files(job_json, catalog_csv + "GS28-300-1400,710,410,2500,3500,28,80\n", () => {
    expect run_command("job.json struts.csv")
      == refusal("struts.csv: two different struts are named GS28-300-1400")
  })
}

// Changes one byte of a text, or truncates it there.
fn damaged(text: Str, position: u16, new_byte: u8?) -> Text {
  var bytes = copy text.bytes
  index = Int(position) % bytes.size
  if new_byte is some(byte) { bytes[index] = byte } else { bytes.truncate(index) }
  bytes.utf8_lossy()
}

fn report_size(job_text: Str, catalog_text: Str) -> Int? {
  ramp = job.parse(job_text) catch _ { return none }
  struts = catalog.parse(catalog_text) catch _ { return none }
  report.text(try search.best_design(ramp, struts), 1).size
}

test "damaged input doesn't crash or hang the program" (position: u16, new_byte: u8?) {
  set_time_limit(120s)
  _ = tasks.isolated(limits: tasks.Limits { cpu: :total(30s), memory: 1 << 28 }, () => {
    (
      report_size(damaged(job_json, position, new_byte), catalog_csv),
      report_size(job_json, damaged(catalog_csv, position, new_byte)),
    )
  })
}
