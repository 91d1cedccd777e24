// The command as a whole. The tests in end_to_end/ run it too, with a file for each subject.
import tasks
import server/scenarios { CommandResult, run_command }
import ./end_to_end/runs { with_files }
import ./samples { catalog_csv, example_job, example_struts, job_json }
import ./scenes
import /test/support/printout { Printout }

// Changes one byte of a text, or truncates it there.
fn damaged(text: Str, position: u16, new_byte: u8?) -> Text {
  var bytes = copy text.bytes
  index = Int(position) % bytes.size
  if new_byte is some(byte) { bytes[index] = byte } else { bytes.truncate(index) }
  bytes.utf8_lossy()
}

fn report_size(job_text: Str, catalog_text: Str) -> Int? {
  ramp = job.parse(job_text) catch _ { return none }
  struts = catalog.parse(catalog_text) catch _ { return none }
  report.text(try search.best_design(ramp, struts), 1).size
}

test "the example's design is printed" with scenarios {
  design = search.best_design(example_job(), example_struts()) else panic("it has a design")
  with_files(job_json, catalog_csv, () => {
    expect run_command("job.json struts.csv") == CommandResult { stdout: report.text(design, 5) }
    expect run_command("--step 1 job.json struts.csv").stdout == report.text(design, 1)
    expect run_command("--step 0 job.json struts.csv").exit_code == 2
  })
}

test "every printed figure is that of the printed holes and strut" (seed: u32, step: report.Step)
    with scenarios {
  scene = each(scenes.small(seed), scenes.with_tolerances(seed))
  with_files(scene.job_json(), scene.catalog_csv(), () => {
    output = run_command("--step {step} job.json struts.csv")
    has_design = search.best_design(scene.job, scene.struts) is not none
    expect output.exit_code == if has_design { 0 } else { 1 }
    if has_design {
      expect Printout.read(output.stdout, scene.job, scene.struts).check(step) succeeds
    }
  })
}

test "damaged input doesn't crash or hang the program" (position: u16, new_byte: u8?) {
  set_time_limit(120s)
  _ = tasks.isolated(limits: tasks.Limits { cpu: :total(30s), memory: 1 << 28 }, () => {
    (
      report_size(damaged(job_json, position, new_byte), catalog_csv),
      report_size(job_json, damaged(catalog_csv, position, new_byte)),
    )
  })
}
