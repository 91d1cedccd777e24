// Runs the real main on a simulated machine, for main.tests and the tests in this folder.
import json
import server/scenarios { CommandResult, run_command }
import /src/job { Job }
import /src/main

pub const columns = "name,extended_mm,compressed_mm,extended_n,compressed_n,diameter_mm,friction_n"

pub fn with_files(job_text: Str, catalog_text: Str, scene: fn()) {
  files: List<(Str, [u8])> = [("job.json", job_text.bytes), ("struts.csv", catalog_text.bytes)]
  scenarios.run(main.main, autostart: false, files: files, scene)
}

pub fn check_run(
  ramp: Job,
  catalog_lines: [Str],
  expected: CommandResult,
  options: Str = "--step 45",
) {
  with_files(json.encode(ramp), catalog_lines.join("\n"), () => {
    expect run_command("{options} job.json struts.csv") == expected
  })
}

pub fn no_design(reasons: Str) -> CommandResult {
  CommandResult { exit_code: 1, stdout: reasons, stderr: "ramp-struts: there's no safe design\n" }
}

pub fn refusal(message: Str) -> CommandResult {
  CommandResult { exit_code: 2, stderr: "ramp-struts: {message}\n" }
}
