// The example files, for the tests of other modules.
import ./job { Job }

pub const job_json: Str = embed "../examples/job.json"

pub fn example_job() -> Job {
  job.parse(job_json) catch _ { panic("the example is valid") }
}
