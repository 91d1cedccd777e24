// The example files, for the tests of other modules.
import ./catalog { Strut }
import ./job { Job }

pub const job_json: Str = embed "../examples/job.json"
pub const catalog_csv: Str = embed "../examples/struts.csv"

pub fn example_job() -> Job {
  job.parse(job_json) catch _ { panic("the example is valid") }
}

pub fn example_struts() -> List<Strut> {
  catalog.parse(catalog_csv) catch _ { panic("the example is valid") }
}
