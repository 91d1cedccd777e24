// A job and a catalog, as a test hands them to the program.
import csv
import json
import /src/catalog { Strut }
import /src/job { Job }

pub data Scene { job: Job, struts: List<Strut> }

// Numbers the names, so that a report says just which strut and areas it means.
pub fn Scene.new(take job: Job, take struts: List<Strut>) -> Scene {
  for i, edit area in job.van_areas { area.name += "-{i}" }
  for i, edit area in job.ramp_areas { area.name += "-{i}" }
  for i, edit strut in struts { strut.name = "{strut.name}-{i}" }
  Scene { job, struts }
}

pub fn Scene.job_json(self) -> Text { json.encode(@job) }

pub fn Scene.catalog_csv(self) -> Text {
  var writer = csv.Writer.for_programs(',')
  writer.write_header<Strut>()
  for strut in @struts {
    writer.write_record(strut) catch _ { panic("any strut fits in a row") }
  }

  writer.take_text()
}
