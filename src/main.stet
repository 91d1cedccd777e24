// ramp-struts [--step N] [--stand-ins] JOB CATALOG
//
// Reads the two files, searches for a design, and prints it or says why there's none.
import cli
import io
import system
import ./catalog
import ./job
import ./obstacle
import ./report
import ./search
import ./stand_ins

// Places gas struts on a folding van ramp, so that it takes little hand force in any season.
data Options {
  job: cli.File,          // the ramp and its mounting areas, as JSON
  catalog: cli.File,      // the struts to choose from, as CSV
  step: report.Step = 5,  // the degrees between the rows of the force table
  stand_ins: Bool,        // also list other struts that are safe in the same holes
}

Options is cli.Cli { job as "JOB", catalog as "CATALOG" }

// The ways that a run can fail. Each one holds the message for the user.
type Failure = no_design(Text) | bad_input(Text) | write_failed(Text)

fn read_text(file: cli.File) -> Text {
  io.read_text(file.path()) catch e { fail Failure.bad_input("{e}") }
}

fn print(output: Str) {
  io.write_stdout(output) catch e {
    fail Failure.write_failed("the output is incomplete: {e.text()}")
  }
}

fn run(options: Options) {
  job_text = read_text(options.job)
  ramp = job.parse(job_text) catch e { fail Failure.bad_input("{options.job.text()}: {e}") }
  catalog_text = read_text(options.catalog)
  struts = catalog.parse(catalog_text) catch e {
    fail Failure.bad_input("{options.catalog.text()}: {e}")
  }

  design = search.best_design(ramp, struts) else {
    print(obstacle.explain(ramp, struts))
    fail Failure.no_design("there's no safe design")
  }

  // It's all written at once, or the option could make `| head` end in a failed write.
  var output = report.text(design, options.step)
  if options.stand_ins {
    output += "\n" + report.stand_in_list(stand_ins.lightest(design, struts))
  }

  print(output)
}

// Prints the message on standard error, with any control characters escaped, and returns the code.
fn report_error(exit_code: u8, message: Str) -> u8 {
  io.report(exit_code, "ramp-struts: {system.unquoted_line(message)}")
}

fn main() -> u8 {
  options = cli.read<Options>("ramp-struts") catch e { return cli.report(e) }
  run(options) catch failure {
    return match failure {
      :no_design(message) => report_error(1, message)
      :bad_input(message) => report_error(2, message)
      :write_failed(message) => report_error(3, message)
    }
  }

  0
}
