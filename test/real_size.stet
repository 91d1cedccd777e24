// Runs the built program, $PROGRAM, on drawn jobs of a real size, and judges all that it prints by
// the model. The options are for longer runs.
import cli
import exec
import io
import system
import ./support/mismatch { Mismatch, confirm }
import ./support/printout { Printout }
import ./support/rivals
import ./support/scene { Scene }
import ./support/stand_in_list
import ./support/vans

data Options {
  jobs: Int = 150,     // how many jobs to draw
  tolerant: Int = 40,  // how many more to draw with tolerances
  drill: Int = 2,      // the most that their holes may be off
  spacing: Int = 15,   // the millimeters between the holes that are tried as rivals
}

Options is cli.Cli

// Returns true if the scene has a design.
fn check(program: system.Setting, scene: Scene, step: Int, spacing: Int) -> Bool {
  io.save("job.json", scene.job_json(), durable: false)
  io.save("struts.csv", scene.catalog_csv(), durable: false)
  run = exec.run("{program} --step {step} job.json struts.csv", timeout: 60s)
  output = run.unchecked_output.utf8_lossy()
  rerun = exec.run("{program} --stand-ins --step {step} job.json struts.csv", timeout: 60s)
  longer = rerun.unchecked_output.utf8_lossy()
  added = longer.strip_prefix(output)
    else fail Mismatch { expected: "the same report with stand-ins" }
  confirm(rerun.status == run.status, "the same exit code with stand-ins")
  match run.status {
    :exited(0) => {
      printed = Printout.read(output, scene.job, scene.struts)
      printed.check(step)
      stand_in_list.check(added, printed, scene.struts)
      rivals.check_design(scene, printed, spacing)
      true
    }
    :exited(1) => {
      confirm(added.is_empty(), "no stand-ins without a design")
      rivals.check_refusal(scene, output, spacing)
      false
    }
    else => fail Mismatch { expected: "an exit code of 0 or 1: {run.error.utf8_lossy()}" }
  }
}

fn main() -> u8 {
  options = cli.read<Options>("real_size") catch e { return cli.report(e) }
  program = Env.get("PROGRAM") else return io.report(2, "PROGRAM isn't set")
  var solved = 0
  total = options.jobs + options.tolerant
  for seed in 0..total {
    scene = if seed < options.jobs {
      vans.draw(seed)
    } else {
      vans.with_tolerances(seed, options.drill)
    }

    has_design = check(program, scene, 1 + seed % 7, options.spacing) catch e {
      io.print_error("seed {seed}: {e}\n{scene.job_json()}\n{scene.catalog_csv()}")
      return 1
    }

    if has_design { solved += 1 }
  }

  Console.print("{solved} of {total} jobs have a design")

  // A run of just a few jobs can't be expected to have both kinds.
  if total >= Options {}.jobs {
    confirm(total / 2 <= solved < total, "most jobs to have a design, but not all")
  }

  0
}
