// Jobs that have no safe design, and the reason that's given for each strut.
import server/scenarios { run_command }
import /src/job { Job, RampSpot }
import /src/samples { beside_a_wheel, catalog_csv, example_struts, job_json, narrowed }
import ./runs { check_run, columns, no_design, with_files }

test "a job with no safe design prints the reason and no holes, and exits with 1" with scenarios {
  one_strut = catalog_csv.lines()[..2].join("\n")
  with_files(job_json.replace("[150, 900]", "[2000, 2100]"), one_strut, () => {
    expect run_command("job.json struts.csv")
      == no_design("GS18-150-400  bottoms out or overextends, wherever it's mounted\n")
  })
}

test "a strut fits only where every build of it does" with scenarios {
  ramp = Job { ..narrowed((12, 16), (332, 336), (449, 453), (17, 21)), drill_tolerance_mm: 2 }
  struts = [
    columns,
    "Long,710,420,1000,1400,28,80",
    "Thick,710,410,1000,1400,80,80",
    "Strong,710,410,1400,2000,28,80",
  ]
  check_run(
    ramp,
    struts,
    no_design(
      "Long    bottoms out or overextends, wherever it's mounted\n"
        + "Thick   enters the clear space, wherever its stroke fits\n"
        + "Strong  doesn't leave the lowered ramp held down, wherever it fits\n"
    ),
  )
}

test "struts that just touch a clear space are soon said to enter it" with scenarios {
  reasons = example_struts().map(strut => {
    "{strut.name.pad_end(13)}  enters the clear space, wherever its stroke fits\n"
  })

  check_run(beside_a_wheel(), catalog_csv.lines(), no_design(reasons.join("")))
}

test "a counterweighted ramp that its struts can't hold down has no design" with scenarios {
  ramp = Job {
    ..narrowed((20, 20), (700, 700), (451, 451), (19, 19)),
    center_of_mass: RampSpot { along: -700, above: 15 },
    lowered_deg: 0,
    stowed_deg: 10,
    clear_space: [],
  }

  expected = no_design("GS18-250-400  doesn't leave the lowered ramp held down, wherever it fits\n")
  check_run(ramp, [columns, "GS18-250-400,595,345,400,500,18,30"], expected, options: "")
}

// At 65 °C, this ramp is 0.69 N·m short of staying down.
test "a ramp that huge struts would only just lift has no design" with scenarios {
  ramp = Job {
    ..narrowed((8, 8), (339, 339), (543, 543), (6, 6)),
    mass_kg: 925.7,
    center_of_mass: RampSpot { along: 3579, above: 15 },
    strut_count: 8,
    clear_space: [],
    hinge_friction_nm: 0,
    hold_down_n: 0,
  }

  check_run(
    ramp,
    [columns, "Big,710,410,70000,98000,28,0"],
    no_design("Big  doesn't leave the lowered ramp held down, wherever it fits\n"),
  )
}
