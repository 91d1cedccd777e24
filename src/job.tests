import ./samples { example_job, job_json }

test "the example is read, with the default margins" {
  job = example_job()
  expect job.mass_kg == 32.5 and job.lowered() == -125 and job.van_areas[1].x == (-700, -120)
  expect job.stroke_margin_mm == 10 and job.hold_down_n == 10
}

test "both ends of the swing are checked, and each whole degree between" {
  job = Job { ..example_job(), lowered_deg: -1.5, stowed_deg: 2.1 }
  expect job.checked_angles() == [-15, -10, 0, 10, 20, 21]
  expect Job { ..job, lowered_deg: 0, stowed_deg: 1 }.checked_angles() == [0, 10]
}

test "a spot on the stowed ramp is above the hinge, with the deck facing into the van" {
  expect example_job().locate(RampSpot { along: 500, above: 40 }, 900) == Point.from_mm(-40, 880)
}

// Returns the error for the example with one piece of it replaced.
fn complaint(original: Str, replacement: Str) -> Text {
  _ = parse(job_json.replace(original, replacement)) catch e { return "{e}" }
  "accepted"
}

test "a mistake is named" {
  expect complaint("32.5", "0") == `"mass_kg": must be above 0 and at most 1000`
  expect complaint("-12.5", "90") == "lowered_deg must be below stowed_deg"
  expect complaint("65", "-6") == "coldest_c can't be above hottest_c"
  expect complaint("-50, 60", "60, -50") == `"van_areas[0].x": must have the lower end first`
  expect complaint("-50, 60", "-50.5, 60") == `"van_areas[0].x[0]": must be a whole number`
  expect complaint("-50, 60", "-50, 10001") == `"van_areas[0].x[1]": must be -10000 to 10000`
  expect complaint(`1350, "above": 40`, `0, "above": 0`) == `"handle": can't be on the hinge`
  expect complaint(`"strut_count": 2,`, "") == `"strut_count": is needed`
  expect complaint("friction_nm", "friction").contains("hinge_friction isn't allowed here")
  expect complaint(`{ "name": "side rail", "along": [150, 900], "above": [-10, 45] }`, "")
    == `"ramp_areas": needs at least one area`
}

fn complaint_about(field: Str, value: Str) -> Text {
  complaint(`"mass_kg"`, "\"{field}\": {value}, \"mass_kg\"")
}

test "a tolerance is a whole number in its range, and 0 by default" {
  expect example_job().drill_tolerance_mm == 0 and example_job().gas_loss_pct == 0

  (field, most) = each(("drill_tolerance_mm", 5), ("gas_loss_pct", 50))
  expect complaint_about(field, "0") == "accepted"
  expect complaint_about(field, "{most}") == "accepted"
  expect complaint_about(field, "{most + 1}") == "\"{field}\": must be 0 to {most}"
  expect complaint_about(field, each("-1", "1.5", `"2"`, "true", "null")).contains(field)
}

// Returns the error for the example with a drill tolerance of 2 mm, and these sides of its areas.
fn complaint_with_sides(sill_x: Str, floor_y: Str, rail_above: Str) -> Text {
  source = job_json
    .replace(`"mass_kg"`, `"drill_tolerance_mm": 2, "mass_kg"`)
    .replace("-50, 60", sill_x)
    .replace("290, 340", floor_y)
    .replace("-10, 45", rail_above)
  _ = parse(source) catch e { return "{e}" }
  "accepted"
}

test complaint_with_sides {
  "0, 4", "0, 3", "0, 4" => "accepted"
  "0, 3", "0, 4", "0, 4" => "accepted"
  "0, 3", "0, 3", "0, 4" => "no van area is large enough for drill_tolerance_mm"
  "0, 4", "0, 4", "0, 3" => "no ramp area is large enough for drill_tolerance_mm"
}
