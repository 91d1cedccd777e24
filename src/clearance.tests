import ./brute_force
import ./job { RampArea, VanArea }
import ./safety
import ./samples { plain_job, plain_placement }
import ./scenes

test "a contact is found just if the safety check finds the clear space entered" (seed: u32) {
  set_time_limit(120s)
  scene = each(scenes.small(seed), scenes.with_tolerances(seed))
  job = scene.job
  for marked in brute_force.placements(scene.struts[0], job.van_areas[0], job.ramp_areas[0]) {
    broken = safety.first_broken_rule(job, marked)
    if broken == :inside_areas or broken == :within_stroke { continue }
    expect (Contact.find(job, marked) is not none) == (broken == :out_of_clear_space)
  }
}

// Returns the least radius at which a strut touches the space.
fn touching_radius(axis: Segment, space: Rectangle) -> Int {
  var low = 0, high = 1_000_000
  while low < high {
    middle = (low + high) / 2
    if axis.clears(middle, space) { low = middle + 1 } else { high = middle }
  }

  low
}

type Offset = Int where -200 <= it <= 200
type Drift = Int where -5 <= it <= 5

test "a contact rules out a block just if its farthest strut touches, to the micrometer" (
  van: (Offset, Offset),
  ramp: (Offset, Offset),
  drifts: [Drift; 4],
  any_angle: Angle,
) {
  (job, angle) = (plain_job(), each(any_angle, -900, 0, 450, 900, 1800))
  space = VanArea { name: "pin", x: (-31, -30), y: (20, 25) }.rectangle()
  x = (van.0, van.0 + 1)
  y = (van.1, van.1 + 2)
  along = (ramp.0, ramp.0 + 6)
  above = (ramp.1, ramp.1 + 3)
  landings = brute_force.placements(
    plain_placement().strut,
    VanArea { name: "van", x, y },
    RampArea { name: "ramp", along, above },
  )

  radius = landings.map(landing => touching_radius(landing.axis(job, angle), space)).max()
    else panic("an area has a hole")
  if radius <= 50 { return }  // No strut is that thin.

  marks = Block {
    x: (x.0 - drifts[0], x.1 - drifts[0]),
    y: (y.0 - drifts[1], y.1 - drifts[1]),
    along: (along.0 - drifts[2], along.1 - drifts[2]),
    above: (above.0 - drifts[3], above.1 - drifts[3]),
  }

  van_drift = VanSpot { x: drifts[0], y: drifts[1] }
  ramp_drift = RampSpot { along: drifts[2], above: drifts[3] }
  contact = Contact { angle, van_drift, ramp_drift, radius, space }
  expect contact.rules_out(job, marks)
  expect not (Contact { ..contact, radius: radius - 1 }).rules_out(job, marks)
}
