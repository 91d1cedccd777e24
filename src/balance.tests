import ./samples { example_job, example_struts, plain_job, plain_placement }

test "forces that were worked out by hand" {
  // The struts give 2 × 300 N × 0.24 m = 144 N·m, and their seals 12 N·m.
  expect hand_forces(plain_job(), plain_placement(), 0, 20)
    == HandForces { raising: 64_133, lowering: 40_133 }
  expect hand_forces(plain_job(), plain_placement(), 900, 20)
    == HandForces { raising: 0, lowering: 0 }
  expect unaided_forces(Job { ..plain_job(), hinge_friction_nm: 3 }, 600)
    == HandForces { raising: 101_066, lowering: 95_066 }
}

test "a weak strut has as much friction as any other" {
  // Half of the struts' 144 N·m is gone.
  expect hand_forces(plain_job(), plain_placement(), 0, 20, 50)
    == HandForces { raising: 136_133, lowering: 112_133 }
}

test "the ramp moves only when it overcomes friction" {
  expect HandForces { raising: 9, lowering: 1 }.motion() == :falls
  expect HandForces { raising: 9, lowering: 0 }.motion() == :stays
  expect HandForces { raising: 0, lowering: -9 }.motion() == :stays
  expect HandForces { raising: -1, lowering: -9 }.motion() == :rises
}

// The model below works from energy, and so shares no lever arm or sign with the code. These are
// in millimeters and radians.
fn height(spot: RampSpot, turn: F64) -> F64 {
  F64(spot.along) * turn.sin() + F64(spot.above) * turn.cos()
}

fn length(job: Job, placement: Placement, turn: F64) -> F64 {
  hole = placement.ramp_hole
  x = F64(hole.along) * turn.cos() - F64(hole.above) * turn.sin()
  (x + F64(job.hinge.x - placement.van_hole.x)).hypot(
    height(hole, turn) + F64(job.hinge.y - placement.van_hole.y)
  )
}

type Offset = Int where -200 <= it <= 200

test "the hand does the work that the weight and the struts leave" (
  x: Offset,
  y: Offset,
  above: Offset,
  angle: Angle,
  temperature: Celsius,
) {
  job = example_job()
  placement = Placement {
    strut: Strut { ..example_struts()[4], compressed_mm: 100, extended_mm: 1100 },
    van_hole: VanSpot { x, y: 380 + y },
    ramp_hole: RampSpot { along: 600, above },
  }

  turn = F64(angle) * 3.141592653589793 / 1800.0
  (before, after) = (turn - 1e-5, turn + 1e-5)
  rated = 1080.0 - 280.0 * (length(job, placement, turn) - 100.0) / 1000.0
  push = rated * (F64(temperature) + 273.15) / 293.15
  stretch = length(job, placement, after) - length(job, placement, before)
  climb = height(job.center_of_mass, after) - height(job.center_of_mass, before)
  work = 32.5 * 9.80665 * climb - 2.0 * push * stretch
  lost = 2.0 * 50.0 * stretch.abs() + 2000.0 * (after - before)
  travel = F64(1350).hypot(40.0) * (after - before)

  forces = hand_forces(job, placement, angle, temperature)
  expect (F64(forces.raising) / 1000.0).is_near((work + lost) / travel, 0.01)
  expect (F64(forces.lowering) / 1000.0).is_near((work - lost) / travel, 0.01)
}
