import ./job { Job, RampSpot }
import ./samples { plain_job, plain_placement }

test "the worst force is the largest of any angle, direction and temperature" {
  design = safety.approve(plain_job(), plain_placement())
  var largest = 0
  for degrees in 0..=90 {
    for temperature in 0..=20 {
      needed = forces(design, degrees * 10, temperature)
      largest = max(largest, max(needed.raising.abs(), needed.lowering.abs()))
    }
  }

  expect peak(design).force == largest
}

test "a ramp falls, then stays, and then rises into its stowed position" {
  job = Job { ..plain_job(), center_of_mass: RampSpot { along: 500, above: 100 } }
  design = safety.approve(job, plain_placement())
  expect stretches(design, 20) == [
    Stretch { from: 0, to: 640, motion: :falls },
    Stretch { from: 650, to: 680, motion: :stays },
    Stretch { from: 690, to: 900, motion: :rises },
  ]
}

test "a ramp with a stiff hinge never moves by itself" {
  design = safety.approve(Job { ..plain_job(), hinge_friction_nm: 500 }, plain_placement())
  expect stretches(design, 0) == [Stretch { from: 0, to: 900, motion: :stays }]
}
