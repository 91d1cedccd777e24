import ./samples { plain_job, plain_placement }

fn plain_design() -> Design {
  safety.approve(plain_job(), plain_placement()) catch _ { panic("the plain placement is safe") }
}

// Lowered, the weight's 196.133 N·m is met by 144 N·m at 20 °C, and by 134.176 N·m at 0 °C. The
// seals add 12 N·m, and the handle is 1 m from the hinge.
test "the figures are those worked out by hand" {
  expect drilling(plain_design()).lines() == [
    "Drilling positions",
    "  Van   bracket      x    0 mm      y  -300 mm",
    "  Ramp  rail     along  400 mm  above     0 mm",
  ]

  expect margins(plain_design()).lines() == [
    "Margins",
    "  Each strut stops 10.0 mm from bottoming out, and 10.0 mm from full extension.",
    "  Without friction, the lowered ramp is held down by 61.9 N at 0 °C and 52.1 N at 20 °C.",
  ]
}

// At 21° and 0 °C, the weight has 183.11 N·m, the struts 108.05 N·m and the seals 9.66 N·m.
test "the summary compares the worst force with that of a ramp with no struts" {
  expect summary(plain_design()).lines()
    == ["Fit 2 × plain.", "The worst hand force is 84.8 N, at 21°. Without struts it's 196.2 N."]
}

test "a design that doesn't help gets a warning" {
  var placement = plain_placement()
  placement.strut.friction_n = 400
  expect summary(safety.approve(plain_job(), placement)).contains("Warning: the ramp is no lighter")
}

test "a name can't forge a line of the report" {
  var job = plain_job()
  var placement = plain_placement()
  job.van_areas[0].name = "a\nb\u{1b}[2J"
  placement.strut.name = "a\nb\u{1b}[2J"
  forged = text(safety.approve(job, placement))
  expect forged.lines().size == text(plain_design()).lines().size and not forged.contains("\u{1b}")
}
