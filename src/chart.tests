fn sample(angle: Angle, raising: Int, lowering: Int) -> Sample {
  Sample { angle, forces: HandForces { raising, lowering } }
}

test "each force is drawn at its angle, in the nearest row" {
  samples: List<Sample> = [
    sample(-15, 2_400, 1_000),
    sample(0, 1_600, -1_400),
    sample(50, 400, -400),
    sample(110, -1_000, -2_000),
  ]

  expect Scale(samples).draw(samples).lines() == [
    " 2 N |^^",
    " 1 N |v",
    " 0 N |------x------",
    "-1 N | v          ^",
    "-2 N |            v",
    "      .+.........+.",
    "       0°        10°",
  ]
}

test "a swing that passes no round angle has its first column labeled" {
  samples: List<Sample> = [sample(-27, 0, 0), sample(-20, 0, 0), sample(-9, 0, 0)]
  expect Scale(samples).draw(samples).lines() == ["0 N |xxx", "     +..", "     -3°"]
}

test "the rows are a round number of newtons apart" {
  expect [0, 1, 2, 3, 5, 6, 11, 21, 51].map(least => round_number(least))
    == [1, 1, 2, 5, 5, 10, 20, 50, 100]
}

test "a chart has room for every force, and is never large" (
  first: (Angle, i32, u16),
  second: (Angle, i32, u16),
) {
  samples = [first, second].map(((angle, force, drag)) => {
    sample(angle, Int(force), Int(force) - Int(drag))
  })

  lines = Scale(samples).draw(samples).lines()
  expect lines.size <= 16 and lines.all(line => line.char_count() <= 86)
  for one in samples {
    drawn = Scale(samples).draw([one])
    expect drawn.count("x") == 1 or (drawn.count("^") == 1 and drawn.count("v") == 1)
  }
}
