test "a hand force is never understated, and keeps its sign" {
  expect [0, 1, 47_800, 47_801, -1, -900, -12_301].map(force => hand_force(force))
    == ["0.0", "0.1", "47.8", "47.9", "-0.1", "-0.9", "-12.4"]
}

test "a margin is never overstated" {
  expect spare_force(10_099) == "10.0" and length(10_099) == "10.0"
}

test "an angle has a decimal only if it needs one" {
  expect [-125, -5, 0, 900].map(angle => degrees(angle)) == ["-12.5°", "-0.5°", "0°", "90°"]
}
