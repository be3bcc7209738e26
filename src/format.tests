test "compass points wrap at north" {
  expect [0.0, 11.0, 12.0, 225.0, 349.0, 360.0].map(compass_point)
    == ["N", "N", "NNE", "SW", "N", "N"]
}

test "an angle that rounds to level has no sign" {
  expect [-0.004, -0.006, 1.0].map(angle_text) == ["0.00°", "-0.01°", "1.00°"]
}
