test "a reading's drop is how far the sum of squares falls without it" {
  // About their means, 1, 3 and 8 have a sum of squares of 26, and 1 and 3 have one of 2.
  readings = [1.0, 3.0, 8.0]
  equations = List.filled_by(readings.size, line => Equation {
    line,
    slopes: [1.0, 0.0, 0.0, 0.0, 0.0, 0.0, 0.0, 0.0],
    residual: readings[line],
  })

  expect drop_without(equations[2], equations, 1).is_near(24.0, 1e-12)
}
