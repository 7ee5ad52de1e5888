fn pair(first: F64, second: F64) -> Row { [first, second, 0.0, 0.0, 0.0, 0.0, 0.0, 0.0] }

// A straight line through (0, 1), (1, 3) and (2, 2). AᵀA is [[3, 3], [3, 5]], and Aᵀb is [6, 7].
fn straight_line() -> Problem {
  var problem = Problem.new(2)
  for (x, y) in [(0.0, 1.0), (1.0, 3.0), (2.0, 2.0)] { problem.add(pair(1.0, x), y) }
  problem
}

test "with no damping, the step is the least-squares solution" {
  problem = straight_line()
  x = problem.solve(0.0)
  expect problem.is_determined() and x[0].is_near(1.5, 1e-14) and x[1].is_near(0.5, 1e-14)
  expect problem.gain().is_near(14.0 - 1.5, 1e-13)
}

test "a damping of 1 doubles the diagonal" {
  x = straight_line().solve(1.0)
  expect x[0].is_near(39.0 / 51.0, 1e-14) and x[1].is_near(24.0 / 51.0, 1e-14)
}

test "variances come from the inverse of AᵀA" {
  problem = straight_line()
  expect problem.variance(pair(1.0, 0.0)).is_near(5.0 / 6.0, 1e-14)
  expect problem.variance(pair(0.0, 1.0)).is_near(3.0 / 6.0, 1e-14)
  expect problem.variance(pair(1.0, 1.0)).is_near(2.0 / 6.0, 1e-14)
}

test "equations that repeat one another leave an unknown open, until a faint new one comes" {
  var problem = Problem.new(2)
  expect not problem.is_determined()
  for scale in [1.0, 0.7, 13.0] { problem.add(pair(0.1 * scale, 0.3 * scale), 1.0) }
  expect not problem.is_determined()
  problem.add(pair(1e-7, 0.0), 0.0)
  expect problem.is_determined()
}
