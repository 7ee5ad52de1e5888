const skewed = Cell { a: 5.0, b: 6.0, c: 7.0, alpha: 80.0, beta: 100.0, gamma: 110.0 }

test "a cell is stepped and scaled componentwise" {
  factors = Cell { a: 1.0, b: 2.0, c: 3.0, alpha: 0.25, beta: 0.5, gamma: -0.5 }
  expect skewed + skewed * factors
    == Cell { a: 10.0, b: 18.0, c: 28.0, alpha: 100.0, beta: 150.0, gamma: 55.0 }
}

test "a length has to be positive and finite" {
  expect skewed.is_possible()
  bad = each(0.0, -1.0, F64.nan(), F64.infinity())
  cell = each(Cell { ..skewed, a: bad }, Cell { ..skewed, b: bad }, Cell { ..skewed, c: bad })
  expect not cell.is_possible()
}

test "angles that leave a cell flat, or can't meet at a corner, are impossible" {
  (alpha, beta, gamma) = each(
    (120.0, 120.0, 120.0),
    (100.0, 50.0, 50.0),
    (30.0, 100.0, 60.0),
    (30.0, 60.0, 100.0),
    (90.0, 180.0, 90.0),
    (90.0, -90.0, 90.0),
    (90.0, 90.0, F64.nan()),
  )

  expect not Cell { ..skewed, alpha, beta, gamma }.is_possible()
}

expect System.all.map(system => system.directions().size) == [1, 2, 3, 2, 2, 4, 6]

test "a system's directions are just the moves that its ties allow" {
  system = each(System.all)
  cell = system.tie(skewed)
  moved = cell + system.spread([1.0, 2.0, 3.0, 4.0, 5.0, 6.0])
  expect system.tie(moved) == moved
  expect cell + system.spread([1.0; 6]) == system.tie(skewed + 1.0)
}
