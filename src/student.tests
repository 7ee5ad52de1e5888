test "the tail agrees with printed tables" {
  (t, degrees_of_freedom, chance) = each(
    (12.706, 1, 0.05),
    (4.303, 2, 0.05),
    (5.841, 3, 0.01),
    (4.604, 4, 0.01),
    (6.869, 5, 0.001),
    (4.587, 10, 0.001),
    (2.787, 25, 0.01),
    (3.300, 1000, 0.001),
  )

  expect tail(each(t, -t), degrees_of_freedom).is_near(chance, chance * 0.002)
}

test "the tail runs from 1 down to 0" {
  degrees_of_freedom = each(1, 2, 7, 10_000)
  expect tail(0.0, degrees_of_freedom) == 1.0
  expect tail(F64.infinity(), degrees_of_freedom).is_near(0.0, 1e-13)
}
