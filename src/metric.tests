import ./samples { copper }

// Some of these metrics have an inverse that looks like a cell's, with a positive diagonal.
test "a metric is a cell's only if it's positive definite" {
  (diagonal, off_diagonal) = each((-1.0, -4.0), (-1.0, 4.0), (1.0, 4.0), (1.0, -4.0), (1.0, 2.0))
  (hh, kl) = (diagonal, off_diagonal)
  expect cell_with(Metric { hh, kk: hh, ll: hh, kl, lh: kl, hk: kl }, copper) is none
}
