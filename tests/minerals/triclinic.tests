// A triclinic pattern whose lines fix the cell only if some of it is held.

import ../../unitcell { Cell, Line, refine }
import ./cases { measured, reads, wavelength }

const triclinic_cell = Cell {
  a: 7.722,
  b: 6.931,
  c: 3.447,
  alpha: 90.082,
  beta: 98.712,
  gamma: 90.454,
}

const triclinic: List<Line> = measured([
  (1, 0, 0, 11.619),
  (0, 1, 0, 12.887),
  (1, -1, 0, 17.110),
  (1, 1, 0, 17.645),
  (2, 0, 0, 23.351),
  (0, 2, 0, 25.938),
  (0, 0, 1, 26.188),
  (2, -1, 0, 26.404),
  (1, 0, -1, 26.893),
  (2, 1, 0, 27.108),
])

test "lines that need a held parameter to fix a triclinic cell may give only a local best" {
  expect refine(:triclinic, triclinic_cell, wavelength, triclinic) fails :undetermined

  refined = refine(:triclinic, triclinic_cell, wavelength, triclinic, held: [:a, :c])
  expect reads(refined.cell.alpha, "90.93") and reads(refined.errors?.alpha, "0.51")
  expect refined.outliers.is_empty()

  mirrored = Cell { ..refined.cell, alpha: 180.0 - refined.cell.alpha }
  other = refine(:triclinic, mirrored, wavelength, triclinic, held: [:a, :c])
  expect reads(other.cell.alpha, "88.80") and other.misfit < 0.4 * refined.misfit
}

test "one more line settles which triclinic cell is right" {
  lines = triclinic + measured([(0, 1, 1, 29.049)])
  expect refine(:triclinic, triclinic_cell, wavelength, lines) succeeds

  refined = refine(:triclinic, triclinic_cell, wavelength, lines, held: [:a, :c])
  expect reads(refined.cell.alpha, "88.521") and reads(refined.errors?.alpha, "0.018")
  expect reads(refined.cell.gamma, "91.970") and reads(refined.errors?.gamma, "0.010")
  expect reads(refined.misfit * 1e5, "7.6934") and refined.outliers.is_empty()
}
