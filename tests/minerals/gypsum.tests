// Gypsum, which is monoclinic.

import ../../unitcell { Cell, Line, Refinement, refine }
import ./cases { measured, reads, wavelength }

const gypsum_cell = Cell { a: 5.7, b: 15.2, c: 6.5, alpha: 90.0, beta: 118.0, gamma: 90.0 }

const gypsum: List<Line> = measured([
  (0, 2, 0, 11.636),
  (1, 1, 0, 18.684),
  (0, 2, 1, 19.375),
  (1, 2, -1, 20.727),
  (0, 4, 0, 23.385),
  (1, 3, 0, 25.017),
  (1, 4, -1, 29.115),
  (2, 2, -1, 33.702),
])

const longer_gypsum: List<Line> = gypsum + measured([(1, 5, 0, 34.505)])

fn refine_gypsum_with_beta_held(lines: [Line]) -> Refinement {
  refine(:monoclinic, Cell { ..gypsum_cell, beta: 118.4 }, wavelength, lines, held: [:beta])
}

test "gypsum's volume has an error that allows for β" {
  refined = refine(:monoclinic, gypsum_cell, wavelength, gypsum)
  expect reads(refined.cell.beta, "118.4416") and reads(refined.errors?.beta, "0.0174")
  expect reads(refined.volume(), "495.1146") and reads(refined.volume_error, "0.1423")
  expect refined.outliers.is_empty()
}

test "gypsum with β held" {
  start = Cell { ..gypsum_cell, beta: 118.4 }
  refined = refine(:monoclinic, start, wavelength, gypsum, held: [:beta])
  expect reads(refined.cell.a, "5.67841") and reads(refined.errors?.a, "0.00082")
  expect reads(refined.cell.b, "15.20294") and reads(refined.errors?.b, "0.00255")
  expect reads(refined.cell.c, "6.52074") and reads(refined.errors?.c, "0.00267")
  expect refined.cell.beta == 118.4 and refined.errors?.beta == 0.0
  expect reads(refined.volume(), "495.1766") and reads(refined.volume_error, "0.1950")
  expect refined.outliers.is_empty()
}

test "gypsum with a held" {
  refined = refine(:monoclinic, Cell { ..gypsum_cell, a: 5.68 }, wavelength, gypsum, held: [:a])
  expect refined.cell.a == 5.68 and refined.errors?.a == 0.0
  expect reads(refined.cell.b, "15.20154") and reads(refined.errors?.b, "0.00190")
  expect reads(refined.cell.c, "6.52236") and reads(refined.errors?.c, "0.00217")
  expect reads(refined.cell.beta, "118.4521") and reads(refined.errors?.beta, "0.0175")
  expect reads(refined.volume(), "495.1490") and reads(refined.volume_error, "0.1549")
  expect refined.outliers.is_empty()
}

test "gypsum as triclinic, with α and γ held at 90°, is as it is when monoclinic" {
  refined = refine(:triclinic, gypsum_cell, wavelength, gypsum, held: [:alpha, :gamma])
  expect reads(refined.cell.beta, "118.4416") and reads(refined.errors?.beta, "0.0174")
  expect reads(refined.volume(), "495.1146") and reads(refined.volume_error, "0.1423")
  expect refined == refine(:monoclinic, gypsum_cell, wavelength, gypsum)
}

test "gypsum with β held loses a misindexed 1 2 −1, and no good line" {
  var lines = longer_gypsum
  lines[3].l = -3
  refined = refine_gypsum_with_beta_held(lines)
  expect refined.outliers == [3] and reads(refined.residuals[3], "-22.776")
  expect reads(refined.cell.c, "6.51908") and reads(refined.errors?.c, "0.00195")
  expect reads(refined.volume(), "495.034") and reads(refined.volume_error, "0.149")
  expect reads(refined.misfit * 1e5, "6.9439")
}

test "gypsum with β held loses a misindexed 1 1 0, and no good line" {
  var lines = longer_gypsum
  lines[1].l = 2
  refined = refine_gypsum_with_beta_held(lines)
  expect refined.outliers == [1] and reads(refined.misfit * 1e4, "1.4265")
  expect reads(refined.cell.c, "6.52072") and reads(refined.errors?.c, "0.00260")
}
