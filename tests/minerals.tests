// The owner's worked cases. Each number is right to its last digit, give or take one.

import ../unitcell { Alignment, Cell, Corrections, Line, refine }

const wavelength = 1.5406

fn lines_of(rows: [(Int, Int, Int, F64)]) -> List<Line> {
  rows.map(((h, k, l, two_theta)) => Line { h, k, l, two_theta })
}

const silicon_cell = Cell { a: 5.42, b: 5.42, c: 5.42, alpha: 90.0, beta: 90.0, gamma: 90.0 }

const silicon: List<Line> = lines_of([
  (1, 1, 1, 28.524),
  (2, 2, 0, 47.380),
  (3, 1, 1, 56.203),
  (4, 0, 0, 69.206),
  (3, 3, 1, 76.455),
  (4, 2, 2, 88.104),
  (5, 1, 1, 95.030),
  (4, 4, 0, 106.782),
])

// Whether a number rounds to the one that's written, give or take one in the last digit.
fn reads(value: F64?, written: Str) -> Bool {
  expected = written.to_float() else panic("a case's number is misspelled")
  decimals = written.cut('.').1 else panic("a case's number has decimals")
  value is some(number) and number.is_near(expected, 1.5 / F64(10).pow(F64(decimals.size)))
}

test "silicon with no correction" {
  refined = refine(:cubic, silicon_cell, wavelength, silicon)
  expect reads(refined.cell.a, "5.426982") and reads(refined.errors?.a, "0.000713")
  expect reads(refined.volume(), "159.8362") and reads(refined.volume_error, "0.0630")
  expect refined.corrections == Corrections {} and refined.correction_errors == Corrections {}
  expect refined.outliers.is_empty()
}

test "silicon with the offset held" {
  refined =
    refine(:cubic, silicon_cell, wavelength, silicon, alignment: Alignment(offset: :held(0.08)))
  expect reads(refined.cell.a, "5.431135") and reads(refined.errors?.a, "0.000042")
  expect reads(refined.misfit * 1e5, "3.0789") and refined.outliers.is_empty()
  expect refined.corrections.offset == 0.08 and refined.correction_errors?.offset == 0.0
  expect not refined.steps.is_empty() and refined.steps.all(step => step.corrections.offset == 0.08)
}

test "silicon with a correction held at its limit isn't refused" {
  alignment = each(Alignment(offset: :held(10.0)), Alignment(height: :held(-24.0), radius: 240.0))
  expect refine(:cubic, silicon_cell, wavelength, silicon, alignment: alignment) succeeds
}

test "gypsum's volume has an error that allows for β" {
  start = Cell { a: 5.7, b: 15.2, c: 6.5, alpha: 90.0, beta: 118.0, gamma: 90.0 }
  lines = lines_of([
    (0, 2, 0, 11.636),
    (1, 1, 0, 18.684),
    (0, 2, 1, 19.375),
    (1, 2, -1, 20.727),
    (0, 4, 0, 23.385),
    (1, 3, 0, 25.017),
    (1, 4, -1, 29.115),
    (2, 2, -1, 33.702),
  ])

  refined = refine(:monoclinic, start, wavelength, lines)
  expect reads(refined.cell.beta, "118.4416") and reads(refined.errors?.beta, "0.0174")
  expect reads(refined.volume(), "495.1146") and reads(refined.volume_error, "0.1423")
  expect refined.outliers.is_empty()
}
