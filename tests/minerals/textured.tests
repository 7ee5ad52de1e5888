// A textured monoclinic specimen, which shows only h k 0 lines, and whose β is near 90°.

import ../../unitcell { Cell, Line, refine }
import ./cases { measured, reads, wavelength }

const textured_cell = Cell { a: 5.8, b: 8.2, c: 7.1, alpha: 90.0, beta: 90.6, gamma: 90.0 }

// These are the textured lines, with 2 1 0 read at the given angle. It should be 32.727.
fn textured(two_theta: F64) -> List<Line> {
  measured([
    (1, 1, 0, 18.723),
    (0, 2, 0, 21.663),
    (1, 2, 0, 26.568),
    (2, 0, 0, 30.807),
    (2, 1, 0, two_theta),
    (1, 3, 0, 36.299),
    (2, 2, 0, 37.989),
    (0, 4, 0, 44.131),
    (2, 3, 0, 45.568),
    (3, 1, 0, 48.310),
  ])
}

test "a textured pattern that fits best at β = 90° is undetermined" {
  lines = textured(32.727)
  expect refine(:monoclinic, textured_cell, wavelength, lines, held: [:a, :c]) fails :undetermined
}

test "a misread line doesn't save the textured pattern from being undetermined" {
  lines = textured(each(33.227, 35.727))
  expect refine(:monoclinic, textured_cell, wavelength, lines, held: [:a, :c]) fails :undetermined
}

test "the textured pattern can be refined once β is held too" {
  upright = Cell { ..textured_cell, beta: 90.0 }
  refined = refine(:monoclinic, upright, wavelength, textured(32.727), held: [:a, :c, :beta])
  expect reads(refined.cell.b, "8.20189") and reads(refined.errors?.b, "0.00167")
  expect refined.outliers.is_empty()

  misread = refine(:monoclinic, upright, wavelength, textured(33.227), held: [:a, :c, :beta])
  expect reads(misread.cell.b, "8.20189") and reads(misread.errors?.b, "0.00177")
  expect misread.outliers == [4]
}

test "the textured pattern fixes β if a is held a little longer" {
  start = Cell { ..textured_cell, a: 5.81 }
  refined = refine(:monoclinic, start, wavelength, textured(32.727), held: [:a, :c])
  expect reads(refined.cell.beta, "93.249") and reads(refined.errors?.beta, "0.205")
  expect refined.outliers.is_empty()
}

test "a misread 1 0 1 is rejected, though the textured lines fit best only just off 90°" {
  start = Cell { ..textured_cell, a: 5.80067 }
  good = textured(32.727)
  without = refine(:monoclinic, start, wavelength, good, held: [:a, :c])
  expect without.cell.beta.is_near(90.1, 0.1)

  // It should be at 19.76.
  lines = good + measured([(1, 0, 1, 21.26)])
  refined = refine(:monoclinic, start, wavelength, lines, held: [:a, :c])
  expect refined.outliers == [10] and refined.cell == without.cell
}

test "a line that the slopes clear is rejected if its real t is over twice its limit" {
  start = Cell { ..textured_cell, a: 5.80067 }
  var lines = textured(32.727) + measured([(1, 0, 1, 20.36)])  // Here t is 1.6 times its limit.
  kept = refine(:monoclinic, start, wavelength, lines, held: [:a, :c])
  expect kept.outliers.is_empty()
  expect reads(kept.cell.beta, "93.196") and reads(kept.misfit, "0.016145")

  lines[10].two_theta = 20.56  // Here it's 2.6 times its limit.
  rejected = refine(:monoclinic, start, wavelength, lines, held: [:a, :c])
  expect rejected.outliers == [10] and reads(rejected.misfit, "0.0017142")
}

test "if the others fit best at 90°, a line is rejected once its real t passes its limit" {
  // Here t is 0.77 of its limit.
  kept = refine(:monoclinic, textured_cell, wavelength, textured(32.797), held: [:a, :c])
  expect kept.outliers.is_empty()
  expect reads(kept.cell.beta, "91.333") and reads(kept.misfit, "0.0062012")

  // Here it's 1.41 of its limit, and without the line the others don't fix β.
  lines = textured(32.857)
  expect refine(:monoclinic, textured_cell, wavelength, lines, held: [:a, :c]) fails :undetermined
}
