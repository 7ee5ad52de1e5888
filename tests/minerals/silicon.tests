// Silicon, which is cubic: first with its cell refined, and then as a standard that's held whole.

import ../../unitcell { Alignment, Cell, Corrections, Line, Parameter, Refinement, refine }
import ./cases { measured, reads, wavelength }

const silicon_cell = Cell { a: 5.42, b: 5.42, c: 5.42, alpha: 90.0, beta: 90.0, gamma: 90.0 }

const silicon: List<Line> = measured([
  (1, 1, 1, 28.524),
  (2, 2, 0, 47.380),
  (3, 1, 1, 56.203),
  (4, 0, 0, 69.206),
  (3, 3, 1, 76.455),
  (4, 2, 2, 88.104),
  (5, 1, 1, 95.030),
  (4, 4, 0, 106.782),
])

const longer_silicon: List<Line> = silicon + measured([(5, 3, 1, 114.166)])

const standard_cell = Cell { ..silicon_cell, a: 5.431144, b: 5.431144, c: 5.431144 }

fn refine_silicon(lines: [Line], alignment: Alignment) -> Refinement {
  refine(:cubic, silicon_cell, wavelength, lines, alignment: alignment)
}

fn refine_silicon_with_both(lines: [Line]) -> Refinement {
  refine_silicon(lines, Alignment(offset: :refined(0.0), height: :refined(0.0), radius: 240.0))
}

fn refine_standard(lines: [Line], alignment: Alignment) -> Refinement {
  refine(:cubic, standard_cell, wavelength, lines, alignment: alignment, held: Parameter.all)
}

test "silicon with no correction" {
  refined = refine(:cubic, silicon_cell, wavelength, silicon)
  expect reads(refined.cell.a, "5.426982") and reads(refined.errors?.a, "0.000713")
  expect reads(refined.volume(), "159.8362") and reads(refined.volume_error, "0.0630")
  expect refined.corrections == Corrections {} and refined.correction_errors == Corrections {}
  expect refined.outliers.is_empty()
}

test "silicon with the offset held" {
  refined = refine_silicon(silicon, Alignment(offset: :held(0.08)))
  expect reads(refined.cell.a, "5.431135") and reads(refined.errors?.a, "0.000042")
  expect reads(refined.misfit * 1e5, "3.0789") and refined.outliers.is_empty()
  expect refined.corrections.offset == 0.08 and refined.correction_errors?.offset == 0.0
  expect not refined.steps.is_empty() and refined.steps.all(step => step.corrections.offset == 0.08)
}

test "silicon with a correction held at its limit isn't refused" {
  alignment = each(Alignment(offset: :held(10.0)), Alignment(height: :held(-24.0), radius: 240.0))
  expect refine_silicon(silicon, alignment) succeeds
}

test "silicon with the offset refined, and with every angle lower" {
  (added, offset) = each((0.0, "0.08214"), (-0.5, "-0.41786"))
  lines = silicon.map(line => Line { ..line, two_theta: line.two_theta + added })
  refined = refine_silicon(lines, Alignment(offset: :refined(added)))
  expect reads(refined.cell.a, "5.431246") and reads(refined.errors?.a, "0.000101")
  expect reads(refined.corrections.offset, offset)
    and reads(refined.correction_errors?.offset, "0.00178")
  expect reads(refined.volume(), "160.2133") and reads(refined.volume_error, "0.0089")
  expect reads(refined.misfit * 1e5, "2.4776") and reads(refined.residuals[0], "0.00107")
  expect refined.corrections.height == 0.0 and refined.correction_errors?.height == 0.0
  expect refined.outliers.is_empty()
}

test "silicon's misread line only shows once the offset is refined" {
  var lines = silicon
  lines[3].two_theta = 69.246
  expect refine(:cubic, silicon_cell, wavelength, lines).outliers.is_empty()

  refined = refine_silicon(lines, Alignment(offset: :refined(0.0)))
  expect refined.outliers == [3] and reads(refined.residuals[3], "0.03787")
  expect reads(refined.cell.a, "5.431254") and reads(refined.errors?.a, "0.000102")
  expect reads(refined.corrections.offset, "0.08254")
    and reads(refined.correction_errors?.offset, "0.00183")
}

test "two silicon lines fix the cell and the offset, with no errors, but not the height too" {
  lines = [silicon[0], silicon[7]]
  refined = refine_silicon(lines, Alignment(offset: :refined(0.0)))
  expect reads(refined.cell.a, "5.431304") and reads(refined.corrections.offset, "0.08352")
  expect reads(refined.volume(), "160.2183") and refined.outliers.is_empty()
  expect refined.errors is none
    and refined.correction_errors is none
    and refined.volume_error is none

  both = Alignment(offset: :refined(0.0), height: :refined(0.0), radius: 240.0)
  expect refine_silicon(lines, both) fails :undetermined
}

test "silicon lines that share one Bragg angle don't fix the offset" {
  lines = measured([(5, 1, 1, 95.030), (3, 3, 3, 95.032), (1, 1, 5, 95.028)])
  expect refine_silicon(lines, Alignment(offset: :refined(0.0))) fails :undetermined
}

test "silicon loses a bad 1 1 1, though both corrections together could all but explain it" {
  var lines = longer_silicon
  lines[0].two_theta = 29.524
  refined = refine_silicon_with_both(lines)
  expect refined.outliers == [0] and reads(refined.residuals[0], "1.002")
  expect reads(refined.cell.a, "5.43094") and reads(refined.errors?.a, "0.00164")
  expect reads(refined.corrections.offset, "0.065")
    and reads(refined.correction_errors?.offset, "0.107")
  expect reads(refined.misfit * 1e5, "2.3007")

  lines[0] = each(Line { ..silicon[0], two_theta: 33.524 }, Line { ..silicon[0], l: 0 })
  worse = refine_silicon_with_both(lines)
  expect worse.outliers == [0] and worse.cell == refined.cell
}

test "eight silicon lines lose a 1 1 1 that's misread by 0.6°, with both corrections refined" {
  var lines = silicon
  lines[0].two_theta = 29.124
  refined = refine_silicon_with_both(lines)
  expect refined.outliers == [0] and reads(refined.misfit * 1e5, "2.2771")
  expect reads(refined.cell.a, "5.43157") and reads(refined.errors?.a, "0.00360")
}

test "a peak that's listed twice counts as two readings, unless one has a weight of 0" {
  once = refine_silicon_with_both(longer_silicon)
  expect reads(once.cell.a, "5.43112") and reads(once.errors?.a, "0.00157")

  again = Line { h: 3, k: 3, l: 3, two_theta: 95.030 }
  unweighted = refine_silicon_with_both(longer_silicon + [Line { ..again, weight: 0.0 }])
  expect unweighted.cell == once.cell and unweighted.errors == once.errors

  twice = refine_silicon_with_both(longer_silicon + [again])
  expect reads(twice.cell.a, "5.43160") and reads(twice.errors?.a, "0.00141")
  expect once.outliers.is_empty() and unweighted.outliers.is_empty() and twice.outliers.is_empty()
}

test "a calculated silicon line has to be 0.000001° out to be rejected, with the offset refined" {
  (error, is_rejected) = each((0.9e-6, false), (1.1e-6, true))
  var lines = silicon.map(line => {
    sine =
      wavelength * F64(line.h * line.h + line.k * line.k + line.l * line.l).sqrt() / (2.0 * 5.431)
    Line { ..line, two_theta: 2.0 * sine.asin().to_degrees() + 0.08 }
  })

  lines[3].two_theta += error
  refined = refine_silicon(lines, Alignment(offset: :refined(0.0)))
  expect refined.outliers == if is_rejected { [3] } else { [] }
  expect reads(refined.cell.a, "5.431000") and reads(refined.corrections.offset, "0.080000")
}

test "a good line that's out of the starting cell's reach fails the call, unless its weight is 0" {
  start = Cell { ..silicon_cell, a: 5.33, b: 5.33, c: 5.33 }
  alignment = Alignment(offset: :refined(0.0))
  var lines = silicon + measured([(4, 4, 4, 158.71)])
  expect refine(:cubic, start, wavelength, lines, alignment: alignment) fails :out_of_reach(8)

  lines[8].weight = 0.0
  refined = refine(:cubic, start, wavelength, lines, alignment: alignment)
  expect reads(refined.cell.a, "5.431246") and reads(refined.residuals[8], "0.02979")
  expect refined.outliers.is_empty()
}

test "a standard measures the offset" {
  refined = refine_standard(silicon, Alignment(offset: :refined(0.0)))
  expect reads(refined.corrections.offset, "0.08050")
    and reads(refined.correction_errors?.offset, "0.00072")
  expect reads(refined.misfit * 1e5, "2.9003") and refined.outliers.is_empty()
  expect refined.cell == standard_cell and refined.errors == standard_cell * 0.0
  expect not refined.steps.is_empty() and refined.steps.all(step => step.cell == standard_cell)
  expect reads(refined.volume(), "160.2042") and refined.volume_error == 0.0
}

test "one line of a standard measures the offset, with no errors" {
  refined = refine_standard(silicon[..1], Alignment(offset: :refined(0.0)))
  expect reads(refined.corrections.offset, "0.08267") and refined.outliers.is_empty()
  expect refined.errors is none
    and refined.correction_errors is none
    and refined.volume_error is none
}

test "a standard measures both corrections far better than a refined cell does" {
  both = Alignment(offset: :refined(0.0), height: :refined(0.0), radius: 240.0)
  refined = refine_standard(silicon, both)
  expect reads(refined.corrections.offset, "0.07572")
    and reads(refined.correction_errors?.offset, "0.00489")
  expect reads(refined.corrections.height, "0.01257")
    and reads(refined.correction_errors?.height, "0.01272")

  unheld = refine(:cubic, standard_cell, wavelength, silicon, alignment: both)
  expect reads(unheld.corrections.offset, "0.1594")
    and reads(unheld.correction_errors?.offset, "0.1713")
  expect refined.outliers.is_empty() and unheld.outliers.is_empty()
}

test "a standard with the offset held takes no step, and still has its lines judged" {
  alignment = Alignment(offset: :held(0.08))
  refined = refine_standard(silicon, alignment)
  expect refined.steps.is_empty() and refined.outliers.is_empty()
  expect reads(refined.misfit * 1e5, "3.1001") and refined.starting_misfit == refined.misfit
  expect reads(refined.residuals[0], "0.00267")

  var lines = silicon
  lines[3].two_theta = 69.246
  misread = refine_standard(lines, alignment)
  expect misread.outliers == [3] and reads(misread.residuals[3], "0.03881")
  expect reads(misread.misfit * 1e5, "2.9584") and misread.steps.is_empty()

  expect refine_standard([], alignment) fails :undetermined
}

test "a standard's line is rejected once Student's t passes its limit, with the offset refined" {
  alignment = Alignment(offset: :refined(0.0))
  var lines = silicon
  lines[3].two_theta = 69.219  // Here t is 0.88 of its limit.
  kept = refine_standard(lines, alignment)
  expect kept.outliers.is_empty()
  expect reads(kept.corrections.offset, "0.08212")
    and reads(kept.correction_errors?.offset, "0.00154")

  lines[3].two_theta = 69.222  // Here it's 1.11 of its limit.
  rejected = refine_standard(lines, alignment)
  expect rejected.outliers == [3]
  expect reads(rejected.corrections.offset, "0.08074")
    and reads(rejected.correction_errors?.offset, "0.00078")
}
