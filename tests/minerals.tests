// The owner's worked cases. Each number is right to its last digit, give or take one.

import ../unitcell { Alignment, Cell, Corrections, Line, Parameter, Refinement, refine }

const wavelength = 1.5406

fn lines_of(rows: [(Int, Int, Int, F64)]) -> List<Line> {
  rows.map(((h, k, l, two_theta)) => Line { h, k, l, two_theta })
}

const silicon_cell = Cell { a: 5.42, b: 5.42, c: 5.42, alpha: 90.0, beta: 90.0, gamma: 90.0 }

const silicon: List<Line> = lines_of([
  (1, 1, 1, 28.524),
  (2, 2, 0, 47.380),
  (3, 1, 1, 56.203),
  (4, 0, 0, 69.206),
  (3, 3, 1, 76.455),
  (4, 2, 2, 88.104),
  (5, 1, 1, 95.030),
  (4, 4, 0, 106.782),
])

const quartz_cell = Cell { a: 4.9, b: 4.9, c: 5.4, alpha: 90.0, beta: 90.0, gamma: 120.0 }

const quartz: List<Line> = lines_of([
  (1, 0, 0, 20.955),
  (1, 0, 1, 26.731),
  (1, 1, 0, 36.639),
  (1, 0, 2, 39.556),
  (2, 0, 0, 42.544),
  (1, 1, 2, 50.223),
  (2, 1, 1, 60.044),
  (2, 0, 3, 68.222),
  (3, 1, 0, 81.560),
])

const gypsum_cell = Cell { a: 5.7, b: 15.2, c: 6.5, alpha: 90.0, beta: 118.0, gamma: 90.0 }

const gypsum: List<Line> = lines_of([
  (0, 2, 0, 11.636),
  (1, 1, 0, 18.684),
  (0, 2, 1, 19.375),
  (1, 2, -1, 20.727),
  (0, 4, 0, 23.385),
  (1, 3, 0, 25.017),
  (1, 4, -1, 29.115),
  (2, 2, -1, 33.702),
])

fn refine_silicon(lines: [Line], alignment: Alignment) -> Refinement {
  refine(:cubic, silicon_cell, wavelength, lines, alignment: alignment)
}

const standard_cell = Cell { ..silicon_cell, a: 5.431144, b: 5.431144, c: 5.431144 }

fn refine_standard(lines: [Line], alignment: Alignment) -> Refinement {
  refine(:cubic, standard_cell, wavelength, lines, alignment: alignment, held: Parameter.all)
}

fn refine_quartz(alignment: Alignment) -> Refinement {
  refine(:hexagonal, quartz_cell, wavelength, quartz, alignment: alignment)
}

// Whether a number rounds to the one that's written, give or take one in the last digit.
fn reads(value: F64?, written: Str) -> Bool {
  expected = written.to_float() else panic("a case's number is misspelled")
  decimals = written.cut('.').1 else panic("a case's number has decimals")
  value is some(number) and number.is_near(expected, 1.5 / F64(10).pow(F64(decimals.size)))
}

test "silicon with no correction" {
  refined = refine(:cubic, silicon_cell, wavelength, silicon)
  expect reads(refined.cell.a, "5.426982") and reads(refined.errors?.a, "0.000713")
  expect reads(refined.volume(), "159.8362") and reads(refined.volume_error, "0.0630")
  expect refined.corrections == Corrections {} and refined.correction_errors == Corrections {}
  expect refined.outliers.is_empty()
}

test "silicon with the offset held" {
  refined = refine_silicon(silicon, Alignment(offset: :held(0.08)))
  expect reads(refined.cell.a, "5.431135") and reads(refined.errors?.a, "0.000042")
  expect reads(refined.misfit * 1e5, "3.0789") and refined.outliers.is_empty()
  expect refined.corrections.offset == 0.08 and refined.correction_errors?.offset == 0.0
  expect not refined.steps.is_empty() and refined.steps.all(step => step.corrections.offset == 0.08)
}

test "silicon with a correction held at its limit isn't refused" {
  alignment = each(Alignment(offset: :held(10.0)), Alignment(height: :held(-24.0), radius: 240.0))
  expect refine_silicon(silicon, alignment) succeeds
}

test "silicon with the offset refined, and with every angle lower" {
  (added, offset) = each((0.0, "0.08214"), (-0.5, "-0.41786"))
  lines = silicon.map(line => Line { ..line, two_theta: line.two_theta + added })
  refined = refine_silicon(lines, Alignment(offset: :refined(added)))
  expect reads(refined.cell.a, "5.431246") and reads(refined.errors?.a, "0.000101")
  expect reads(refined.corrections.offset, offset)
    and reads(refined.correction_errors?.offset, "0.00178")
  expect reads(refined.volume(), "160.2133") and reads(refined.volume_error, "0.0089")
  expect reads(refined.misfit * 1e5, "2.4776") and reads(refined.residuals[0], "0.00107")
  expect refined.corrections.height == 0.0 and refined.correction_errors?.height == 0.0
  expect refined.outliers.is_empty()
}

test "silicon's misread line only shows once the offset is refined" {
  var lines = silicon
  lines[3].two_theta = 69.246
  expect refine(:cubic, silicon_cell, wavelength, lines).outliers.is_empty()

  refined = refine_silicon(lines, Alignment(offset: :refined(0.0)))
  expect refined.outliers == [3] and reads(refined.residuals[3], "0.03787")
  expect reads(refined.cell.a, "5.431254") and reads(refined.errors?.a, "0.000102")
  expect reads(refined.corrections.offset, "0.08254")
    and reads(refined.correction_errors?.offset, "0.00183")
}

test "two silicon lines fix the cell and the offset, with no errors, but not the height too" {
  lines = [silicon[0], silicon[7]]
  refined = refine_silicon(lines, Alignment(offset: :refined(0.0)))
  expect reads(refined.cell.a, "5.431304") and reads(refined.corrections.offset, "0.08352")
  expect reads(refined.volume(), "160.2183") and refined.outliers.is_empty()
  expect refined.errors is none
    and refined.correction_errors is none
    and refined.volume_error is none

  both = Alignment(offset: :refined(0.0), height: :refined(0.0), radius: 240.0)
  expect refine_silicon(lines, both) fails :undetermined
}

test "silicon lines that share one Bragg angle don't fix the offset" {
  lines = lines_of([(5, 1, 1, 95.030), (3, 3, 3, 95.032), (1, 1, 5, 95.028)])
  expect refine_silicon(lines, Alignment(offset: :refined(0.0))) fails :undetermined
}

test "quartz with the height refined" {
  refined = refine_quartz(Alignment(height: :refined(0.0), radius: 240.0))
  expect reads(refined.cell.a, "4.913618") and reads(refined.errors?.a, "0.000138")
  expect reads(refined.cell.c, "5.405726") and reads(refined.errors?.c, "0.000269")
  expect reads(refined.corrections.height, "0.20428")
    and reads(refined.correction_errors?.height, "0.00361")
  expect reads(refined.volume(), "113.0283") and reads(refined.volume_error, "0.0097")
  expect refined.steps.all(step => step.cell.b == step.cell.a and step.cell.gamma == 120.0)
  expect refined.outliers.is_empty()
}

test "quartz with the height refined and the offset held" {
  refined = refine_quartz(Alignment(offset: :held(0.02), height: :refined(0.0), radius: 240.0))
  expect reads(refined.cell.a, "4.913895") and refined.outliers.is_empty()
  expect reads(refined.corrections.height, "0.16466")
    and reads(refined.correction_errors?.height, "0.00366")
  expect refined.corrections.offset == 0.02 and refined.correction_errors?.offset == 0.0
}

test "quartz with both refined" {
  refined = refine_quartz(Alignment(offset: :refined(0.0), height: :refined(0.0), radius: 240.0))
  expect reads(refined.cell.a, "4.91283") and reads(refined.errors?.a, "0.00195")
  expect reads(refined.cell.c, "5.40490") and reads(refined.errors?.c, "0.00206")
  expect reads(refined.corrections.offset, "-0.0567")
    and reads(refined.correction_errors?.offset, "0.1401")
  expect reads(refined.corrections.height, "0.3165")
    and reads(refined.correction_errors?.height, "0.2776")
  expect reads(refined.volume(), "112.975") and reads(refined.volume_error, "0.132")
  expect refined.outliers.is_empty()
}

test "gypsum's volume has an error that allows for β" {
  refined = refine(:monoclinic, gypsum_cell, wavelength, gypsum)
  expect reads(refined.cell.beta, "118.4416") and reads(refined.errors?.beta, "0.0174")
  expect reads(refined.volume(), "495.1146") and reads(refined.volume_error, "0.1423")
  expect refined.outliers.is_empty()
}

test "quartz with c held and the height refined" {
  start = Cell { ..quartz_cell, c: 5.405 }
  alignment = Alignment(height: :refined(0.0), radius: 240.0)
  refined = refine(:hexagonal, start, wavelength, quartz, alignment: alignment, held: [:c])
  expect reads(refined.cell.a, "4.913505") and reads(refined.errors?.a, "0.000182")
  expect refined.cell.c == 5.405 and refined.errors?.c == 0.0
  expect reads(refined.corrections.height, "0.19842")
    and reads(refined.correction_errors?.height, "0.00398")
  expect reads(refined.volume(), "113.0080") and reads(refined.volume_error, "0.0084")
  expect refined.outliers.is_empty()
}

test "quartz's h k 0 lines can be refined once c is held" {
  start = Cell { ..quartz_cell, c: 5.405 }
  lines = quartz.filter(line => line.l == 0)
  alignment = Alignment(height: :held(0.2), radius: 240.0)
  expect refine(:hexagonal, start, wavelength, lines, alignment: alignment) fails :undetermined

  refined = refine(:hexagonal, start, wavelength, lines, alignment: alignment, held: [:c])
  expect reads(refined.cell.a, "4.913496") and reads(refined.errors?.a, "0.000119")
  expect reads(refined.volume(), "113.0076") and reads(refined.volume_error, "0.0055")
  expect refined.outliers.is_empty()
}

test "gypsum with β held" {
  start = Cell { ..gypsum_cell, beta: 118.4 }
  refined = refine(:monoclinic, start, wavelength, gypsum, held: [:beta])
  expect reads(refined.cell.a, "5.67841") and reads(refined.errors?.a, "0.00082")
  expect reads(refined.cell.b, "15.20294") and reads(refined.errors?.b, "0.00255")
  expect reads(refined.cell.c, "6.52074") and reads(refined.errors?.c, "0.00267")
  expect refined.cell.beta == 118.4 and refined.errors?.beta == 0.0
  expect reads(refined.volume(), "495.1766") and reads(refined.volume_error, "0.1950")
  expect refined.outliers.is_empty()
}

test "gypsum with a held" {
  refined = refine(:monoclinic, Cell { ..gypsum_cell, a: 5.68 }, wavelength, gypsum, held: [:a])
  expect refined.cell.a == 5.68 and refined.errors?.a == 0.0
  expect reads(refined.cell.b, "15.20154") and reads(refined.errors?.b, "0.00190")
  expect reads(refined.cell.c, "6.52236") and reads(refined.errors?.c, "0.00217")
  expect reads(refined.cell.beta, "118.4521") and reads(refined.errors?.beta, "0.0175")
  expect reads(refined.volume(), "495.1490") and reads(refined.volume_error, "0.1549")
  expect refined.outliers.is_empty()
}

test "gypsum as triclinic, with α and γ held at 90°, is as it is when monoclinic" {
  refined = refine(:triclinic, gypsum_cell, wavelength, gypsum, held: [:alpha, :gamma])
  expect reads(refined.cell.beta, "118.4416") and reads(refined.errors?.beta, "0.0174")
  expect reads(refined.volume(), "495.1146") and reads(refined.volume_error, "0.1423")
  expect refined == refine(:monoclinic, gypsum_cell, wavelength, gypsum)
}

test "a standard measures the offset" {
  refined = refine_standard(silicon, Alignment(offset: :refined(0.0)))
  expect reads(refined.corrections.offset, "0.08050")
    and reads(refined.correction_errors?.offset, "0.00072")
  expect reads(refined.misfit * 1e5, "2.9003") and refined.outliers.is_empty()
  expect refined.cell == standard_cell and refined.errors == standard_cell * 0.0
  expect not refined.steps.is_empty() and refined.steps.all(step => step.cell == standard_cell)
  expect reads(refined.volume(), "160.2042") and refined.volume_error == 0.0
}

test "one line of a standard measures the offset, with no errors" {
  refined = refine_standard(silicon[..1], Alignment(offset: :refined(0.0)))
  expect reads(refined.corrections.offset, "0.08267") and refined.outliers.is_empty()
  expect refined.errors is none
    and refined.correction_errors is none
    and refined.volume_error is none
}

test "a standard measures both corrections far better than a refined cell does" {
  both = Alignment(offset: :refined(0.0), height: :refined(0.0), radius: 240.0)
  refined = refine_standard(silicon, both)
  expect reads(refined.corrections.offset, "0.07572")
    and reads(refined.correction_errors?.offset, "0.00489")
  expect reads(refined.corrections.height, "0.01257")
    and reads(refined.correction_errors?.height, "0.01272")

  unheld = refine(:cubic, standard_cell, wavelength, silicon, alignment: both)
  expect reads(unheld.corrections.offset, "0.1594")
    and reads(unheld.correction_errors?.offset, "0.1713")
  expect refined.outliers.is_empty() and unheld.outliers.is_empty()
}

test "a standard with the offset held takes no step, and still has its lines judged" {
  alignment = Alignment(offset: :held(0.08))
  refined = refine_standard(silicon, alignment)
  expect refined.steps.is_empty() and refined.outliers.is_empty()
  expect reads(refined.misfit * 1e5, "3.1001") and refined.starting_misfit == refined.misfit
  expect reads(refined.residuals[0], "0.00267")

  var lines = silicon
  lines[3].two_theta = 69.246
  misread = refine_standard(lines, alignment)
  expect misread.outliers == [3] and reads(misread.residuals[3], "0.03881")
  expect reads(misread.misfit * 1e5, "2.9584") and misread.steps.is_empty()

  expect refine_standard([], alignment) fails :undetermined
}

const longer_silicon: List<Line> = silicon + lines_of([(5, 3, 1, 114.166)])

fn refine_silicon_with_both(lines: [Line]) -> Refinement {
  refine_silicon(lines, Alignment(offset: :refined(0.0), height: :refined(0.0), radius: 240.0))
}

test "silicon loses a bad 1 1 1, though both corrections together could all but explain it" {
  var lines = longer_silicon
  lines[0].two_theta = 29.524
  refined = refine_silicon_with_both(lines)
  expect refined.outliers == [0] and reads(refined.residuals[0], "1.002")
  expect reads(refined.cell.a, "5.43094") and reads(refined.errors?.a, "0.00164")
  expect reads(refined.corrections.offset, "0.065")
    and reads(refined.correction_errors?.offset, "0.107")
  expect reads(refined.misfit * 1e5, "2.3007")

  lines[0] = each(Line { ..silicon[0], two_theta: 33.524 }, Line { ..silicon[0], l: 0 })
  worse = refine_silicon_with_both(lines)
  expect worse.outliers == [0] and worse.cell == refined.cell
}

test "eight silicon lines lose a 1 1 1 that's misread by 0.6°, with both corrections refined" {
  var lines = silicon
  lines[0].two_theta = 29.124
  refined = refine_silicon_with_both(lines)
  expect refined.outliers == [0] and reads(refined.misfit * 1e5, "2.2771")
  expect reads(refined.cell.a, "5.43157") and reads(refined.errors?.a, "0.00360")
}

const longer_gypsum: List<Line> = gypsum + lines_of([(1, 5, 0, 34.505)])

fn refine_gypsum_with_beta_held(lines: [Line]) -> Refinement {
  refine(:monoclinic, Cell { ..gypsum_cell, beta: 118.4 }, wavelength, lines, held: [:beta])
}

test "gypsum with β held loses a misindexed 1 2 −1, and no good line" {
  var lines = longer_gypsum
  lines[3].l = -3
  refined = refine_gypsum_with_beta_held(lines)
  expect refined.outliers == [3] and reads(refined.residuals[3], "-22.776")
  expect reads(refined.cell.c, "6.51908") and reads(refined.errors?.c, "0.00195")
  expect reads(refined.volume(), "495.034") and reads(refined.volume_error, "0.149")
  expect reads(refined.misfit * 1e5, "6.9439")
}

test "gypsum with β held loses a misindexed 1 1 0, and no good line" {
  var lines = longer_gypsum
  lines[1].l = 2
  refined = refine_gypsum_with_beta_held(lines)
  expect refined.outliers == [1] and reads(refined.misfit * 1e4, "1.4265")
  expect reads(refined.cell.c, "6.52072") and reads(refined.errors?.c, "0.00260")
}

const textured_cell = Cell { a: 5.8, b: 8.2, c: 7.1, alpha: 90.0, beta: 90.6, gamma: 90.0 }

// These are the textured lines, with 2 1 0 read at the given angle. It should be 32.727.
fn textured(two_theta: F64) -> List<Line> {
  lines_of([
    (1, 1, 0, 18.723),
    (0, 2, 0, 21.663),
    (1, 2, 0, 26.568),
    (2, 0, 0, 30.807),
    (2, 1, 0, two_theta),
    (1, 3, 0, 36.299),
    (2, 2, 0, 37.989),
    (0, 4, 0, 44.131),
    (2, 3, 0, 45.568),
    (3, 1, 0, 48.310),
  ])
}

test "a textured pattern that fits best at β = 90° is undetermined" {
  lines = textured(32.727)
  expect refine(:monoclinic, textured_cell, wavelength, lines, held: [:a, :c]) fails :undetermined
}

test "a misread line doesn't save the textured pattern from being undetermined" {
  lines = textured(each(33.227, 35.727))
  expect refine(:monoclinic, textured_cell, wavelength, lines, held: [:a, :c]) fails :undetermined
}

test "the textured pattern can be refined once β is held too" {
  upright = Cell { ..textured_cell, beta: 90.0 }
  refined = refine(:monoclinic, upright, wavelength, textured(32.727), held: [:a, :c, :beta])
  expect reads(refined.cell.b, "8.20189") and reads(refined.errors?.b, "0.00167")
  expect refined.outliers.is_empty()

  misread = refine(:monoclinic, upright, wavelength, textured(33.227), held: [:a, :c, :beta])
  expect reads(misread.cell.b, "8.20189") and reads(misread.errors?.b, "0.00177")
  expect misread.outliers == [4]
}

test "the textured pattern fixes β if a is held a little longer" {
  start = Cell { ..textured_cell, a: 5.81 }
  refined = refine(:monoclinic, start, wavelength, textured(32.727), held: [:a, :c])
  expect reads(refined.cell.beta, "93.249") and reads(refined.errors?.beta, "0.205")
  expect refined.outliers.is_empty()
}

test "a misread 1 0 1 is rejected, though the textured lines fit best only just off 90°" {
  start = Cell { ..textured_cell, a: 5.80067 }
  good = textured(32.727)
  without = refine(:monoclinic, start, wavelength, good, held: [:a, :c])
  expect without.cell.beta.is_near(90.1, 0.1)

  // It should be at 19.76.
  lines = good + lines_of([(1, 0, 1, 21.26)])
  refined = refine(:monoclinic, start, wavelength, lines, held: [:a, :c])
  expect refined.outliers == [10] and refined.cell == without.cell
}

const triclinic_cell = Cell {
  a: 7.722,
  b: 6.931,
  c: 3.447,
  alpha: 90.082,
  beta: 98.712,
  gamma: 90.454,
}

const triclinic: List<Line> = lines_of([
  (1, 0, 0, 11.619),
  (0, 1, 0, 12.887),
  (1, -1, 0, 17.110),
  (1, 1, 0, 17.645),
  (2, 0, 0, 23.351),
  (0, 2, 0, 25.938),
  (0, 0, 1, 26.188),
  (2, -1, 0, 26.404),
  (1, 0, -1, 26.893),
  (2, 1, 0, 27.108),
])

test "lines that need a held parameter to fix a triclinic cell may give only a local best" {
  expect refine(:triclinic, triclinic_cell, wavelength, triclinic) fails :undetermined

  refined = refine(:triclinic, triclinic_cell, wavelength, triclinic, held: [:a, :c])
  expect reads(refined.cell.alpha, "90.93") and reads(refined.errors?.alpha, "0.51")
  expect refined.outliers.is_empty()

  mirrored = Cell { ..refined.cell, alpha: 180.0 - refined.cell.alpha }
  other = refine(:triclinic, mirrored, wavelength, triclinic, held: [:a, :c])
  expect reads(other.cell.alpha, "88.80") and other.misfit < 0.4 * refined.misfit
}

test "one more line settles which triclinic cell is right" {
  lines = triclinic + lines_of([(0, 1, 1, 29.049)])
  expect refine(:triclinic, triclinic_cell, wavelength, lines) succeeds

  refined = refine(:triclinic, triclinic_cell, wavelength, lines, held: [:a, :c])
  expect reads(refined.cell.alpha, "88.521") and reads(refined.errors?.alpha, "0.018")
  expect reads(refined.cell.gamma, "91.970") and reads(refined.errors?.gamma, "0.010")
  expect reads(refined.misfit * 1e5, "7.6934") and refined.outliers.is_empty()
}

test "a peak that's listed twice counts as two readings, unless one has a weight of 0" {
  once = refine_silicon_with_both(longer_silicon)
  expect reads(once.cell.a, "5.43112") and reads(once.errors?.a, "0.00157")

  again = Line { h: 3, k: 3, l: 3, two_theta: 95.030 }
  unweighted = refine_silicon_with_both(longer_silicon + [Line { ..again, weight: 0.0 }])
  expect unweighted.cell == once.cell and unweighted.errors == once.errors

  twice = refine_silicon_with_both(longer_silicon + [again])
  expect reads(twice.cell.a, "5.43160") and reads(twice.errors?.a, "0.00141")
  expect once.outliers.is_empty() and unweighted.outliers.is_empty() and twice.outliers.is_empty()
}

test "a standard's line is rejected once Student's t passes its limit, with the offset refined" {
  alignment = Alignment(offset: :refined(0.0))
  var lines = silicon
  lines[3].two_theta = 69.219  // Here t is 0.88 of its limit.
  kept = refine_standard(lines, alignment)
  expect kept.outliers.is_empty()
  expect reads(kept.corrections.offset, "0.08212")
    and reads(kept.correction_errors?.offset, "0.00154")

  lines[3].two_theta = 69.222  // Here it's 1.11 of its limit.
  rejected = refine_standard(lines, alignment)
  expect rejected.outliers == [3]
  expect reads(rejected.corrections.offset, "0.08074")
    and reads(rejected.correction_errors?.offset, "0.00078")
}

test "a calculated silicon line has to be 0.000001° out to be rejected, with the offset refined" {
  (error, is_rejected) = each((0.9e-6, false), (1.1e-6, true))
  var lines = silicon.map(line => {
    sine =
      wavelength * F64(line.h * line.h + line.k * line.k + line.l * line.l).sqrt() / (2.0 * 5.431)
    Line { ..line, two_theta: 2.0 * sine.asin().to_degrees() + 0.08 }
  })

  lines[3].two_theta += error
  refined = refine_silicon(lines, Alignment(offset: :refined(0.0)))
  expect refined.outliers == if is_rejected { [3] } else { [] }
  expect reads(refined.cell.a, "5.431000") and reads(refined.corrections.offset, "0.080000")
}

test "a good line that's out of the starting cell's reach fails the call, unless its weight is 0" {
  start = Cell { ..silicon_cell, a: 5.33, b: 5.33, c: 5.33 }
  alignment = Alignment(offset: :refined(0.0))
  var lines = silicon + lines_of([(4, 4, 4, 158.71)])
  expect refine(:cubic, start, wavelength, lines, alignment: alignment) fails :out_of_reach(8)

  lines[8].weight = 0.0
  refined = refine(:cubic, start, wavelength, lines, alignment: alignment)
  expect reads(refined.cell.a, "5.431246") and reads(refined.residuals[8], "0.02979")
  expect refined.outliers.is_empty()
}

test "a misread quartz line that alone fixes c is kept, and gives a wrong c with a small error" {
  (two_theta, c, error) = each((39.472, "5.40439", "0.00053"), (39.972, "5.31398", "0.00051"))
  lines = lines_of([
    (1, 0, 0, 20.860),
    (1, 1, 0, 36.543),
    (2, 0, 0, 42.452),
    (2, 1, 0, 57.238),
    (3, 0, 0, 65.785),
    (1, 0, 2, two_theta),
  ])

  refined = refine(:hexagonal, quartz_cell, wavelength, lines)
  expect reads(refined.cell.c, c) and reads(refined.errors?.c, error)
  expect reads(refined.residuals[5], "0.00000") and reads(refined.misfit * 1e5, "3.3239")
  expect refined.outliers.is_empty()
}

test "a line that the slopes clear is rejected if its real t is over twice its limit" {
  start = Cell { ..textured_cell, a: 5.80067 }
  var lines = textured(32.727) + lines_of([(1, 0, 1, 20.36)])  // Here t is 1.6 times its limit.
  kept = refine(:monoclinic, start, wavelength, lines, held: [:a, :c])
  expect kept.outliers.is_empty()
  expect reads(kept.cell.beta, "93.196") and reads(kept.misfit, "0.016145")

  lines[10].two_theta = 20.56  // Here it's 2.6 times its limit.
  rejected = refine(:monoclinic, start, wavelength, lines, held: [:a, :c])
  expect rejected.outliers == [10] and reads(rejected.misfit, "0.0017142")
}

test "if the others fit best at 90°, a line is rejected once its real t passes its limit" {
  // Here t is 0.77 of its limit.
  kept = refine(:monoclinic, textured_cell, wavelength, textured(32.797), held: [:a, :c])
  expect kept.outliers.is_empty()
  expect reads(kept.cell.beta, "91.333") and reads(kept.misfit, "0.0062012")

  // Here it's 1.41 of its limit, and without the line the others don't fix β.
  lines = textured(32.857)
  expect refine(:monoclinic, textured_cell, wavelength, lines, held: [:a, :c]) fails :undetermined
}
