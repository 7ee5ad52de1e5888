// Quartz, which is hexagonal.

import ../../unitcell { Alignment, Cell, Line, Refinement, refine }
import ./cases { measured, reads, wavelength }

const quartz_cell = Cell { a: 4.9, b: 4.9, c: 5.4, alpha: 90.0, beta: 90.0, gamma: 120.0 }

const quartz: List<Line> = measured([
  (1, 0, 0, 20.955),
  (1, 0, 1, 26.731),
  (1, 1, 0, 36.639),
  (1, 0, 2, 39.556),
  (2, 0, 0, 42.544),
  (1, 1, 2, 50.223),
  (2, 1, 1, 60.044),
  (2, 0, 3, 68.222),
  (3, 1, 0, 81.560),
])

fn refine_quartz(alignment: Alignment) -> Refinement {
  refine(:hexagonal, quartz_cell, wavelength, quartz, alignment: alignment)
}

test "quartz with the height refined" {
  refined = refine_quartz(Alignment(height: :refined(0.0), radius: 240.0))
  expect reads(refined.cell.a, "4.913618") and reads(refined.errors?.a, "0.000138")
  expect reads(refined.cell.c, "5.405726") and reads(refined.errors?.c, "0.000269")
  expect reads(refined.corrections.height, "0.20428")
    and reads(refined.correction_errors?.height, "0.00361")
  expect reads(refined.volume(), "113.0283") and reads(refined.volume_error, "0.0097")
  expect refined.steps.all(step => step.cell.b == step.cell.a and step.cell.gamma == 120.0)
  expect refined.outliers.is_empty()
}

test "quartz with the height refined and the offset held" {
  refined = refine_quartz(Alignment(offset: :held(0.02), height: :refined(0.0), radius: 240.0))
  expect reads(refined.cell.a, "4.913895") and refined.outliers.is_empty()
  expect reads(refined.corrections.height, "0.16466")
    and reads(refined.correction_errors?.height, "0.00366")
  expect refined.corrections.offset == 0.02 and refined.correction_errors?.offset == 0.0
}

test "quartz with both refined" {
  refined = refine_quartz(Alignment(offset: :refined(0.0), height: :refined(0.0), radius: 240.0))
  expect reads(refined.cell.a, "4.91283") and reads(refined.errors?.a, "0.00195")
  expect reads(refined.cell.c, "5.40490") and reads(refined.errors?.c, "0.00206")
  expect reads(refined.corrections.offset, "-0.0567")
    and reads(refined.correction_errors?.offset, "0.1401")
  expect reads(refined.corrections.height, "0.3165")
    and reads(refined.correction_errors?.height, "0.2776")
  expect reads(refined.volume(), "112.975") and reads(refined.volume_error, "0.132")
  expect refined.outliers.is_empty()
}

test "quartz with c held and the height refined" {
  start = Cell { ..quartz_cell, c: 5.405 }
  alignment = Alignment(height: :refined(0.0), radius: 240.0)
  refined = refine(:hexagonal, start, wavelength, quartz, alignment: alignment, held: [:c])
  expect reads(refined.cell.a, "4.913505") and reads(refined.errors?.a, "0.000182")
  expect refined.cell.c == 5.405 and refined.errors?.c == 0.0
  expect reads(refined.corrections.height, "0.19842")
    and reads(refined.correction_errors?.height, "0.00398")
  expect reads(refined.volume(), "113.0080") and reads(refined.volume_error, "0.0084")
  expect refined.outliers.is_empty()
}

test "quartz's h k 0 lines can be refined once c is held" {
  start = Cell { ..quartz_cell, c: 5.405 }
  lines = quartz.filter(line => line.l == 0)
  alignment = Alignment(height: :held(0.2), radius: 240.0)
  expect refine(:hexagonal, start, wavelength, lines, alignment: alignment) fails :undetermined

  refined = refine(:hexagonal, start, wavelength, lines, alignment: alignment, held: [:c])
  expect reads(refined.cell.a, "4.913496") and reads(refined.errors?.a, "0.000119")
  expect reads(refined.volume(), "113.0076") and reads(refined.volume_error, "0.0055")
  expect refined.outliers.is_empty()
}

test "a misread quartz line that alone fixes c is kept, and gives a wrong c with a small error" {
  (two_theta, c, error) = each((39.472, "5.40439", "0.00053"), (39.972, "5.31398", "0.00051"))
  lines = measured([
    (1, 0, 0, 20.860),
    (1, 1, 0, 36.543),
    (2, 0, 0, 42.452),
    (2, 1, 0, 57.238),
    (3, 0, 0, 65.785),
    (1, 0, 2, two_theta),
  ])

  refined = refine(:hexagonal, quartz_cell, wavelength, lines)
  expect reads(refined.cell.c, c) and reads(refined.errors?.c, error)
  expect reads(refined.residuals[5], "0.00000") and reads(refined.misfit * 1e5, "3.3239")
  expect refined.outliers.is_empty()
}
