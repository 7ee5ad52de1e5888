// Corrections that are held at a given value.

import ../src/samples {
  cell_of, copper, exact_lines, is_near, misaligned, model_angle, model_corrected_misfit,
  model_shift, noisy_lines, radius,
}
import ../unitcell { Alignment, Corrections, Line, System, refine }
import ./helpers { keep_all, valley_cell, valley_lines, valley_start }

fn holding(corrections: Corrections) -> Alignment {
  Alignment(offset: :held(corrections.offset), height: :held(corrections.height), radius: radius)
}

fn each_large_correction() -> Corrections {
  each(
    Corrections { offset: -5.0 },
    Corrections { height: 24.0 },
    Corrections { offset: 10.0, height: -24.0 },
  )
}

test "the cell is the best one for the corrected angles, by the model's reckoning" {
  (system, held) = (each(System.all), each_large_correction())
  truth = cell_of(system)
  start = system.tie(truth * 1.02)
  lines = misaligned(noisy_lines(truth, 3), truth, held)
  refined = refine(system, start, copper, lines, keep_all, holding(held))
  expect refined.corrections == held and refined.steps.all(step => step.corrections == held)
  expect refined.misfit.is_near(model_corrected_misfit(refined.cell, held, lines), 1e-12)
  expect refined.starting_misfit.is_near(model_corrected_misfit(start, held, lines), 1e-9)
  for position, line in lines {
    calculated =
      model_angle(refined.cell, line.h, line.k, line.l) + model_shift(refined.cell, held, line)
    expect refined.residuals[position] is some(residual)
      and residual.is_near(line.two_theta - calculated, 1e-12)
  }

  for direction in system.directions() {
    for nudge in [-1e-6, 1e-6] {
      expect model_corrected_misfit(refined.cell + direction * nudge, held, lines) > refined.misfit
    }
  }
}

test "a line is judged by its corrected angle" {
  (system, held) = (each(System.all), each_large_correction())
  truth = cell_of(system)
  (error, is_rejected) = each((0.9e-6, false), (1.1e-6, true), (1.0, true))
  var lines = misaligned(exact_lines(truth), truth, held)
  lines[7].two_theta += error
  outliers = refine(system, truth, copper, lines, alignment: holding(held)).outliers
  expect outliers == if is_rejected { [7] } else { [] }
}

test "the leap allows for the corrections" {
  held = each_large_correction()
  lines = misaligned(valley_lines(), valley_cell, held)
  refined = refine(:triclinic, valley_start, copper, lines, alignment: holding(held))
  expect is_near(refined.cell, valley_cell, 1e-8) and 50 < refined.steps.size <= 55
}

test "whether a line can diffract depends on the cell alone" {
  // At this wavelength 2 0 0 has a Bragg angle of 176°, which the offset takes past 180°.
  wavelength = 8.08 * F64(88).to_radians().sin()
  lines = [Line { h: 1, k: 0, l: 0, two_theta: 69.96 }, Line { h: 2, k: 0, l: 0, two_theta: 179.0 }]
  raised = Alignment(offset: :held(10.0))
  expect refine(:cubic, cell_of(:cubic), wavelength, lines, alignment: raised) succeeds

  lowered = Alignment(offset: :held(-10.0))
  expect refine(:cubic, cell_of(:cubic), 8.081, lines, alignment: lowered) fails :out_of_reach(1)
}

test "a line that the offset takes past 180° is rejected, though its sin²θ is the one predicted" {
  // The others put it at 179°, or just out of reach, and it's corrected to 181°.
  mean = each(59.9975, 60.001)
  lines = [-0.03, -0.01, 0.01, 0.03].map(error => Line {
    h: 1,
    k: 0,
    l: 0,
    two_theta: mean - 2.0 + error,
  }) + [Line { h: 2, k: 0, l: 0, two_theta: 179.0 }]

  lowered = Alignment(offset: :held(-2.0))
  expect refine(:cubic, cell_of(:cubic), 8.0, lines, alignment: lowered).outliers == [4]
}

test "a line that the offset takes below 0° is rejected, though its sin²θ is the one predicted" {
  truth = System.cubic.tie(cell_of(:cubic) * 3.0)
  held = Corrections { offset: 10.0 }
  var lines = misaligned(noisy_lines(truth, 3), truth, held)
  lines.push(Line { h: 1, k: 0, l: 0, two_theta: 10.0 - model_angle(truth, 1, 0, 0) })
  expect refine(:cubic, truth, copper, lines, alignment: holding(held)).outliers == [36]
}

test "a line that's corrected to below 0° doesn't spoil the leap" {
  held = Corrections { offset: 10.0 }
  faint = Line { h: 1, k: 0, l: 0, two_theta: 1.0, weight: 1e-12 }
  lines = misaligned(valley_lines(), valley_cell, held) + [faint]
  refined = refine(:triclinic, valley_start, copper, lines, keep_all, holding(held))
  expect is_near(refined.cell, valley_cell, 1e-6) and 50 < refined.steps.size <= 55
}

test "no cell fits a line that's corrected to 0° or less, even when its misfit vanishes" {
  line = Line { h: 1, k: 0, l: 0, two_theta: each(10.0, 9.0), weight: each(1.0, 1e-100) }
  start = System.cubic.tie(cell_of(:cubic) * each(1.0, 1e120))
  raised = Alignment(offset: :held(10.0))
  expect refine(:cubic, start, copper, [line, line], alignment: raised) fails :not_converged
}
