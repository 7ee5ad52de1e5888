import ./cell { System }
import ./samples { cell_of, copper, exact_lines, model_angle }

const uncorrected = Corrections {}

const silicon = Cell {
  a: 5.4311946,
  b: 5.4311946,
  c: 5.4311946,
  alpha: 90.0,
  beta: 90.0,
  gamma: 90.0,
}

test "silicon's lines are at sin θ = λ √(h² + k² + l²) / 2a" {
  lines: List<Line> = [
    Line { h: 1, k: 1, l: 1, two_theta: 28.44093 },
    Line { h: 2, k: 2, l: 0, two_theta: 47.30026 },
    Line { h: 4, k: 2, l: 2, two_theta: 88.02469 },
    Line { h: 5, k: 3, l: 3, two_theta: 136.87885 },
  ]

  residuals = Pattern { wavelength: copper, lines }.residuals(silicon, uncorrected)
  expect residuals.all(residual => residual is some(degrees) and degrees.abs() < 0.000005)
}

test "angles agree with the model's in every system" {
  cell = cell_of(each(System.all))
  residuals = Pattern { wavelength: copper, lines: exact_lines(cell) }.residuals(cell, uncorrected)
  expect residuals.all(residual => residual is some(degrees) and degrees.abs() < 1e-12)
}

test "the misfit is the weighted sum of the squared residuals" {
  angle = model_angle(silicon, 1, 1, 1)
  high = Line { h: 1, k: 1, l: 1, two_theta: angle + 0.5, weight: 4.0 }
  low = Line { ..high, two_theta: angle - 2.0, weight: 3.0 }
  pattern = Pattern { wavelength: copper, lines: [high, low] }
  expect pattern.misfit(silicon, uncorrected) is some(misfit) and misfit.is_near(13.0, 1e-12)
  expect pattern.residuals(silicon, uncorrected)[0] is some(residual)
    and residual.is_near(0.5, 1e-12)
}

test "a line that can't diffract has no residual, and spoils the misfit only if it's fitted" {
  line = Line { h: each(8, Int.max_value(), Int.min_value()), k: 0, l: 0, two_theta: 170.0 }
  pattern = Pattern { wavelength: copper, lines: [line] }
  expect pattern.residuals(silicon, uncorrected)[0] is none
    and pattern.misfit(silicon, uncorrected) is none
  expect Pattern { ..pattern, lines: [Line { ..line, weight: 0.0 }] }.misfit(silicon, uncorrected)
    == 0.0
}
