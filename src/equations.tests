import ./cell { System }
import ./line { Line }
import ./samples { cell_of, copper, exact_lines, model_angle }

test "slopes agree with the model's finite differences" {
  system = each(System.all)
  cell = cell_of(system)
  lines = exact_lines(cell).map(line => Line { ..line, weight: 4.0 })
  constraints = Constraints { system }
  equations = equations_of(Pattern { wavelength: copper, lines }, cell, Corrections {}, constraints)
  expect equations.size == lines.size
  for equation in equations {
    Line { h, k, l, .. } = lines[equation.line]
    for position, direction in system.directions() {
      nudge = cell * direction * 1e-6
      rise = model_angle(cell + nudge, h, k, l) - model_angle(cell - nudge, h, k, l)
      expect (equation.slopes[position] / 2.0).is_near(rise / 2e-6, 1e-6)
    }
  }
}

// If they didn't, a line at the edge of reach could have a misfit and no equation.
test "dual numbers give the same angles as floats, to the last bit" {
  system = each(System.all)
  pattern = Pattern { wavelength: copper, lines: exact_lines(cell_of(system)) }
  cell = cell_of(system) * each(0.99, 1.0, 1.013)
  equations = equations_of(pattern, cell, Corrections {}, Constraints { system })
  expect equations.map(equation => some(equation.residual))
    == pattern.residuals(cell, Corrections {})
}
