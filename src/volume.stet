// A cell's volume, and how it changes with the free parameters.

must only panic explicitly

import extra/dual { Dual, Elementary }
import ./cell { Cell }
import ./constraints { Constraints }
import ./least_squares { Row }
import ./pattern { parameters_of, sine_of, slopes_along }

// In the cube of the unit of length.
pub fn volume(cell: Cell) -> F64 { volume_of(parameters_of(cell)) }

// The volume's relative change, for a relative change in each free parameter.
pub fn relative_slopes(cell: Cell, constraints: Constraints) -> Row {
  // The lengths' own sizes would cancel, so they're left out, and can't overflow.
  shape = Cell { ..cell, a: 1.0, b: 1.0, c: 1.0 }
  var parameters = Dual.variables([1.0; 6])
  for i, parameter in parameters_of(shape) { parameters[i] *= parameter }
  size = volume_of(parameters)
  slopes_along(constraints.directions(), size / size.v)
}

// This is the half-angle form, which keeps its digits in a sharp or a flat cell.
fn volume_of<T: Elementary>(parameters: [T; 6]) -> T {
  [a, b, c, alpha, beta, gamma] = parameters
  half = (alpha + beta + gamma) * 0.5
  sines = sine_of(half - alpha) * sine_of(half - beta) * sine_of(half - gamma) * sine_of(half)
  2.0 * sines.sqrt() * a * b * c
}
