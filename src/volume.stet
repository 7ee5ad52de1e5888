// A cell's volume, and how it changes with the free parameters.

must only panic explicitly

import extra/dual { Elementary }
import ./cell { Cell }
import ./columns { Columns }
import ./geometry { half_angle_sines, parameters_of, sloped_parameters_of }
import ./least_squares { Row }

// In the cube of the unit of length.
pub fn volume(cell: Cell) -> F64 { volume_of(parameters_of(cell)) }

// The volume's relative change, for a relative change in each free parameter.
pub fn relative_slopes(cell: Cell, columns: Columns) -> Row {
  // The lengths' own sizes would cancel, so they're left out, and can't overflow.
  shape = Cell { ..cell, a: 1.0, b: 1.0, c: 1.0 }
  size = volume_of(sloped_parameters_of(shape))
  columns.cell_slopes(size / size.v)
}

fn volume_of<T: Elementary>(parameters: [T; 6]) -> T {
  [a, b, c, alpha, beta, gamma] = parameters
  2.0 * half_angle_sines(alpha, beta, gamma).product().sqrt() * a * b * c
}
