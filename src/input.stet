// Checks what a caller hands in, and says why a refinement can't be done.

must only panic explicitly

import ./alignment { Alignment }
import ./cell { Cell, is_length }
import ./constraints { Constraints }
import ./fit { Fit }
import ./line { Line }
import ./pattern { Pattern }

// Beyond these, a weighted square could overflow, or vanish and pass for a perfect fit.
const least_weight = 1e-100
const most_weight = 1e100
const least_angle = 1e-20

// A number here is a line's position in the caller's list, counting from 0.
pub type Failure =
  | zero_indices(Size)
  | bad_angle(Size)
  | bad_weight(Size)
  | bad_wavelength
  | impossible_cell
  | broken_ties
  | out_of_reach(Size)
  | undetermined
  | not_converged

Failure is Shown {
  fn text(self) -> Text {
    match self {
      :zero_indices(line) => "lines[{line}] has the indices 0 0 0"
      :bad_angle(line) => "lines[{line}] needs a two_theta between {least_angle} and 180 degrees"
      :bad_weight(line) =>
        "lines[{line}] needs a weight of 0, or from {least_weight} to {most_weight}"
      :bad_wavelength => "the wavelength has to be positive and finite"
      :impossible_cell => "the starting cell's lengths and angles don't enclose a volume"
      :broken_ties => "the starting cell doesn't have its crystal system's ties"
      :out_of_reach(line) => "lines[{line}] can't diffract at this wavelength in the starting cell"
      :undetermined => "the lines are too few or too alike to fix every free parameter"
      :not_converged =>
        "no best cell was found within max_steps: check the indices and the starting cell"
    }
  }
}

pub fn checked_fit(
  constraints: Constraints,
  start: Cell,
  wavelength: F64,
  lines: [Line],
  alignment: Alignment,
) -> Fit fails Failure {
  claim if lines.any(line => line.h == 0 and line.k == 0 and line.l == 0) { fails }
  claim if succeeds {
    identical(result.constraints, constraints) and identical(result.start, start)
  }

  claim if succeeds {
    identical(result.pattern, Pattern { wavelength, lines: copy lines, alignment })
  }

  for position, line in lines {
    if line.h == 0 and line.k == 0 and line.l == 0 { fail :zero_indices(position) }
    if not least_angle <= line.two_theta < 180.0 { fail :bad_angle(position) }
    if not (line.weight == 0.0 or least_weight <= line.weight <= most_weight) {
      fail :bad_weight(position)
    }
  }

  if not is_length(wavelength) { fail :bad_wavelength }
  if not start.is_possible() { fail :impossible_cell }

  // Tying it here would hide a wrong choice of system, or of a monoclinic cell's unique axis.
  if constraints.system.tie(start) != start { fail :broken_ties }

  pattern = Pattern { wavelength, lines: copy lines, alignment }
  for position, residual in pattern.residuals(start, alignment.given()) {
    if residual is none and lines[position].is_fitted() { fail :out_of_reach(position) }
  }

  Fit.new(constraints, start, pattern) else panic("every fitted line is within reach")
}
