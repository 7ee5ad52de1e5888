// Standard errors, from the scatter of the lines about a fit that has converged.

must only panic explicitly

import ./alignment { Corrections }
import ./cell { Cell, zero }
import ./convergence { EndedFit }
import ./least_squares { zeros }
import ./volume { relative_slopes, volume }

pub data Errors { cell: Cell, corrections: Corrections, volume: F64 }

// Returns none if there are only as many lines as free parameters.
pub fn standard_errors(ended: EndedFit) -> Errors? {
  (fit, problem) = (ended.fit, ended.linearized.problem)
  spare_lines = fit.spare_lines()
  if spare_lines <= 0 { return none }

  var relative = zeros
  for i in 0..fit.unknowns() {
    var parameter = zeros
    parameter[i] = 1.0
    relative[i] = (problem.variance(parameter) * fit.misfit / F64(spare_lines)).sqrt()
  }

  // A volume can be infinite, and its error is still 0 if the whole cell is held.
  volume_error = if fit.constraints.directions().is_empty() {
    0.0
  } else {
    variance = problem.variance(relative_slopes(fit.cell, fit.constraints))
    volume(fit.cell) * (variance * fit.misfit / F64(spare_lines)).sqrt()
  }

  (fractions, corrections) = fit.spread(relative)
  Errors {
    cell: fit.constraints.hold(fit.cell * fractions, zero),
    corrections,
    volume: volume_error,
  }
}
