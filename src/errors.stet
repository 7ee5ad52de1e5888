// Standard errors, from the scatter of the lines about a fit that has converged.

must only panic explicitly

import ./alignment { Corrections }
import ./cell { Cell, zero }
import ./convergence { EndedFit }
import ./least_squares { Row, zeros }
import ./volume { relative_slopes, volume }

pub data Errors { cell: Cell, corrections: Corrections, volume: F64 }

// Returns none if there are only as many lines as free parameters.
pub fn standard_errors(ended: EndedFit) -> Errors? {
  fit = ended.fit
  if fit.spare_lines() <= 0 { return none }

  var relative = zeros
  for i in 0..fit.unknowns() {
    var parameter = zeros
    parameter[i] = 1.0
    relative[i] = standard_error(parameter, ended)
  }

  // A volume can be infinite, and its error is still 0 if the whole cell is held.
  volume_error = if fit.constraints.directions().is_empty() {
    0.0
  } else {
    volume(fit.cell) * standard_error(relative_slopes(fit.cell, fit.columns()), ended)
  }

  (fractions, corrections) = fit.spread(relative)
  Errors {
    cell: fit.constraints.hold(fit.cell * fractions, zero),
    corrections,
    volume: volume_error,
  }
}

// The error of a quantity that has this slope for each unknown.
fn standard_error(slopes: Row, ended: EndedFit) -> F64 {
  ended.fit.scaled_by_scatter(ended.linearized.problem.variance(slopes)).sqrt()
}
