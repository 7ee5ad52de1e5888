// Judges whether a fit has settled or is stuck, and how it has ended.

must only panic explicitly

import ./curvature
import ./equations { Linearized }
import ./fit { Fit }
import ./fold
import ./least_squares { Row }

// Rounding moves a calculated angle by less than this relative change in each parameter would.
const relative_rounding = 1e-14

// A step with more damping than this is too small to change the cell.
const most_damping = 1e30

// How a fit stands between two steps.
pub type Standing {
  pub readonly fit: read Fit,
  pub readonly linearized: Linearized,
  // Whether the lines fix every unknown, and their slopes show no way to lower the misfit.
  pub readonly is_settled: Bool,
  // Whether a damped step would mean nothing, or be too small to change the cell.
  pub readonly is_stuck: Bool,
}

pub fn Standing.of(fit: Fit) -> Standing {
  linearized = fit.linearized()
  is_determined = linearized.problem.is_determined()
  is_settled = is_determined and has_nothing_to_gain(linearized)
  is_stuck = not is_determined or fit.damping > most_damping
  Standing { fit, linearized, is_settled, is_stuck }
}

// Returns a step that the misfit's true curvature shows, if held parameters keep the metric to a
// curved surface. It gains more than rounding, even if the fit is settled.
pub fn Standing.way_down(self) -> Row? {
  if not @fit.constraints.is_curved() { return none }
  curvature.way_down(@fit, misfit_rounding(@linearized))
}

fn Standing.is_running_off(self) -> Bool {
  @fit.constraints.is_curved() and curvature.is_running_off(@fit, misfit_rounding(@linearized))
}

// No small change improves a fit that ends at a `:minimum` or a `:fold`, but at a fold the lines
// don't fix its cell.
pub type Ending = minimum | fold | unfinished

fn Standing.ending(self) -> Ending {
  if @linearized.problem.unknowns == 0 { return :minimum }

  is_folded = fold.is_on(@fit) or not @is_settled and fold.is_near(@fit)
  if not (@is_settled or is_folded) { return :unfinished }
  if @way_down() is not none or @is_running_off() { return :unfinished }
  if is_folded { :fold } else { :minimum }
}

// A fit that takes no more steps, with its equations where it stopped, and how it ended.
pub unique type EndedFit {
  pub readonly fit: Fit,
  pub readonly linearized: Linearized,
  pub readonly ending: Ending,
}
  claim every equation in @linearized.equations { @fit.pattern.has_fitted_line(equation.line) }

pub fn EndedFit.of(take fit: Fit) -> EndedFit {
  standing = Standing.of(fit)
  ending = standing.ending()
  linearized = take standing.linearized
  EndedFit { fit, linearized, ending }
}

// Whether all that an undamped step could gain is lost in the misfit's own rounding. A small step
// wouldn't show that the fit is done, since heavy damping makes any step small.
fn has_nothing_to_gain(linearized: Linearized) -> Bool {
  // A line that's corrected to just 0° draws the cell off to infinity, until its misfit vanishes.
  rounding = misfit_rounding(linearized)
  rounding > 0.0 and linearized.problem.gain() <= rounding
}

fn misfit_rounding(linearized: Linearized) -> F64 {
  linearized.equations.sum(equation => {
    rounding = relative_rounding * (equation.sensitivity() + equation.residual.abs())
    rounding * (2.0 * equation.residual.abs() + rounding)
  })
}
