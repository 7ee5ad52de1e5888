// Finds where a fit meets a fold: an angle at which the lines turn back, and so don't fix it.
//
// With a held, h k 0 lines measure a sin β, which is greatest at β = 90°. Lines that would need
// more than that fit best right there, where β has no slope and so no error could be given.

must only panic explicitly

import ./alignment { Corrections }
import ./cell { Cell, zero }
import ./constraints { Constraints }
import ./curvature
import ./determinacy { can_determine }
import ./equations { Equation, equations_of }
import ./fit { Fit }
import ./least_squares { Problem, dot, scaled }

// A relative change in the angles. It's uneven, since a symmetric one could run along a fold.
const tilt = Cell { ..zero, alpha: 1.0, beta: 0.7, gamma: 0.4 }

// A fit that's within this tilt of a fold is on it, as far as the misfit's rounding can tell.
const fine_tilt = 1e-5

// Within this one, the slopes can be too faint for Marquardt's steps to settle.
const coarse_tilt = 1e-2

// A fold is usually a few steps away, but hundreds if the lines barely fix an angle anywhere.
const most_steps = 500

// Whether the next step sets off toward a fold, since the lines fix the cell less firmly that way.
// `problem` is the fit's, linearized.
pub fn is_approached(fit: Fit, problem: Problem) -> Bool {
  if not may_fold(fit) { return false }

  step = problem.solve(fit.damping)
  (change, _) = fit.spread(scaled(step, 0.1 * fine_tilt / dot(step, step).sqrt()))
  firmness(fit, change) is some(there) and there < problem.log_determinant()
}

// Returns the place on a fold where the true curvature leads a fit, if that's where it leads. It
// sends a copy ahead, so that a fit that ends anywhere else takes its own steps to get there.
pub fn ahead_of(fit: Fit) -> (Cell, Corrections)? {
  if not may_fold(fit) { return none }

  var scout = fit.undamped_copy()
  for _ in 0..most_steps {
    step = curvature.way_along(scout) else {
      return if is_within(fine_tilt, scout) { (scout.cell, scout.corrections) } else { none }
    }

    scout = scout.begin_step(step).finish()
  }

  none
}

pub fn is_on(fit: Fit) -> Bool { may_fold(fit) and is_within(fine_tilt, fit) }

pub fn is_near(fit: Fit) -> Bool { may_fold(fit) and is_within(coarse_tilt, fit) }

// Returns the equations just off the fold that a fit is on, where the slopes aren't mere rounding.
pub fn equations_beside(fit: Fit) -> List<Equation> {
  claim every equation in result { fit.pattern.has_fitted_line(equation.line) }

  equations_after(fit, tilt * fine_tilt)
    else equations_after(fit, tilt * coarse_tilt)
    else panic("a fold is found by a tilt")
}

// Lines that fix the cell with nothing held fix it at every angle.
fn may_fold(fit: Fit) -> Bool {
  fit.constraints.is_curved()
    and not can_determine(fit.pattern, Constraints { system: fit.constraints.system }, fit.start)
}

// Whether a tilt either way would make the lines fix the cell over twice as firmly. Lines that fix
// it weakly at every angle don't pass for a fold, as they would by a limit on the slopes.
fn is_within(amount: F64, fit: Fit) -> Bool {
  here = firmness(fit, zero) else panic("a fit's own cell has a misfit")
  [amount, -amount].all(
    side => firmness(fit, tilt * side) is some(there) and there > here + F64(2).ln()
  )
}

fn firmness(fit: Fit, change: Cell) -> F64? {
  var problem = Problem.new(fit.unknowns())
  for equation in try equations_after(fit, change) { problem.add(equation.slopes, 0.0) }
  problem.log_determinant()
}

// Returns the equations after a relative change in what's free, or none if that leaves no misfit.
fn equations_after(fit: Fit, change: Cell) -> List<Equation>? {
  claim if result is some(equations) {
    every equation in equations { fit.pattern.has_fitted_line(equation.line) }
  }

  constraints = fit.constraints
  cell = constraints.system.tie(constraints.hold(fit.cell + fit.cell * change, fit.start))
  if not cell.is_possible() or fit.pattern.misfit(cell, fit.corrections) is none { return none }
  equations_of(fit.pattern, cell, fit.corrections, constraints)
}
