// Marquardt's method: damped steps, until no step could lower the misfit.

must only panic explicitly

import ./cell { Cell, System }
import ./fit { Fit }
import ./least_squares { Problem }
import ./pattern { Equation }

// A generous estimate of the rounding error in a calculated angle, in degrees.
const angle_rounding = 1e-11

// A step with more damping than this is too small to change the cell.
const most_damping = 1e30

// Takes trial steps until the fit has converged, can go no further, or has taken `max_steps`.
pub fn descend(take unrefined: Fit, max_steps: Size) -> Fit {
  claim terminates
  claim result.system == old unrefined.system and identical(result.start, old unrefined.start)
  claim identical(result.pattern, old unrefined.pattern)

  var fit = take unrefined
  for _ in 0..max_steps {
    problem = linearize(fit).problem
    if not problem.is_determined() or is_settled(fit, problem) or fit.damping > most_damping {
      break
    }

    change = fit.system.spread(problem.solve(fit.damping))
    trial = fit.begin_trial(change)
    fit = if trial.is_better() { trial.accept() } else { trial.revert() }
  }

  fit
}

pub fn has_converged(fit: Fit) -> Bool {
  problem = linearize(fit).problem
  problem.is_determined() and is_settled(fit, problem)
}

// The linear problem that stands for a fit near its present cell.
pub data Linearized { equations: List<Equation>, problem: Problem }

pub fn linearize(fit: Fit) -> Linearized {
  equations = fit.pattern.equations(fit.cell, fit.system)
  var problem = Problem.new(fit.system.directions().size)
  for equation in equations { problem.add(equation.slopes, equation.residual) }
  Linearized { equations, problem }
}

// Whether all that an undamped step could gain is lost in the misfit's own rounding. A small step
// wouldn't show that the fit is done, since heavy damping makes any step small.
fn is_settled(fit: Fit, problem: Problem) -> Bool {
  total_weight = fit.pattern.lines.sum(line => line.weight)
  rounding = angle_rounding * total_weight.sqrt()
  problem.gain() <= rounding * (2.0 * fit.misfit.sqrt() + rounding)
}
