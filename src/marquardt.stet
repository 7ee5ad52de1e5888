// Marquardt's method: damped steps, until no step could lower the misfit.

must only panic explicitly

import ./alignment { Corrections }
import ./cell { Cell }
import ./curvature
import ./fit { Fit }
import ./fold
import ./least_squares { Problem, Row, Unknowns }
import ./pattern { Equation }
import ./reciprocal

// Rounding moves a calculated angle by less than this relative change in each parameter would.
const relative_rounding = 1e-14

// A step with more damping than this is too small to change the cell.
const most_damping = 1e30

// A fit that hasn't converged in this many steps is crawling along a curved valley, and may need
// thousands more.
const steps_before_leap = 50

// A fit that's still going after this many may be crawling toward a fold.
const steps_before_scout = 400

// Takes trial steps until the fit has converged, can go no further, or has taken `max_steps`.
//
// With several angles free, a fold can lie on the way to a better fit. So then a fit only goes
// straight to one if it `is_hurried`, as the many that look for outliers are.
pub fn descend(take unrefined: Fit, max_steps: Size, is_hurried: Bool = false) -> Fit {
  claim terminates
  claim identical(result.constraints, old unrefined.constraints)
    and identical(result.start, old unrefined.start)
  claim identical(result.pattern, old unrefined.pattern)
  claim result.steps.size <= old unrefined.steps.size + max_steps
  claim if old unrefined.unknowns() == 0 { result.steps.size == old unrefined.steps.size }

  if unrefined.unknowns() == 0 { return unrefined }

  var may_scout_early = is_hurried or unrefined.constraints.free_angles() == 1
  var fit = take unrefined, has_leapt = false
  for taken in 0..max_steps {
    // The prover can find these itself, but only by a long search.
    invariant identical(fit.constraints, old unrefined.constraints)
      and identical(fit.start, old unrefined.start)
    invariant identical(fit.pattern, old unrefined.pattern)
    invariant fit.steps.size == old unrefined.steps.size + taken

    linearized = linearize(fit)
    problem = linearized.problem
    is_determined = problem.is_determined()
    is_settled = is_determined and linearized.is_settled()

    // With parameters held, a fit may be settled or crawling, and still have a way down.
    var way_down: Row? = none
    if (is_settled or taken > steps_before_leap) and fit.constraints.is_curved() {
      way_down = curvature.way_down(fit, linearized.misfit_rounding())
    }

    if is_settled and way_down is none { break }

    // The steps can follow a length off to infinity, or be lost in rounding, though there's a best
    // cell. So before it gives up, a fit tries one leap straight to that cell.
    is_stuck = not is_determined or fit.damping > most_damping
    var target: (Cell, Corrections)? = none
    if not has_leapt and (is_stuck or taken >= steps_before_leap) {
      has_leapt = true
      match reciprocal.best_cell(fit.pattern, fit.constraints, fit.start) {
        :found(cell, corrections) => target = (cell, corrections)
        :no_such_cell => break
        :unknown => {}
      }
    }

    // Steps overshoot a fold, and then take a hundred more to close on it, or stick short of its
    // best point. So a fit looks ahead when it first overshoots toward one, and as a last resort.
    should_scout = is_stuck
      or taken == steps_before_scout
      or may_scout_early and has_just_overshot(fit) and fold.is_approached(fit, problem)
    if should_scout and target is none {
      may_scout_early = false
      if fold.ahead_of(fit) is some((cell, corrections)) {
        return fit.begin_leap(cell, corrections).finish()
      }
    }

    trial = if target is some((cell, corrections)) {
      fit.begin_leap(cell, corrections)
    } else {
      if is_stuck { break }
      (change, adjustment) = fit.spread(way_down else problem.solve(fit.damping))
      fit.begin_trial(change, adjustment)
    }

    fit = trial.finish()
  }

  fit
}

// Whether the last step was reverted, and the one before it wasn't.
fn has_just_overshot(fit: Fit) -> Bool {
  fit.steps.last()?.outcome == :reverted and fit.steps.get(fit.steps.size - 2)?.outcome != :reverted
}

// No small change improves a fit that ends at a `:minimum` or a `:fold`, but at a fold the lines
// don't fix its cell.
pub type Ending = minimum | fold | unfinished

// How the fit that this stands for has ended.
pub fn Linearized.ending(self, fit: Fit) -> Ending {
  if @problem.unknowns == 0 { return :minimum }

  is_settled = @problem.is_determined() and @is_settled()
  is_folded = fold.is_on(fit) or not is_settled and fold.is_near(fit)
  if not (is_settled or is_folded) { return :unfinished }

  if fit.constraints.is_curved() {
    margin = @misfit_rounding()
    if curvature.way_down(fit, margin) is not none or curvature.is_running_off(fit, margin) {
      return :unfinished
    }
  }

  if is_folded { :fold } else { :minimum }
}

// The linear problem that stands for a fit near its present cell.
pub data Linearized { equations: List<Equation>, problem: Problem }

pub fn Linearized.of(take equations: List<Equation>, fit: Fit) -> Linearized {
  problem = problem_of(equations, fit.unknowns())
  Linearized { equations, problem }
}

pub fn linearize(fit: Fit) -> Linearized {
  Linearized.of(fit.pattern.equations(fit.cell, fit.corrections, fit.constraints), fit)
}

pub fn problem_of(equations: [Equation], unknowns: Unknowns) -> Problem {
  var problem = Problem.new(unknowns)
  for equation in equations { problem.add(equation.slopes, equation.residual) }
  problem
}

// Whether all that an undamped step could gain is lost in the misfit's own rounding. A small step
// wouldn't show that the fit is done, since heavy damping makes any step small.
fn Linearized.is_settled(self) -> Bool {
  // A line that's corrected to just 0° draws the cell off to infinity, until its misfit vanishes.
  rounding = @misfit_rounding()
  rounding > 0.0 and @problem.gain() <= rounding
}

fn Linearized.misfit_rounding(self) -> F64 {
  @equations.sum(equation => {
    rounding = relative_rounding * (equation.sensitivity() + equation.residual.abs())
    rounding * (2.0 * equation.residual.abs() + rounding)
  })
}
