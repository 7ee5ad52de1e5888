// Marquardt's method: damped steps, until no step could lower the misfit.

must only panic explicitly

import ./alignment { Corrections }
import ./cell { Cell }
import ./convergence { EndedFit, Standing }
import ./fit { Fit }
import ./fold
import ./reciprocal

// A fit that hasn't converged in this many steps is crawling along a curved valley, and may need
// thousands more.
const steps_before_leap = 50

// A fit that's still going after this many may be crawling toward a fold.
const steps_before_scout = 400

// Takes trial steps until the fit has converged, can go no further, or has taken `max_steps`.
//
// With several angles free, a fold can lie on the way to a better fit. So then a fit only goes
// straight to one if it `is_hurried`, as the many that look for outliers are.
pub fn descend(take unrefined: Fit, max_steps: Size, is_hurried: Bool = false) -> EndedFit {
  claim terminates
  claim identical(result.fit.constraints, old unrefined.constraints)
    and identical(result.fit.start, old unrefined.start)
  claim identical(result.fit.pattern, old unrefined.pattern)
  claim result.fit.steps.size <= old unrefined.steps.size + max_steps
  claim if old unrefined.unknowns() == 0 { result.fit.steps.size == old unrefined.steps.size }

  if unrefined.unknowns() == 0 { return EndedFit.of(unrefined) }

  var may_scout_early = is_hurried or unrefined.constraints.free_angles() == 1
  var fit = take unrefined, has_leapt = false
  for taken in 0..max_steps {
    // The prover can find these itself, but only by a long search.
    invariant identical(fit.constraints, old unrefined.constraints)
      and identical(fit.start, old unrefined.start)
    invariant identical(fit.pattern, old unrefined.pattern)
    invariant fit.steps.size == old unrefined.steps.size + taken

    standing = Standing.of(fit)
    (problem, is_settled, is_stuck) =
      (standing.linearized.problem, standing.is_settled, standing.is_stuck)

    // With parameters held, a fit may be settled or crawling, and still have a way down.
    way_down = if is_settled or taken > steps_before_leap { standing.way_down() } else { none }
    if is_settled and way_down is none { break }

    // The steps can follow a length off to infinity, or be lost in rounding, though there's a best
    // cell. So before it gives up, a fit tries one leap straight to that cell.
    var target: (Cell, Corrections)? = none
    if not has_leapt and (is_stuck or taken >= steps_before_leap) {
      has_leapt = true
      match reciprocal.best_cell(fit.pattern, fit.constraints, fit.start) {
        :found(cell, corrections) => target = (cell, corrections)
        :no_such_cell => break
        :unknown => {}
      }
    }

    // Steps overshoot a fold, and then take a hundred more to close on it, or stick short of its
    // best point. So a fit looks ahead when it first overshoots toward one, and as a last resort.
    should_scout = is_stuck
      or taken == steps_before_scout
      or may_scout_early and has_just_overshot(fit) and fold.is_approached(fit, problem)
    if should_scout and target is none {
      may_scout_early = false
      if fold.ahead_of(fit) is some((cell, corrections)) {
        return EndedFit.of(fit.begin_leap(cell, corrections).finish())
      }
    }

    trial = if target is some((cell, corrections)) {
      fit.begin_leap(cell, corrections)
    } else {
      if is_stuck { break }
      (change, adjustment) = fit.spread(way_down else problem.solve(fit.damping))
      fit.begin_trial(change, adjustment)
    }

    fit = trial.finish()
  }

  EndedFit.of(fit)
}

// Whether the last step was reverted, and the one before it wasn't.
fn has_just_overshot(fit: Fit) -> Bool {
  fit.steps.last()?.outcome == :reverted and fit.steps.get(fit.steps.size - 2)?.outcome != :reverted
}
