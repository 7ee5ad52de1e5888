// What a fit tries when Marquardt's damped steps would crawl, stick or stop short. In order, the
// rescues are a leap to the best cell, a leap to a fold, and a step by the misfit's curvature.

must only panic explicitly

import ./alignment { Corrections }
import ./cell { Cell }
import ./constraints { Constraints }
import ./convergence { Standing }
import ./fit { Fit }
import ./fold
import ./least_squares { Row }
import ./reciprocal

// A fit that hasn't converged in this many steps is crawling along a curved valley, and may need
// thousands more.
const steps_before_leap = 50

// A fit that's still going after this many may be crawling toward a fold.
const steps_before_scout = 400

// What a fit does next. A step has an amount for each unknown, and a leap goes to a cell that was
// found some other way. The fit ends after a `:last_leap`, even if that's reverted.
pub type Move = step(Row) | leap(Cell, Corrections) | last_leap(Cell, Corrections) | stop

// What a fit may still try. It leaps to the best cell only once, and scouts early only once.
pub type Rescues { may_leap: Bool = true, may_scout_early: Bool }

// It takes several free angles for a fold to lie on the way to a better fit.
pub fn Rescues.new(constraints: Constraints, may_end_at_first_fold: Bool) -> Rescues {
  Rescues { may_scout_early: may_end_at_first_fold or constraints.free_angles() == 1 }
}

// Returns the first rescue that applies after `taken` steps, or none if the fit is left to
// Marquardt's method.
pub fn Rescues.offer(edit self, standing: Standing, taken: Size) -> Move? {
  // With parameters held, a fit may be settled on a ridge, or crawl on after its leap, and still
  // have a way down by the misfit's curvature.
  way_down = if standing.is_settled or taken > steps_before_leap {
    standing.way_down()
  } else {
    none
  }

  if standing.is_settled and way_down is none { return none }

  @leap_to_best_cell(standing, taken)
    else @leap_to_fold(standing, taken)
    else step_by_curvature(standing, way_down)
}

// The steps can follow a length off to infinity, or be lost in rounding, though there's a best
// cell. So before it gives up, a fit tries one leap straight to that cell.
fn Rescues.leap_to_best_cell(edit self, standing: Standing, taken: Size) -> Move? {
  is_due = @may_leap and (standing.is_stuck or taken >= steps_before_leap)
  if not is_due { return none }

  @may_leap = false
  fit = standing.fit
  match reciprocal.best_cell(fit.pattern, fit.constraints, fit.start) {
    :found(cell, corrections) => :leap(cell, corrections)
    :no_such_cell => :stop
    :unknown => none
  }
}

// Steps overshoot a fold, and then take a hundred more to close on it, or stick short of its best
// point. So a fit scouts ahead when it first overshoots toward one, and as a last resort.
fn Rescues.leap_to_fold(edit self, standing: Standing, taken: Size) -> Move? {
  is_last_resort = standing.is_stuck or taken == steps_before_scout
  is_due = is_last_resort or @may_scout_early and has_overshot_toward_fold(standing)
  if not is_due { return none }

  @may_scout_early = false
  (cell, corrections) = try fold.ahead_of(standing.fit)
  :last_leap(cell, corrections)
}

fn has_overshot_toward_fold(standing: Standing) -> Bool {
  has_just_overshot(standing.fit) and fold.is_approached(standing.fit, standing.linearized.problem)
}

// Whether the last step was reverted, and the one before it wasn't.
fn has_just_overshot(fit: Fit) -> Bool {
  fit.steps.last()?.outcome == :reverted and fit.steps.get(fit.steps.size - 2)?.outcome != :reverted
}

// A fit that's stuck can be rescued only by a leap.
fn step_by_curvature(standing: Standing, way_down: Row?) -> Move? {
  if standing.is_stuck { none } else { :step(try way_down) }
}
