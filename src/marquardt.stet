// Marquardt's method: damped steps, until no step could lower the misfit.

must only panic explicitly

import ./convergence { EndedFit, Standing }
import ./fit { Fit }
import ./rescue { Move, Rescues }

// Takes trial steps until the fit has converged, can go no further, or has taken `max_steps`.
//
// With several angles free, a fold can lie on the way to a better fit. If it
// `may_end_at_first_fold`, the fit goes straight to one all the same, which saves many steps.
pub fn descend(
  take unrefined: Fit,
  max_steps: Size,
  may_end_at_first_fold: Bool = false,
) -> EndedFit {
  claim terminates
  claim identical(result.fit.constraints, old unrefined.constraints)
    and identical(result.fit.start, old unrefined.start)
  claim identical(result.fit.pattern, old unrefined.pattern)
  claim result.fit.steps.size <= old unrefined.steps.size + max_steps
  claim if old unrefined.unknowns() == 0 { result.fit.steps.size == old unrefined.steps.size }

  if unrefined.unknowns() == 0 { return EndedFit.of(unrefined) }

  var rescues = Rescues(unrefined.constraints, may_end_at_first_fold)
  var fit = take unrefined
  for taken in 0..max_steps {
    // The prover can find these itself, but only by a long search.
    invariant identical(fit.constraints, old unrefined.constraints)
      and identical(fit.start, old unrefined.start)
    invariant identical(fit.pattern, old unrefined.pattern)
    invariant fit.steps.size == old unrefined.steps.size + taken

    standing = Standing.of(fit)
    move = rescues.offer(standing, taken) else damped_step(standing)
    match move {
      :step(amounts) => fit = fit.begin_step(amounts).finish()
      :leap(cell, corrections) => fit = fit.begin_leap(cell, corrections).finish()
      :last_leap(cell, corrections) =>
        return EndedFit.of(fit.begin_leap(cell, corrections).finish())
      :stop => break
    }
  }

  EndedFit.of(fit)
}

// Marquardt's own move. The damping falls if its trial is accepted, and rises if it's reverted.
fn damped_step(standing: Standing) -> Move {
  if standing.is_settled or standing.is_stuck { return :stop }
  :step(standing.linearized.problem.solve(standing.fit.damping))
}
