// The fits that the search for outliers makes, each without some of the lines.

must only panic explicitly

import ./convergence { EndedFit }
import ./fit { Fit }
import ./marquardt { descend }
import ./pattern { Pattern }

// A bad line can keep a fit crawling for thousands of steps, so after this many the search takes it
// for one with no best cell. If this were the caller's limit, that would change the outliers.
const search_steps = 500

// Refines afresh from the starting cell, as if the lines at these positions had no weight.
pub fn refit(fit: Fit, left_out: [Size]) -> EndedFit {
  claim fits_only_others(result.fit.pattern, fit.pattern, left_out)

  descend(fit.restarted_without(left_out), search_steps, may_end_at_first_fold: true)
}

// Whether each line that's fitted in `part` is fitted in `whole` too, and isn't one that's left
// out.
pub spec fn fits_only_others(part: Pattern, whole: Pattern, left_out: [Size]) -> Bool {
  every position: Size {
    if part.has_fitted_line(position) {
      whole.has_fitted_line(position) and not left_out.has(position)
    }
  }
}
