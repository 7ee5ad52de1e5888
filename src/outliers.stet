// Finds the lines that disagree with the rest by more than their scatter can explain.
//
// A bad line drags the cell toward itself and swells the scatter, so it's judged by a fit that
// leaves it out. Several bad lines can still hide one another. So, as in Rosner's test, the worst
// lines are set aside one by one, going on past those that look innocent.

must only panic explicitly

import ./fit { Fit }
import ./pattern { Pattern }
import ./refit { fits_only_others, refit }
import ./suspects { rivals_in, set_aside, survey_of }
import ./verdict { disagrees }

// Returns the outliers' positions, in order.
pub fn find(unrefined: Fit) -> List<Size> {
  claim are_fitted_once(result, unrefined.pattern)
  claim every i in 1..result.size { result[i - 1] < result[i] }
  claim 3 * result.size <= max(unrefined.spare_lines(), 0)

  var suspects = List<Size>(), undecided = List<Size>()
  var rest = refit(unrefined, [])
  var survey = survey_of(rest)

  // The suspects are accused up to the last one that disagreed when it was set aside.
  var accused_count: Size = 0

  // Setting aside more than this would leave only lines that happen to agree closely.
  for round in 0..unrefined.spare_lines() / 3 {
    invariant accused_count <= suspects.size == round

    // No line is set aside twice, so none can be listed twice.
    invariant are_fitted_once(suspects, unrefined.pattern)
    invariant if survey.worst is some(worst) { rest.fit.pattern.has_fitted_line(worst) }
    invariant fits_only_others(rest.fit.pattern, unrefined.pattern, suspects)

    worst = survey.worst else break

    // Rivals cost a fit each, so they're tried only until a suspect turns out to be innocent.
    rivals: List<Size> = if accused_count == round { rivals_in(rest.fit) } else { [] }
    (suspect, others) = set_aside(worst, rivals, rest.fit, unrefined.pattern)
    suspects.push(suspect)
    rest = others
    next = survey_of(rest)

    // If only two lines fix a parameter and they disagree, there's no telling which is wrong. Both
    // are kept in the end, but one stays aside till then, or they'd swell the scatter of the rest.
    if next.unchecked > survey.unchecked { undecided.push(suspect) }
    if disagrees(suspect, suspects, unrefined, rest) { accused_count = suspects.size }
    survey = next
  }

  // A good line may have been set aside while a bad one dragged the cell, so all are judged anew.
  outliers = those_that_disagree(suspects[..accused_count], unrefined)
  outliers.filter(position => not undecided.has(position)).sorted()
}

// Whether these are the positions of fitted lines, with none repeated.
spec fn are_fitted_once(positions: [Size], pattern: Pattern) -> Bool {
  every i, position in positions {
    pattern.has_fitted_line(position) and every j in 0..i { positions[j] != position }
  }
}

// Returns the suspects that lie too far from where the fit of the other lines predicts them.
fn those_that_disagree(suspects: [Size], unrefined: Fit) -> List<Size> {
  proved require are_fitted_once(suspects, unrefined.pattern)
  claim are_fitted_once(result, unrefined.pattern) and result.size <= suspects.size

  if suspects.is_empty() { return [] }

  rest = refit(unrefined, suspects)
  var disagreeing = List<Size>()
  for done, suspect in suspects {
    invariant every position in disagreeing { suspects[..done].has(position) }

    if disagrees(suspect, suspects, unrefined, rest) { disagreeing.push(suspect) }
  }

  disagreeing
}
