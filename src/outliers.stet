// Finds the lines that disagree with the rest by more than their scatter can explain.
//
// A bad line drags the cell toward itself and swells the scatter, so it's judged by a fit that
// leaves it out. Several bad lines can still hide one another. So, as in Rosner's test, the worst
// lines are set aside one by one, going on past those that look innocent.

must only panic explicitly

import ./convergence { EndedFit }
import ./equations { Linearized, problem_of }
import ./fit { Fit }
import ./fold
import ./least_squares { Problem, Row, Unknowns, dot, zeros }
import ./pattern { Equation, Line, Pattern }
import ./reciprocal { can_determine }
import ./refit { fits_only_others, refit }
import ./verdict { disagrees, is_significant }

// With more leverage than this, what a line's removal would gain can be lost in rounding, unless
// the problem is solved without it. No more than six lines can have so much.
const high_leverage = 0.999

// With more leverage than this, the others check a line so weakly that slopes can't clear it.
const doubtful_leverage = 0.9

// A rival has to leave less misfit than the worst line does, by this many times the scatter.
// Anything less is a tie that chance could turn either way.
const rival_lead = 4.0

// Returns the outliers' positions, in order.
pub fn find(unrefined: Fit) -> List<Size> {
  claim are_fitted_once(result, unrefined.pattern)
  claim every i in 1..result.size { result[i - 1] < result[i] }
  claim 3 * result.size <= max(unrefined.spare_lines(), 0)

  var suspects = List<Size>(), undecided = List<Size>()
  var rest = refit(unrefined, [])
  var survey = survey_of(rest)

  // How many lines had been set aside when the latest one last turned out to disagree.
  var accused: Size = 0

  // Setting aside more than this would leave only lines that happen to agree closely.
  for round in 0..unrefined.spare_lines() / 3 {
    invariant accused <= suspects.size == round

    // No line is set aside twice, so none can be listed twice.
    invariant are_fitted_once(suspects, unrefined.pattern)
    invariant if survey.worst is some(worst) { rest.fit.pattern.has_fitted_line(worst) }
    invariant fits_only_others(rest.fit.pattern, unrefined.pattern, suspects)

    worst = survey.worst else break

    // Rivals cost a fit each, so they're tried only until a suspect turns out to be innocent.
    rivals: List<Size> = if accused == round { rivals_in(rest.fit) } else { [] }
    (suspect, others) = set_aside(worst, rivals, rest.fit, unrefined.pattern)
    suspects.push(suspect)
    rest = others
    next = survey_of(rest)

    // If only two lines fix a parameter and they disagree, there's no telling which is wrong. Both
    // are kept in the end, but one stays aside till then, or they'd swell the scatter of the rest.
    if next.unchecked > survey.unchecked { undecided.push(suspect) }
    if disagrees(suspect, suspects, unrefined, rest) { accused = suspects.size }
    survey = next
  }

  // A good line may have been set aside while a bad one dragged the cell, so all are judged anew.
  outliers = those_that_disagree(suspects[..accused], unrefined)
  outliers.filter(position => not undecided.has(position)).sorted()
}

// Whether these are the positions of fitted lines, with none repeated.
spec fn are_fitted_once(positions: [Size], pattern: Pattern) -> Bool {
  every i, position in positions {
    pattern.has_fitted_line(position) and every j in 0..i { positions[j] != position }
  }
}

// Returns the line to set aside from a fit, and the fit without it. That's the worst one by the
// slopes, unless a rival's removal really does more, and enough to show that it's bad.
fn set_aside(worst: Size, rivals: [Size], fit: Fit, pattern: Pattern) -> (Size, EndedFit) {
  claim result.0 == worst or rivals.has(result.0)
  claim fits_only_others(result.1.fit.pattern, fit.pattern, [result.0])

  var suspect = worst, rest = refit(fit, [worst])
  for rival in rivals {
    if rival == worst { continue }
    others = refit(fit, [rival])
    if others.ending is not :unfinished
        and rest.fit.misfit - others.fit.misfit > rival_lead * others.fit.scatter()
        and is_significant(fit.misfit - others.fit.misfit, pattern, others) {
      suspect = rival
      rest = others
    }
  }

  (suspect, rest)
}

// The line whose removal would lower the misfit most, and how many lines can't be checked,
// because each is the only one that fixes a parameter.
type Survey { worst: Size? = none, unchecked: Int = 0 }

fn survey_of(rest: EndedFit) -> Survey {
  claim if result.worst is some(worst) { rest.fit.pattern.has_fitted_line(worst) }

  match rest.ending {
    :minimum => survey_by(rest.linearized, rest.fit)
    :fold =>
      survey_by(Linearized.of(fold.equations_beside(rest.fit), rest.fit.unknowns()), rest.fit)
    // A bad line can send the cell off to infinity, and then the starting cell is the better guide.
    :unfinished => survey_by(rest.fit.rewound().linearized(), rest.fit)
  }
}

fn survey_by(linearized: Linearized, fit: Fit) -> Survey {
  proved require every equation in linearized.equations {
    fit.pattern.has_fitted_line(equation.line)
  }

  claim if result.worst is some(worst) { fit.pattern.has_fitted_line(worst) }

  step = linearized.problem.solve(0.0)

  var survey = Survey {}, largest_drop = 0.0
  for equation in linearized.equations {
    drop = drop_of(equation, linearized, step, fit) else {
      survey.unchecked += 1
      continue
    }

    if drop > largest_drop {
      survey.worst = equation.line
      largest_drop = drop
    }
  }

  survey
}

// A bad line can drag a fit so far that the slopes there blame a good one. So this returns the
// lines that might be worst by slopes that no fit has moved: each that accounts for most of the
// misfit, or has a doubtful leverage. Few can do either, however many lines there are.
fn rivals_in(fit: Fit) -> List<Size> {
  claim every rival in result { fit.pattern.has_fitted_line(rival) }

  linearized =
    Linearized.of(fit.pattern.measured_equations(fit.start, fit.constraints), fit.unknowns())
  step = linearized.problem.solve(0.0)
  misfit =
    linearized.equations.sum(equation => (equation.residual - dot(equation.slopes, step)).powi(2))

  var rivals = List<Size>()
  for equation in linearized.equations {
    drop = drop_of(equation, linearized, step, fit) else continue
    if drop > 0.5 * misfit or linearized.problem.variance(equation.slopes) > doubtful_leverage {
      rivals.push(equation.line)
    }
  }

  rivals
}

// How far a line's removal would lower the misfit, or none if it can't be checked. `step` solves
// the linear problem.
fn drop_of(equation: Equation, linearized: Linearized, step: Row, fit: Fit) -> F64? {
  leverage = linearized.problem.variance(equation.slopes)
  if leverage <= high_leverage {
    (equation.residual - dot(equation.slopes, step)).powi(2) / (1.0 - leverage)
  } else if can_determine(fit.pattern.without([equation.line]), fit.constraints, fit.start) {
    drop_without(equation, linearized.equations, fit.unknowns())
  } else {
    none
  }
}

// How far the sum of squares would fall without one equation, by solving the others.
fn drop_without(left_out: Equation, equations: [Equation], unknowns: Unknowns) -> F64 {
  others = problem_of(equations.filter(equation => equation.line != left_out.line), unknowns)
  surprise = left_out.residual - dot(left_out.slopes, others.solve(0.0))
  surprise * surprise / (1.0 + others.variance(left_out.slopes))
}

// Returns the suspects that lie too far from where the fit of the other lines predicts them.
fn those_that_disagree(suspects: [Size], unrefined: Fit) -> List<Size> {
  proved require are_fitted_once(suspects, unrefined.pattern)
  claim are_fitted_once(result, unrefined.pattern) and result.size <= suspects.size

  if suspects.is_empty() { return [] }

  rest = refit(unrefined, suspects)
  var disagreeing = List<Size>()
  for done, suspect in suspects {
    invariant every position in disagreeing { suspects[..done].has(position) }

    if disagrees(suspect, suspects, unrefined, rest) { disagreeing.push(suspect) }
  }

  disagreeing
}
