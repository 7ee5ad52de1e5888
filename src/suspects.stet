// Chooses which line the search for outliers should set aside next.

must only panic explicitly

import ./convergence { EndedFit }
import ./determinacy { can_determine }
import ./equations { Equation, Linearized, measured_equations_of, problem_of }
import ./fit { Fit }
import ./fold
import ./least_squares { Row, Unknowns, dot }
import ./pattern { Pattern }
import ./refit { fits_only_others, refit }
import ./verdict { is_significant }

// With more leverage than this, what a line's removal would gain can be lost in rounding, unless
// the problem is solved without it. The leverages add up to the number of unknowns, so no more
// than eight lines can have so much.
const high_leverage = 0.999

// With more leverage than this, the others check a line so weakly that slopes can't clear it.
const doubtful_leverage = 0.9

// A rival has to leave less misfit than the worst line does, by this many times the scatter.
// Anything less is a tie that chance could turn either way.
const rival_lead = 4.0

// The line whose removal would lower the misfit most, and how many lines can't be checked,
// because each is the only one that fixes a parameter.
pub data Survey { worst: Size? = none, unchecked: Int = 0 }

pub fn survey_of(rest: EndedFit) -> Survey {
  claim if result.worst is some(worst) { rest.fit.pattern.has_fitted_line(worst) }

  match rest.ending {
    :minimum => survey_by(rest.linearized, rest.fit)
    :fold =>
      survey_by(Linearized.of(fold.equations_beside(rest.fit), rest.fit.unknowns()), rest.fit)
    // A bad line can send the cell off to infinity, and then the starting cell is the better guide.
    :unfinished => survey_by(rest.fit.rewound().linearized(), rest.fit)
  }
}

fn survey_by(linearized: Linearized, fit: Fit) -> Survey {
  proved require every equation in linearized.equations {
    fit.pattern.has_fitted_line(equation.line)
  }

  claim if result.worst is some(worst) { fit.pattern.has_fitted_line(worst) }

  step = linearized.problem.solve(0.0)

  var survey = Survey {}, largest_drop = 0.0
  for equation in linearized.equations {
    drop = drop_of(equation, linearized, step, fit) else {
      survey.unchecked += 1
      continue
    }

    if drop > largest_drop {
      survey.worst = equation.line
      largest_drop = drop
    }
  }

  survey
}

// A bad line can drag a fit so far that the slopes there blame a good one. So this returns the
// lines that might be worst by slopes that no fit has moved: each that accounts for most of the
// misfit, or has a doubtful leverage. Few can do either, however many lines there are.
pub fn rivals_in(fit: Fit) -> List<Size> {
  claim every rival in result { fit.pattern.has_fitted_line(rival) }

  equations = measured_equations_of(fit.pattern, fit.start, fit.constraints)
  linearized = Linearized.of(equations, fit.unknowns())
  step = linearized.problem.solve(0.0)
  misfit =
    linearized.equations.sum(equation => (equation.residual - dot(equation.slopes, step)).powi(2))

  var rivals = List<Size>()
  for equation in linearized.equations {
    drop = drop_of(equation, linearized, step, fit) else continue
    if drop > 0.5 * misfit or linearized.problem.variance(equation.slopes) > doubtful_leverage {
      rivals.push(equation.line)
    }
  }

  rivals
}

// Returns the line to set aside from a fit, and the fit without it. That's the worst one by the
// slopes, unless a rival's removal really does more, and enough to show that it's bad.
pub fn set_aside(worst: Size, rivals: [Size], fit: Fit, whole: Pattern) -> (Size, EndedFit) {
  claim result.0 == worst or rivals.has(result.0)
  claim fits_only_others(result.1.fit.pattern, fit.pattern, [result.0])

  var suspect = worst, rest = refit(fit, [worst])
  for rival in rivals {
    if rival == worst { continue }
    without_rival = refit(fit, [rival])
    if fits_clearly_better(without_rival, rest)
        and is_significant(fit.misfit - without_rival.fit.misfit, whole, without_rival) {
      suspect = rival
      rest = without_rival
    }
  }

  (suspect, rest)
}

fn fits_clearly_better(ended: EndedFit, other: EndedFit) -> Bool {
  ended.ending is not :unfinished
    and other.fit.misfit - ended.fit.misfit > rival_lead * ended.fit.scatter()
}

// How far a line's removal would lower the misfit, or none if it can't be checked. `step` solves
// the linear problem.
fn drop_of(equation: Equation, linearized: Linearized, step: Row, fit: Fit) -> F64? {
  leverage = linearized.problem.variance(equation.slopes)
  if leverage <= high_leverage {
    (equation.residual - dot(equation.slopes, step)).powi(2) / (1.0 - leverage)
  } else if can_determine(fit.pattern.without([equation.line]), fit.constraints, fit.start) {
    drop_without(equation, linearized.equations, fit.unknowns())
  } else {
    none
  }
}

// How far the sum of squares would fall without one equation, by solving the others.
fn drop_without(left_out: Equation, equations: [Equation], unknowns: Unknowns) -> F64 {
  others = problem_of(equations.filter(equation => equation.line != left_out.line), unknowns)
  surprise = left_out.residual - dot(left_out.slopes, others.solve(0.0))
  surprise * surprise / (1.0 + others.variance(left_out.slopes))
}
