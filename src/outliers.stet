// Finds the lines that disagree with the rest by more than their scatter can explain.
//
// A bad line drags the cell toward itself and swells the scatter, so it's judged by a fit that
// leaves it out. Several bad lines can still hide one another. So, as in Rosner's test, the worst
// lines are set aside one by one, going on past those that look innocent.

must only panic explicitly

import math { pi }
import ./convergence { EndedFit }
import ./equations { Linearized, problem_of }
import ./fit { Fit }
import ./fold
import ./least_squares { Problem, Row, Unknowns, dot, zeros }
import ./marquardt { descend }
import ./pattern { Equation, Line, Pattern }
import ./reciprocal { can_determine }
import ./student

// About this share of patterns whose errors are all normal will lose a line by chance.
const false_alarm_chance = 0.01

// A residual of fewer degrees than this is finer than any measurement. Without a floor, the lines
// of a calculated pattern would be rejected for their rounding.
const least_outlier = 1e-6

// With more leverage than this, what a line's removal would gain can be lost in rounding, unless
// the problem is solved without it. No more than six lines can have so much.
const high_leverage = 0.999

// With more leverage than this, the others check a line so weakly that slopes can't clear it.
const doubtful_leverage = 0.9

// A rival has to leave less misfit than the worst line does, by this many times the scatter.
// Anything less is a tie that chance could turn either way.
const rival_lead = 4.0

// A line that the slopes have cleared is still rejected if it really adds this many times the
// misfit that would be significant. With no allowance, two trials would lose more good lines.
const second_trial_allowance = 4.0

// A bad line can keep a fit crawling for thousands of steps, so after this many the search takes it
// for one with no best cell. If this were the caller's limit, that would change the outliers.
const search_steps = 500

// Returns the outliers' positions, in order.
pub fn find(unrefined: Fit) -> List<Size> {
  claim are_fitted_once(result, unrefined.pattern)
  claim every i in 1..result.size { result[i - 1] < result[i] }
  claim 3 * result.size <= max(unrefined.spare_lines(), 0)

  var suspects = List<Size>(), undecided = List<Size>()
  var rest = refit(unrefined, [])
  var survey = survey_of(rest)

  // How many lines had been set aside when the latest one last turned out to disagree.
  var accused: Size = 0

  // Setting aside more than this would leave only lines that happen to agree closely.
  for round in 0..unrefined.spare_lines() / 3 {
    invariant accused <= suspects.size == round

    // No line is set aside twice, so none can be listed twice.
    invariant are_fitted_once(suspects, unrefined.pattern)
    invariant if survey.worst is some(worst) { rest.fit.pattern.has_fitted_line(worst) }
    invariant fits_only_others(rest.fit.pattern, unrefined.pattern, suspects)

    worst = survey.worst else break

    // Rivals cost a fit each, so they're tried only until a suspect turns out to be innocent.
    rivals: List<Size> = if accused == round { rivals_in(rest.fit) } else { [] }
    (suspect, others) = set_aside(worst, rivals, rest.fit, unrefined.pattern)
    suspects.push(suspect)
    rest = others
    next = survey_of(rest)

    // If only two lines fix a parameter and they disagree, there's no telling which is wrong. Both
    // are kept in the end, but one stays aside till then, or they'd swell the scatter of the rest.
    if next.unchecked > survey.unchecked { undecided.push(suspect) }
    if disagrees(suspect, suspects, unrefined, rest) { accused = suspects.size }
    survey = next
  }

  // A good line may have been set aside while a bad one dragged the cell, so all are judged anew.
  outliers = those_that_disagree(suspects[..accused], unrefined)
  outliers.filter(position => not undecided.has(position)).sorted()
}

// Whether these are the positions of fitted lines, with none repeated.
spec fn are_fitted_once(positions: [Size], pattern: Pattern) -> Bool {
  every i, position in positions {
    pattern.has_fitted_line(position) and every j in 0..i { positions[j] != position }
  }
}

// Whether each line that's fitted in `part` is fitted in `whole` too, and isn't one that's left
// out.
spec fn fits_only_others(part: Pattern, whole: Pattern, left_out: [Size]) -> Bool {
  every position: Size {
    if part.has_fitted_line(position) {
      whole.has_fitted_line(position) and not left_out.has(position)
    }
  }
}

// Refines afresh from the starting cell, as if the lines at these positions had no weight.
fn refit(unrefined: Fit, left_out: [Size]) -> EndedFit {
  claim fits_only_others(result.fit.pattern, unrefined.pattern, left_out)

  descend(unrefined.restarted_without(left_out), search_steps, may_end_at_first_fold: true)
}

// Returns the line to set aside from a fit, and the fit without it. That's the worst one by the
// slopes, unless a rival's removal really does more, and enough to show that it's bad.
fn set_aside(worst: Size, rivals: [Size], fit: Fit, pattern: Pattern) -> (Size, EndedFit) {
  claim result.0 == worst or rivals.has(result.0)
  claim fits_only_others(result.1.fit.pattern, fit.pattern, [result.0])

  var suspect = worst, rest = refit(fit, [worst])
  for rival in rivals {
    if rival == worst { continue }
    others = refit(fit, [rival])
    if others.ending is not :unfinished
        and rest.fit.misfit - others.fit.misfit > rival_lead * others.fit.scatter()
        and is_significant(fit.misfit - others.fit.misfit, pattern, others.fit) {
      suspect = rival
      rest = others
    }
  }

  (suspect, rest)
}

// The line whose removal would lower the misfit most, and how many lines can't be checked,
// because each is the only one that fixes a parameter.
type Survey { worst: Size? = none, unchecked: Int = 0 }

fn survey_of(rest: EndedFit) -> Survey {
  claim if result.worst is some(worst) { rest.fit.pattern.has_fitted_line(worst) }

  match rest.ending {
    :minimum => survey_by(rest.linearized, rest.fit)
    :fold =>
      survey_by(Linearized.of(fold.equations_beside(rest.fit), rest.fit.unknowns()), rest.fit)
    // A bad line can send the cell off to infinity, and then the starting cell is the better guide.
    :unfinished => survey_by(rest.fit.rewound().linearized(), rest.fit)
  }
}

fn survey_by(linearized: Linearized, fit: Fit) -> Survey {
  proved require every equation in linearized.equations {
    fit.pattern.has_fitted_line(equation.line)
  }

  claim if result.worst is some(worst) { fit.pattern.has_fitted_line(worst) }

  step = linearized.problem.solve(0.0)

  var survey = Survey {}, largest_drop = 0.0
  for equation in linearized.equations {
    drop = drop_of(equation, linearized, step, fit) else {
      survey.unchecked += 1
      continue
    }

    if drop > largest_drop {
      survey.worst = equation.line
      largest_drop = drop
    }
  }

  survey
}

// A bad line can drag a fit so far that the slopes there blame a good one. So this returns the
// lines that might be worst by slopes that no fit has moved: each that accounts for most of the
// misfit, or has a doubtful leverage. Few can do either, however many lines there are.
fn rivals_in(fit: Fit) -> List<Size> {
  claim every rival in result { fit.pattern.has_fitted_line(rival) }

  linearized =
    Linearized.of(fit.pattern.measured_equations(fit.start, fit.constraints), fit.unknowns())
  step = linearized.problem.solve(0.0)
  misfit =
    linearized.equations.sum(equation => (equation.residual - dot(equation.slopes, step)).powi(2))

  var rivals = List<Size>()
  for equation in linearized.equations {
    drop = drop_of(equation, linearized, step, fit) else continue
    if drop > 0.5 * misfit or linearized.problem.variance(equation.slopes) > doubtful_leverage {
      rivals.push(equation.line)
    }
  }

  rivals
}

// How far a line's removal would lower the misfit, or none if it can't be checked. `step` solves
// the linear problem.
fn drop_of(equation: Equation, linearized: Linearized, step: Row, fit: Fit) -> F64? {
  leverage = linearized.problem.variance(equation.slopes)
  if leverage <= high_leverage {
    (equation.residual - dot(equation.slopes, step)).powi(2) / (1.0 - leverage)
  } else if can_determine(fit.pattern.without([equation.line]), fit.constraints, fit.start) {
    drop_without(equation, linearized.equations, fit.unknowns())
  } else {
    none
  }
}

// How far the sum of squares would fall without one equation, by solving the others.
fn drop_without(left_out: Equation, equations: [Equation], unknowns: Unknowns) -> F64 {
  others = problem_of(equations.filter(equation => equation.line != left_out.line), unknowns)
  surprise = left_out.residual - dot(left_out.slopes, others.solve(0.0))
  surprise * surprise / (1.0 + others.variance(left_out.slopes))
}

// Returns the suspects that lie too far from where the fit of the other lines predicts them.
fn those_that_disagree(suspects: [Size], unrefined: Fit) -> List<Size> {
  proved require are_fitted_once(suspects, unrefined.pattern)
  claim are_fitted_once(result, unrefined.pattern) and result.size <= suspects.size

  if suspects.is_empty() { return [] }

  rest = refit(unrefined, suspects)
  var disagreeing = List<Size>()
  for done, suspect in suspects {
    invariant every position in disagreeing { suspects[..done].has(position) }

    if disagrees(suspect, suspects, unrefined, rest) { disagreeing.push(suspect) }
  }

  disagreeing
}

// Whether one of the suspects lies too far from where `rest`, the fit without them, predicts it.
fn disagrees(suspect: Size, suspects: [Size], unrefined: Fit, rest: EndedFit) -> Bool {
  proved require suspect < unrefined.pattern.lines.size

  (pattern, fit) = (unrefined.pattern, rest.fit)
  line = pattern.lines[suspect]
  miss = if pattern.metric(fit.cell).two_theta(line) is some(angle) {
    pattern.alignment.shift(fit.corrections).residual(line.two_theta, angle).abs()
  } else {
    F64.infinity()
  }

  if rest.ending is :unfinished or miss <= least_outlier { return false }
  if rest.ending is :minimum
      and is_significant(deviation(line, fit, rest.linearized.problem).powi(2), pattern, fit) {
    return true
  }

  // The slopes say nothing on a fold, and can clear any line near one, so the line is fitted to see
  // what it really adds. That's no more than if nothing moved, which usually settles it sooner.
  allowance = if rest.ending is :fold { 1.0 } else { second_trial_allowance }
  if not is_significant(line.weight * miss * miss / allowance, pattern, fit) { return false }

  joined = refit(unrefined, suspects.filter(other => other != suspect))
  added = joined.fit.misfit - fit.misfit
  added > line.weight * least_outlier * least_outlier
    and is_significant(added / allowance, pattern, fit)
}

// Whether one of the pattern's lines, in adding this much to the misfit of the rest, adds more than
// their scatter can explain.
fn is_significant(added: F64, pattern: Pattern, rest: Fit) -> Bool {
  spare_lines = rest.spare_lines()
  if spare_lines < 1 { panic("only a third of the spare lines are set aside") }

  // The worst of many lines is bound to look unlikely, so they share the chance between them.
  chance = false_alarm_chance / F64(pattern.lines.count(line => line.is_fitted()))
  added > 0.0 and student.tail((added / rest.scatter()).sqrt(), spare_lines) < chance
}

// How many standard errors a line lies from where the fit of the rest predicts it, if the scatter
// is 1. It's measured in sin²θ, because near 180° an angle's slope has no limit, and then there's
// no angle.
fn deviation(line: Line, rest: Fit, problem: Problem) -> F64 {
  prediction = rest.pattern.prediction(line, rest.cell, rest.constraints)
  nearest = prediction.sine_squared.clamp(0.0, 1.0).sqrt().asin()
  bragg = 2.0 * nearest.to_degrees()

  shift = rest.pattern.alignment.shift(rest.corrections)
  var shift_slopes = zeros
  rest.pattern.alignment.put_slopes(
    edit shift_slopes,
    rest.constraints.directions().size,
    bragg,
    1.0,
  )

  // The corrections can take a reading past 0° or 180°, where sin²θ turns back. No cell could
  // explain the excess, so it's counted apart.
  corrected = shift.removed_from(line.two_theta, bragg)
  within_reach = corrected.clamp(0.0, 180.0)
  excess =
    (corrected - within_reach).abs() / (1.0 / line.weight + problem.variance(shift_slopes)).sqrt()
  measured = 0.5 * within_reach.to_radians()

  // The line's own error is in degrees of 2θ. This converts it, midway between the two angles.
  per_degree = 0.5 * (measured + nearest).sin() * (pi / 180.0)
  stretch = shift.stretch(bragg)
  var slopes = zeros
  for i, edit slope in slopes {
    slope = stretch * prediction.slopes[i] + per_degree * shift_slopes[i]
  }

  variance = per_degree * per_degree / line.weight + problem.variance(slopes)
  (measured.sin().powi(2) - prediction.sine_squared).abs() / variance.sqrt() + excess
}
