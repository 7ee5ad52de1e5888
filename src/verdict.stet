// Judges whether a suspect disagrees with the other lines by more than their scatter can explain.
// Throughout, `rest` is the fit without the suspects, and `whole` is the pattern that has them all.

must only panic explicitly

import ./convergence { EndedFit }
import ./fit { Fit }
import ./least_squares { zeros }
import ./line { Line }
import ./metric { sine_squared_per_degree, sloped_metric_of }
import ./pattern { Pattern }
import ./refit { refit }
import ./student

// About this share of patterns whose errors are all normal will lose a line by chance.
const false_alarm_chance = 0.01

// A residual of fewer degrees than this is finer than any measurement. Without a floor, the lines
// of a calculated pattern would be rejected for their rounding.
const least_outlier = 1e-6

// The rest plainly miss a line if Student's t, by what it really adds to their misfit, is over
// twice its limit. At the limit itself, this second test would lose more good lines by chance.
const plain_miss = 2.0

// Whether one of the suspects lies too far from where the rest predict it.
pub fn disagrees(suspect: Size, suspects: [Size], unrefined: Fit, rest: EndedFit) -> Bool {
  proved require suspect < unrefined.pattern.lines.size

  line = unrefined.pattern.lines[suspect]
  if miss_of(line, rest) <= least_outlier { return false }

  match rest.ending {
    // The slopes can clear any line near a fold, so they don't have the last word.
    :minimum => disagrees_by_slopes(line, unrefined.pattern, rest)
      or disagrees_by_refit(suspect, suspects, unrefined, rest, times_limit: plain_miss)
    // On a fold, they say nothing.
    :fold => disagrees_by_refit(suspect, suspects, unrefined, rest)
    :unfinished => false
  }
}

fn disagrees_by_slopes(line: Line, whole: Pattern, rest: EndedFit) -> Bool {
  is_significant(deviation(line, rest).powi(2), whole, rest)
}

// Fits the suspect with the rest, to see what it really adds to their misfit. It disagrees if that
// puts Student's t over this multiple of its limit.
fn disagrees_by_refit(
  suspect: Size,
  suspects: [Size],
  unrefined: Fit,
  rest: EndedFit,
  times_limit: F64 = 1.0,
) -> Bool {
  proved require suspect < unrefined.pattern.lines.size

  whole = unrefined.pattern
  line = whole.lines[suspect]
  allowance = times_limit * times_limit  // What a line adds is in proportion to t².

  // It adds no more than it would if nothing moved, which usually clears it without a fit.
  miss = miss_of(line, rest)
  if not is_significant(line.weight * miss * miss / allowance, whole, rest) { return false }

  joined = refit(unrefined, suspects.filter(other => other != suspect))
  added = joined.fit.misfit - rest.fit.misfit
  added > line.weight * least_outlier * least_outlier
    and is_significant(added / allowance, whole, rest)
}

// Whether a line that adds this much to the misfit of the rest adds more than their scatter can
// explain, by Student's t.
pub fn is_significant(added: F64, whole: Pattern, rest: EndedFit) -> Bool {
  spare_lines = rest.fit.spare_lines()
  if spare_lines < 1 { panic("only a third of the spare lines are set aside") }

  // The worst of many lines is bound to look unlikely, so they share the chance between them.
  chance = false_alarm_chance / F64(whole.lines.count(line => line.is_fitted()))
  added > 0.0 and student.tail((added / rest.fit.scatter()).sqrt(), spare_lines) < chance
}

// How many degrees the rest miss a line by. That's infinite if they put it out of reach.
fn miss_of(line: Line, rest: EndedFit) -> F64 {
  fit = rest.fit
  angle = fit.pattern.metric(fit.cell).two_theta(line) else return F64.infinity()
  fit.pattern.alignment.shift(fit.corrections).residual(line.two_theta, angle).abs()
}

// How many standard errors a line lies from where the fit of the rest predicts it, if the scatter
// is 1. It's measured in sin²θ, because near 180° an angle's slope has no limit, and then there's
// no angle.
fn deviation(line: Line, rest: EndedFit) -> F64 {
  (fit, problem) = (rest.fit, rest.linearized.problem)
  predicted = sloped_metric_of(fit.cell, fit.pattern.wavelength).sine_squared(line)
  nearest = predicted.v.clamp(0.0, 1.0).sqrt().asin()
  bragg = 2.0 * nearest.to_degrees()

  shift = fit.pattern.alignment.shift(fit.corrections)
  columns = fit.columns()
  cell_slopes = columns.cell_slopes(predicted)
  var shift_slopes = zeros
  columns.put_correction_slopes(edit shift_slopes, bragg, 1.0)

  // The corrections can take a reading past 0° or 180°, where sin²θ turns back. No cell could
  // explain the excess, so it's counted apart.
  corrected = shift.removed_from(line.two_theta, bragg)
  within_reach = corrected.clamp(0.0, 180.0)
  excess =
    (corrected - within_reach).abs() / (1.0 / line.weight + problem.variance(shift_slopes)).sqrt()
  measured = 0.5 * within_reach.to_radians()

  // The line's own error is in degrees of 2θ. This converts it, midway between the two angles.
  per_degree = sine_squared_per_degree(measured + nearest)
  stretch = shift.stretch(bragg)
  var slopes = zeros
  for i, edit slope in slopes {
    slope = stretch * cell_slopes[i] + per_degree * shift_slopes[i]
  }

  variance = per_degree * per_degree / line.weight + problem.variance(slopes)
  (measured.sin().powi(2) - predicted.v).abs() / variance.sqrt() + excess
}
