// Finds the best cell by way of its reciprocal metric, for a fit whose own steps can't.
//
// Each line's sin²θ is linear in the metric, and its squared residual is strictly convex in sin²θ.
// So the misfit has just one minimum among all metrics, and Newton's method finds it from anywhere.
// If that metric is no cell's, then no cell fits best.
//
// Refined corrections move with the metric, and then there may be other minima far away. So there
// may be if held parameters keep the metric to a curved surface, which the search has to follow.

must only panic explicitly

import math { pi }
import ./alignment { Corrections }
import ./cell { Cell }
import ./columns { Columns }
import ./constraints { Constraints }
import ./least_squares { Problem, zeros }
import ./metric { Metric, cell_with, flat_directions, tangents }
import ./pattern { Pattern, misfit_of }

// Newton's method usually needs fewer than 10 steps, but only trebles a sin²θ that's far too small.
const most_steps = 200

// Halving a step this often leaves nothing of it.
const most_halvings = 60

// At the minimum, Newton's step moves no line by this much of its way to 0° or 180°.
const negligible_shift = 1e-3

// The answer is `:unknown` if the search jams against a very faint line's limit of 0° or 180°, or
// if a correction is refined and the minimum that it finds is no cell's.
pub type BestCell = found(Cell, Corrections) | no_such_cell | unknown

// Where the search stands, and a step from there. A guess has its cell only on a curved surface.
// Otherwise the search may pass through metrics that are no cell's.
type Guess { metric: Metric<F64>, corrections: Corrections, cell: Cell? = none }
type Change { metric: Metric<F64>, corrections: Corrections }

// `start` has to have the system's ties, and a misfit.
pub fn best_cell(pattern: Pattern, constraints: Constraints, start: Cell) -> BestCell {
  var guess = Guess { metric: pattern.metric(start), corrections: pattern.alignment.given() }
  if constraints.is_curved() {
    guess = first_on_surface(Guess { ..guess, cell: start }, pattern, constraints)
  }

  guess = minimum_from(guess, pattern, constraints)
  if (guess.cell else cell_with(guess.metric, pattern.wavelength)) is some(cell) {
    return :found(constraints.system.tie(cell), guess.corrections)
  }

  is_only_minimum = pattern.alignment.unknowns() == 0 and is_minimum(guess, pattern, constraints)
  if is_only_minimum { :no_such_cell } else { :unknown }
}

// From a wild start, a search that keeps to cells can jam where they run out. So it begins from the
// best of all the system's metrics instead, with the held parameters put back, if that fits better.
fn first_on_surface(start: Guess, pattern: Pattern, constraints: Constraints) -> Guess {
  unheld = Constraints { system: constraints.system }
  best = minimum_from(Guess { ..start, cell: none }, pattern, unheld)
  near = best.held_like(start, pattern, constraints) else return start
  is_better =
    near.misfit(pattern) is some(after) and start.misfit(pattern) is some(before) and after < before
  if is_better { near } else { start }
}

fn minimum_from(first: Guess, pattern: Pattern, constraints: Constraints) -> Guess {
  var guess = first
  for _ in 0..most_steps { guess = improved(guess, pattern, constraints) else break }
  guess
}

fn is_minimum(guess: Guess, pattern: Pattern, constraints: Constraints) -> Bool {
  next = guess.moved(step_in_metric(guess, pattern, constraints), 1.0)
  pattern.lines.all(line => {
    if not line.is_fitted() { return true }
    guess.metric.two_theta(line) is some(angle)
      and next.metric.two_theta(line) is some(shifted)
      and (shifted - angle).abs() <= negligible_shift * min(angle, 180.0 - angle)
  })
}

// Takes as much of Newton's step as lowers the misfit, or returns none if none of it does.
fn improved(guess: Guess, pattern: Pattern, constraints: Constraints) -> Guess? {
  misfit = guess.misfit(pattern) else panic("the search only moves to metrics with a misfit")
  step = step_in_metric(guess, pattern, constraints)
  var fraction = 1.0
  for _ in 0..most_halvings {
    moved = guess.moved(step, fraction).held_like(guess, pattern, constraints)
    fraction *= 0.5
    next = moved else continue
    tried = next.misfit(pattern) else continue
    if tried < misfit { return next }

    // A correction or a curved surface bends the valley that a heavy line makes, so a long step
    // climbs its side. A second step comes back down, where halving alone would crawl.
    if pattern.alignment.unknowns() > 0 or guess.cell is not none {
      second = step_in_metric(next, pattern, constraints)
      further = next.moved(second, 1.0).held_like(guess, pattern, constraints) else continue
      if further.misfit(pattern) is some(again) and again < misfit { return further }
    }
  }

  none
}

fn Guess.misfit(self, pattern: Pattern) -> F64? {
  misfit_of(@metric, pattern.alignment.shift(@corrections), pattern.lines)
}

// Newton's step, for a guess that has a misfit.
fn step_in_metric(guess: Guess, pattern: Pattern, constraints: Constraints) -> Change {
  columns = Columns(constraints, pattern.alignment)
  directions = if guess.cell is some(cell) {
    tangents(cell, pattern.wavelength, columns.directions)
  } else {
    flat_directions(constraints.system, columns.directions)
  }

  shift = pattern.alignment.shift(guess.corrections)
  var problem = Problem.new(columns.count())
  for line in pattern.lines {
    if not line.is_fitted() { continue }
    degrees =
      guess.metric.two_theta(line) else panic("a metric with a misfit gives each line an angle")
    (angle, residual) = (degrees.to_radians(), shift.residual(line.two_theta, degrees).to_radians())

    // With respect to sin²θ, the squared residual's second derivative is 2 × slope² × curvature.
    // That's only roughly so with a height, and a line that's corrected past 0° or 180° may curve
    // the wrong way. But any positive curvature leads to the same minimum.
    slope = 2.0 * shift.stretch(degrees) / angle.sin()
    is_convex = 0.0 < shift.removed_from(line.two_theta, degrees) < 180.0
    curvature = if is_convex { 1.0 + residual / angle.tan() } else { 1.0 }
    scale = (line.weight * curvature).sqrt()
    var coefficients = zeros
    for i, direction in directions {
      coefficients[i] = scale * slope * direction.sine_squared(line)
    }

    columns.put_correction_slopes(edit coefficients, degrees, scale * (pi / 180.0))
    problem.add(coefficients, scale * residual / curvature)
  }

  amounts = problem.solve(0.0)
  var step = Metric { hh: 0.0, kk: 0.0, ll: 0.0, kl: 0.0, lh: 0.0, hk: 0.0 }
  for i, direction in directions { step += direction * amounts[i] }
  Change { metric: step, corrections: columns.corrections_part(amounts) }
}

fn Guess.moved(self, step: Change, fraction: F64) -> Guess {
  Guess {
    metric: @metric + step.metric * fraction,
    corrections: @corrections + step.corrections * fraction,
  }
}

// If `other` is on a curved surface, brings this guess back to it, by giving its cell the same held
// parameters. Returns none if that leaves no cell.
fn Guess.held_like(self, other: Guess, pattern: Pattern, constraints: Constraints) -> Guess? {
  fixed = other.cell else return self
  cell = constraints.system.tie(constraints.hold(try cell_with(@metric, pattern.wavelength), fixed))
  if not cell.is_possible() { return none }
  Guess { metric: pattern.metric(cell), corrections: @corrections, cell }
}
