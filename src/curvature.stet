// Steps by the misfit's true curvature, for a fit whose held parameters keep the metric to a curved
// surface. Marquardt's steps allow only for the lines' slopes, and there that isn't always enough.
//
// A fit can sit on a ridge if its start and its lines are symmetric, as when β is 90° and no peak
// is split. And where a ridge is about to form, the misfit is so flat that the steps crawl.

must only panic explicitly

import ./alignment { Corrections }
import ./cell { Cell }
import ./equations { equations_of }
import ./fit { Fit }
import ./least_squares { Problem, Row, dot, scaled, zeros }

// The relative change over which the curvature is measured.
const nudge = 1e-7

// The relative change that's tried first, down the side of a ridge.
const stride = 1e-2

// In a step down to a valley's floor, slopes that are this much weaker than a line's are ignored.
const restraint = 1e-3

// Returns a step that lowers the misfit by more than `margin`, if the curvature shows one.
pub fn way_down(fit: Fit, margin: F64) -> Row? {
  full_step = try curvature_step(fit)
  for fraction in [1.0, 0.1, 0.01] {
    step = scaled(full_step, fraction)
    if misfit_after(fit, step) is some(misfit) and misfit < fit.misfit - margin { return step }
  }

  none
}

// Returns a step that lowers the misfit, if the curvature shows one. It costs more than `way_down`,
// but can go much further along a narrow valley that bends.
pub fn way_along(fit: Fit) -> Row? {
  full_step = try curvature_step(fit)

  // If so short a step gains nothing, that's down to rounding and not to a bend.
  if full_step.all(amount => amount.abs() < nudge) {
    return if (try misfit_after(fit, full_step)) < fit.misfit { full_step } else { none }
  }

  for fraction in [1.0, 0.3, 0.1, 0.01] {
    var step = scaled(full_step, fraction)
    for _ in 0..4 {
      misfit = misfit_after(fit, step) else break
      if misfit < fit.misfit { return step }
      step = toward_floor(fit, step)
    }
  }

  none
}

// A straight step climbs the side of a valley that bends. This adds one that comes back down.
fn toward_floor(fit: Fit, step: Row) -> Row {
  (cell, corrections) = moved(fit, step)
  var problem = Problem.new(fit.unknowns()), steepest = 0.0
  for equation in equations_of(fit.pattern, cell, corrections, fit.constraints) {
    problem.add(equation.slopes, equation.residual)
    steepest = max(steepest, equation.sensitivity())
  }

  for i in 0..fit.unknowns() {
    var tether = zeros
    tether[i] = restraint * steepest
    problem.add(tether, 0.0)
  }

  var total = problem.solve(0.0)
  for i, amount in step { total[i] += amount }
  total
}

// Whether a free length could double without raising the misfit by more than `margin`. With
// symmetric lines, the misfit can level off as one goes to infinity, and pass for a minimum.
pub fn is_running_off(fit: Fit, margin: F64) -> Bool {
  fit.constraints.directions().any(direction => {
    doubled = fit.cell + fit.cell * direction
    direction.a + direction.b + direction.c > 0.0
      and fit.pattern.misfit(doubled, fit.corrections) is some(misfit)
      and misfit <= fit.misfit + margin
  })
}

// Takes Newton's step where the misfit curves up, and a stride downhill where it doesn't. Returns
// none if a nudge leaves the fit with no misfit.
fn curvature_step(fit: Fit) -> Row? {
  gradient = try gradient_after(fit, zeros)
  var curvature = [zeros; 8]
  for i in 0..fit.unknowns() {
    var change = zeros
    change[i] = nudge
    nudged = try gradient_after(fit, change)
    for j in 0..8 { curvature[i][j] = (nudged[j] - gradient[j]) / nudge }
  }

  // Each direction is made conjugate to those before it, so that the misfit can be lowered along
  // each by itself, and curves down along one of them if it does along any mixture.
  var directions = [zeros; 8], step = zeros
  for i in 0..fit.unknowns() {
    var direction = zeros
    direction[i] = 1.0
    for earlier in directions[..i] {
      pull = times(curvature, earlier)
      share = dot(direction, pull) / dot(earlier, pull)
      for j in 0..8 { direction[j] -= share * earlier[j] }
    }

    directions[i] = direction
    (slope, bend) = (dot(direction, gradient), dot(direction, times(curvature, direction)))
    downhill = if slope > 0.0 { -stride } else { stride }
    amount = if bend > 0.0 { -slope / bend } else { downhill / dot(direction, direction).sqrt() }
    for j in 0..8 { step[j] += amount * direction[j] }
  }

  step
}

// Half the misfit's slopes.
fn gradient_after(fit: Fit, step: Row) -> Row? {
  if misfit_after(fit, step) is none { return none }

  (cell, corrections) = moved(fit, step)
  var gradient = zeros
  for equation in equations_of(fit.pattern, cell, corrections, fit.constraints) {
    for j in 0..8 { gradient[j] -= equation.slopes[j] * equation.residual }
  }

  gradient
}

fn misfit_after(fit: Fit, step: Row) -> F64? {
  (cell, corrections) = moved(fit, step)
  if cell.is_possible() { fit.pattern.misfit(cell, corrections) } else { none }
}

fn moved(fit: Fit, step: Row) -> (Cell, Corrections) {
  (change, adjustment) = fit.spread(step)
  (fit.cell + fit.cell * change, fit.corrections + adjustment)
}

fn times(matrix: [Row; 8], vector: Row) -> Row {
  var product = zeros
  for i, row in matrix { product[i] = dot(row, vector) }
  product
}
