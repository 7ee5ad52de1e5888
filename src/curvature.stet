// Steps by the misfit's true curvature, for a fit whose held parameters keep the metric to a curved
// surface. Marquardt's steps allow only for the lines' slopes, and there that isn't always enough.
//
// A fit can sit on a ridge if its start and its lines are symmetric, as when β is 90° and no peak
// is split. And where a ridge is about to form, the misfit is so flat that the steps crawl.

must only panic explicitly

import ./alignment { Corrections }
import ./cell { Cell }
import ./fit { Fit }
import ./least_squares { Row, dot, scaled, zeros }

// The relative change over which the curvature is measured.
const nudge = 1e-7

// The relative change that's tried first, down the side of a ridge.
const stride = 1e-2

// Returns a step that lowers the misfit by more than `margin`, if the curvature shows one.
pub fn way_down(fit: Fit, margin: F64) -> Row? {
  full_step = try newton_step(fit)
  for fraction in [1.0, 0.1, 0.01] {
    step = scaled(full_step, fraction)
    if misfit_after(fit, step) is some(misfit) and misfit < fit.misfit - margin { return step }
  }

  none
}

// Whether a free length could double without raising the misfit by more than `margin`. With
// symmetric lines, the misfit can level off as one goes to infinity, and pass for a minimum.
pub fn is_running_off(fit: Fit, margin: F64) -> Bool {
  fit.constraints.directions().any(direction => {
    doubled = fit.cell + fit.cell * direction
    direction.a + direction.b + direction.c > 0.0
      and fit.pattern.misfit(doubled, fit.corrections) is some(misfit)
      and misfit <= fit.misfit + margin
  })
}

// Returns none if a nudge leaves the fit with no misfit.
fn newton_step(fit: Fit) -> Row? {
  gradient = try gradient_after(fit, zeros)
  var curvature = [zeros; 8]
  for i in 0..fit.unknowns() {
    var change = zeros
    change[i] = nudge
    nudged = try gradient_after(fit, change)
    for j in 0..8 { curvature[i][j] = (nudged[j] - gradient[j]) / nudge }
  }

  // Each direction is made conjugate to those before it, so that the misfit can be lowered along
  // each by itself, and curves down along one of them if it does along any mixture.
  var directions = [zeros; 8], step = zeros
  for i in 0..fit.unknowns() {
    var direction = zeros
    direction[i] = 1.0
    for earlier in directions[..i] {
      pull = times(curvature, earlier)
      share = dot(direction, pull) / dot(earlier, pull)
      for j in 0..8 { direction[j] -= share * earlier[j] }
    }

    directions[i] = direction
    (slope, bend) = (dot(direction, gradient), dot(direction, times(curvature, direction)))
    downhill = if slope > 0.0 { -stride } else { stride }
    amount = if bend > 0.0 { -slope / bend } else { downhill / dot(direction, direction).sqrt() }
    for j in 0..8 { step[j] += amount * direction[j] }
  }

  step
}

// Half the misfit's slopes.
fn gradient_after(fit: Fit, step: Row) -> Row? {
  if misfit_after(fit, step) is none { return none }

  (cell, corrections) = moved(fit, step)
  var gradient = zeros
  for equation in fit.pattern.equations(cell, corrections, fit.constraints) {
    for j in 0..8 { gradient[j] -= equation.slopes[j] * equation.residual }
  }

  gradient
}

fn misfit_after(fit: Fit, step: Row) -> F64? {
  (cell, corrections) = moved(fit, step)
  if cell.is_possible() { fit.pattern.misfit(cell, corrections) } else { none }
}

fn moved(fit: Fit, step: Row) -> (Cell, Corrections) {
  (change, adjustment) = fit.spread(step)
  (fit.cell + fit.cell * change, fit.corrections + adjustment)
}

fn times(matrix: [Row; 8], vector: Row) -> Row {
  var product = zeros
  for i, row in matrix { product[i] = dot(row, vector) }
  product
}
