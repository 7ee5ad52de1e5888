// Decides whether a pattern's lines fix every free parameter.

must only panic explicitly

import ./cell { Cell }
import ./columns { Columns }
import ./constraints { Constraints }
import ./equations { equations_of }
import ./least_squares { Problem, scaled, zeros }
import ./metric { Metric, flat_directions, sine_squared_per_degree }
import ./pattern { Pattern }

// Whether the fitted lines could fix every free parameter, whatever their weights. Where it can, it
// judges the cell's own by the indices alone, so that the rounding in a nearly flat cell can't
// mislead it. `start` has to have a misfit.
pub fn can_determine(pattern: Pattern, constraints: Constraints, start: Cell) -> Bool {
  claim if result { pattern.lines.any(line => line.weight > 0.0) }

  if constraints.is_curved() {
    slopes_determine(pattern, constraints, start)
  } else {
    indices_determine(pattern, constraints, start)
  }
}

fn indices_determine(pattern: Pattern, constraints: Constraints, start: Cell) -> Bool {
  claim if result { pattern.lines.any(line => line.weight > 0.0) }

  columns = Columns(constraints, pattern.alignment)
  directions = flat_directions(constraints.system, columns.directions)
  metric: Metric<F64>? = if pattern.alignment.unknowns() > 0 { pattern.metric(start) } else { none }

  var problem = Problem.new(columns.count())
  for line in pattern.lines {
    if not line.is_fitted() { continue }

    // Each line is scaled alike, or one with high indices would make the others look like rounding.
    size = F64(line.h).powi(2) + F64(line.k).powi(2) + F64(line.l).powi(2)
    var coefficients = zeros
    for i, direction in directions { coefficients[i] = direction.sine_squared(line) / size }
    if metric is some(known) {
      // A correction's slopes are converted to sin²θ, with the metric's size as the unit.
      bragg = known.two_theta(line) else panic("a cell with a misfit gives each line an angle")
      per_degree = sine_squared_per_degree(bragg.to_radians())
      scale = per_degree / (size * (known.hh + known.kk + known.ll))
      columns.put_correction_slopes(edit coefficients, bragg, scale)
    }

    problem.add(coefficients, 0.0)
    if problem.is_determined() { return true }
  }

  false
}

// If the metrics that are allowed lie on a curved surface, the indices aren't enough to go by. A
// slope can also be mere rounding, as β's is for 0 k 0, with no other free parameter to show it up.
fn slopes_determine(pattern: Pattern, constraints: Constraints, start: Cell) -> Bool {
  claim if result { pattern.lines.any(line => line.weight > 0.0) }

  var problem = Problem.new(Columns(constraints, pattern.alignment).count())
  for equation in equations_of(pattern, start, pattern.alignment.given(), constraints) {
    problem.add(scaled(equation.slopes, 1.0 / equation.sensitivity()), 0.0)
    if problem.is_determined(unit: 1.0) { return true }
  }

  false
}
