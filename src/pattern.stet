// The measured lines, and where Bragg's law puts them for a given cell.

must only panic explicitly

import math { pi }
import ./alignment { Alignment, Corrections, Shift, aligned }
import ./cell { Cell }
import ./constraints { Constraints }
import ./geometry {
  HalfAngleSines, Sloped, half_angle_sines, parameters_of, sine_of, slope_along,
  sloped_parameters_of,
}
import ./least_squares { Row, dot, zeros }
import ./line { Line, are_finite }
import ./metric { Metric, metric_of, sloped_metric_of }

pub data Pattern { wavelength: F64, lines: List<Line>, alignment: Alignment = aligned }

pub spec fn Pattern.has_fitted_line(self, position: Int) -> Bool {
  0 <= position < @lines.size and @lines[position].weight > 0.0
}

// Returns the pattern with no weight on the lines at these positions.
pub fn Pattern.without(self, left_out: [Size]) -> Pattern {
  claim identical(result.wavelength, @wavelength) and result.lines.size == @lines.size
  claim identical(result.alignment, @alignment)
  claim every position, line in @lines {
    identical(
      result.lines[position],
      if left_out.has(position) { Line { ..line, weight: 0.0 } } else { line },
    )
  }

  positions = Set.of(left_out)
  var lines = copy @lines
  for position, edit line in lines {
    if positions.has(position) { line.weight = 0.0 }
  }

  Pattern { wavelength: @wavelength, lines, alignment: @alignment }
}

pub fn Pattern.metric(self, cell: Cell) -> Metric<F64> { metric_of(cell, @wavelength) }

// Returns each line's measured angle less its calculated one, or none where the cell gives it none.
pub fn Pattern.residuals(self, cell: Cell, corrections: Corrections) -> List<F64?> {
  claim result.size == @lines.size

  metric = @metric(cell)
  shift = @alignment.shift(corrections)
  @lines.map(line => metric.two_theta(line).map(angle => shift.residual(line.two_theta, angle)))
}

// Returns the sum of weight × residual², or none if a fitted line has no angle, because it's out of
// reach or the corrections aren't numbers.
pub fn Pattern.misfit(self, cell: Cell, corrections: Corrections) -> F64? {
  misfit_of(@metric(cell), @alignment.shift(corrections), @lines)
}

pub fn misfit_of(metric: Metric<F64>, shift: Shift, lines: [Line]) -> F64? {
  claim if are_finite(lines) and result is some(misfit) { misfit >= 0.0 }

  var total = 0.0
  for line in lines {
    invariant if are_finite(lines) { total >= 0.0 }

    if not line.is_fitted() { continue }
    angle = try metric.two_theta(line)
    residual = shift.residual(line.two_theta, angle)
    if residual.is_nan() { return none }
    prove if are_finite(lines) { line.weight.is_finite() }
    prove if are_finite(lines) { line.weight * residual * residual >= 0.0 }
    total += line.weight * residual * residual
  }

  total
}

// What one line asks of a small step: slopes · step = residual. Both sides are multiplied by the
// square root of its weight. `held_slopes` is the total size of the slopes that the cell's held
// parameters would have had.
pub data Equation { line: Size, slopes: Row, residual: F64, held_slopes: F64 = 0.0 }

// How far the line could move for a like change in every parameter. Rounding is in proportion to
// that, since the held parameters go into its angle too.
pub fn Equation.sensitivity(self) -> F64 { @slopes.sum(slope => slope.abs()) + @held_slopes }

// Returns the fitted lines' equations, for a cell that has a misfit. There's a slope for each of
// the cell's free parameters. It's with respect to a relative change, which makes the slopes alike
// in size whatever the unit of length. Then there's one for each refined correction.
pub fn Pattern.equations(
  self,
  cell: Cell,
  corrections: Corrections,
  constraints: Constraints,
) -> List<Equation> {
  claim every equation in result { @has_fitted_line(equation.line) }

  metric = sloped_metric_of(cell, @wavelength)
  shift = @alignment.shift(corrections)
  directions = constraints.directions()
  held_directions = constraints.held_directions()

  var equations = List<Equation>()
  equations.reserve(@lines.size)
  for position, line in @lines {
    if not line.is_fitted() { continue }
    angle = metric.two_theta(line) else panic("a cell with a misfit gives each line an angle")
    scale = line.weight.sqrt()
    stretched = scale * shift.stretch(angle.v)
    var slopes = zeros
    for i, direction in directions { slopes[i] = stretched * slope_along(direction, angle) }

    @alignment.put_slopes(edit slopes, directions.size, angle.v, scale)
    equations.push(Equation {
      line: position,
      slopes,
      residual: scale * shift.residual(line.two_theta, angle.v),
      held_slopes: stretched * held_directions.sum(held => slope_along(held, angle).abs()),
    })
  }

  equations
}

// Returns like equations for the given corrections, but linearized about the lines' measured angles
// and not their calculated ones. Since sin²θ is linear in the metric, these hold for a long step
// too, so long as it brings the lines to where they were read.
pub fn Pattern.measured_equations(self, cell: Cell, constraints: Constraints) -> List<Equation> {
  claim every equation in result { @has_fitted_line(equation.line) }

  metric = sloped_metric_of(cell, @wavelength)
  shift = @alignment.shift(@alignment.given())
  directions = constraints.directions()

  var equations = List<Equation>()
  for position, line in @lines {
    if not line.is_fitted() { continue }

    // The shift depends on the Bragg angle, but so weakly that each pass gains a digit.
    var bragg = line.two_theta
    for _ in 0..3 { bragg = shift.removed_from(line.two_theta, bragg) }

    scale = line.weight.sqrt()
    to_degrees = shift.stretch(bragg) * (360.0 / pi) / sine_of(bragg)
    excess = (metric.sine_squared(line) - sine_of(0.5 * bragg).powi(2)) * (scale * to_degrees)
    var slopes = slopes_along(directions, excess)
    @alignment.put_slopes(edit slopes, directions.size, bragg, scale)
    equations.push(Equation { line: position, slopes, residual: -excess.v })
  }

  equations
}

// Where a cell puts a line, as sin²θ, with a slope for each of its free parameters. Unlike the
// angle, that goes smoothly on past 1, where the line is out of reach.
pub data Prediction { sine_squared: F64, slopes: Row }

pub fn Pattern.prediction(self, line: Line, cell: Cell, constraints: Constraints) -> Prediction {
  sine_squared = sloped_metric_of(cell, @wavelength).sine_squared(line)
  Prediction {
    sine_squared: sine_squared.v,
    slopes: slopes_along(constraints.directions(), sine_squared),
  }
}

// Turns a slope for each of the cell's six parameters into one for each direction.
pub fn slopes_along(directions: [Cell], quantity: Sloped) -> Row {
  require directions.size <= 6

  var slopes = zeros
  for i, direction in directions { slopes[i] = slope_along(direction, quantity) }
  slopes
}
