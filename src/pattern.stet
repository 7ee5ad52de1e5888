// The measured lines, and where Bragg's law puts them for a given cell.

must only panic explicitly

import math { pi }
import extra/dual { Dual, Elementary }
import ./alignment { Alignment, Corrections, Shift, aligned }
import ./cell { Cell }
import ./constraints { Constraints }
import ./geometry {
  HalfAngleSines, Sloped, half_angle_sines, parameters_of, sine_of, slope_along,
  sloped_parameters_of,
}
import ./least_squares { Row, dot, zeros }

// An indexed peak. Its angle is in degrees, and its weight is usually 1/σ² of that angle. A line
// of weight 0 takes no part in the fit.
pub data Line { h: Int, k: Int, l: Int, two_theta: F64, weight: F64 = 1.0 }

pub fn Line.is_fitted(self) -> Bool { @weight > 0.0 }

// What it takes for a misfit to be a number, and not a NaN.
pub spec fn are_finite(lines: [Line]) -> Bool {
  every line in lines { line.two_theta.is_finite() and line.weight.is_finite() }
}

pub data Pattern { wavelength: F64, lines: List<Line>, alignment: Alignment = aligned }

pub spec fn Pattern.has_fitted_line(self, position: Int) -> Bool {
  0 <= position < @lines.size and @lines[position].weight > 0.0
}

// Returns the pattern with no weight on the lines at these positions.
pub fn Pattern.without(self, left_out: [Size]) -> Pattern {
  claim identical(result.wavelength, @wavelength) and result.lines.size == @lines.size
  claim identical(result.alignment, @alignment)
  claim every position, line in @lines {
    identical(
      result.lines[position],
      if left_out.has(position) { Line { ..line, weight: 0.0 } } else { line },
    )
  }

  positions = Set.of(left_out)
  var lines = copy @lines
  for position, edit line in lines {
    if positions.has(position) { line.weight = 0.0 }
  }

  Pattern { wavelength: @wavelength, lines, alignment: @alignment }
}

// Returns each line's measured angle less its calculated one, or none where the cell gives it none.
pub fn Pattern.residuals(self, cell: Cell, corrections: Corrections) -> List<F64?> {
  claim result.size == @lines.size

  metric = @metric(cell)
  shift = @alignment.shift(corrections)
  @lines.map(line => metric.two_theta(line).map(angle => shift.residual(line.two_theta, angle)))
}

// Returns the sum of weight × residual², or none if a fitted line has no angle, because it's out of
// reach or the corrections aren't numbers.
pub fn Pattern.misfit(self, cell: Cell, corrections: Corrections) -> F64? {
  misfit_of(@metric(cell), @alignment.shift(corrections), @lines)
}

pub fn misfit_of(metric: Metric<F64>, shift: Shift, lines: [Line]) -> F64? {
  claim if are_finite(lines) and result is some(misfit) { misfit >= 0.0 }

  var total = 0.0
  for line in lines {
    invariant if are_finite(lines) { total >= 0.0 }

    if not line.is_fitted() { continue }
    angle = try metric.two_theta(line)
    residual = shift.residual(line.two_theta, angle)
    if residual.is_nan() { return none }
    prove if are_finite(lines) { line.weight.is_finite() }
    prove if are_finite(lines) { line.weight * residual * residual >= 0.0 }
    total += line.weight * residual * residual
  }

  total
}

// What one line asks of a small step: slopes · step = residual. Both sides are multiplied by the
// square root of its weight. `held_slopes` is the total size of the slopes that the cell's held
// parameters would have had.
pub data Equation { line: Size, slopes: Row, residual: F64, held_slopes: F64 = 0.0 }

// How far the line could move for a like change in every parameter. Rounding is in proportion to
// that, since the held parameters go into its angle too.
pub fn Equation.sensitivity(self) -> F64 { @slopes.sum(slope => slope.abs()) + @held_slopes }

// Returns the fitted lines' equations, for a cell that has a misfit. There's a slope for each of
// the cell's free parameters. It's with respect to a relative change, which makes the slopes alike
// in size whatever the unit of length. Then there's one for each refined correction.
pub fn Pattern.equations(
  self,
  cell: Cell,
  corrections: Corrections,
  constraints: Constraints,
) -> List<Equation> {
  claim every equation in result { @has_fitted_line(equation.line) }

  metric = @dual_metric(cell)
  shift = @alignment.shift(corrections)
  directions = constraints.directions()
  held_directions = constraints.held_directions()

  var equations = List<Equation>()
  equations.reserve(@lines.size)
  for position, line in @lines {
    if not line.is_fitted() { continue }
    angle = metric.two_theta(line) else panic("a cell with a misfit gives each line an angle")
    scale = line.weight.sqrt()
    stretched = scale * shift.stretch(angle.v)
    var slopes = zeros
    for i, direction in directions { slopes[i] = stretched * slope_along(direction, angle) }

    @alignment.put_slopes(edit slopes, directions.size, angle.v, scale)
    equations.push(Equation {
      line: position,
      slopes,
      residual: scale * shift.residual(line.two_theta, angle.v),
      held_slopes: stretched * held_directions.sum(held => slope_along(held, angle).abs()),
    })
  }

  equations
}

// Returns like equations for the given corrections, but linearized about the lines' measured angles
// and not their calculated ones. Since sin²θ is linear in the metric, these hold for a long step
// too, so long as it brings the lines to where they were read.
pub fn Pattern.measured_equations(self, cell: Cell, constraints: Constraints) -> List<Equation> {
  claim every equation in result { @has_fitted_line(equation.line) }

  metric = @dual_metric(cell)
  shift = @alignment.shift(@alignment.given())
  directions = constraints.directions()

  var equations = List<Equation>()
  for position, line in @lines {
    if not line.is_fitted() { continue }

    // The shift depends on the Bragg angle, but so weakly that each pass gains a digit.
    var bragg = line.two_theta
    for _ in 0..3 { bragg = shift.removed_from(line.two_theta, bragg) }

    scale = line.weight.sqrt()
    to_degrees = shift.stretch(bragg) * (360.0 / pi) / sine_of(bragg)
    excess = (metric.sine_squared(line) - sine_of(0.5 * bragg).powi(2)) * (scale * to_degrees)
    var slopes = slopes_along(directions, excess)
    @alignment.put_slopes(edit slopes, directions.size, bragg, scale)
    equations.push(Equation { line: position, slopes, residual: -excess.v })
  }

  equations
}

// Where a cell puts a line, as sin²θ, with a slope for each of its free parameters. Unlike the
// angle, that goes smoothly on past 1, where the line is out of reach.
pub data Prediction { sine_squared: F64, slopes: Row }

pub fn Pattern.prediction(self, line: Line, cell: Cell, constraints: Constraints) -> Prediction {
  sine_squared = @dual_metric(cell).sine_squared(line)
  Prediction {
    sine_squared: sine_squared.v,
    slopes: slopes_along(constraints.directions(), sine_squared),
  }
}

// Turns a slope for each of the cell's six parameters into one for each direction.
pub fn slopes_along(directions: [Cell], quantity: Sloped) -> Row {
  require directions.size <= 6

  var slopes = zeros
  for i, direction in directions { slopes[i] = slope_along(direction, quantity) }
  slopes
}

// The coefficients of sin²θ as a quadratic form in h, k and l: the reciprocal metric, times λ²/4.
pub data Metric<T: Elementary> { hh: T, kk: T, ll: T, kl: T, lh: T, hk: T }

pub fn Pattern.metric(self, cell: Cell) -> Metric<F64> {
  metric_of(parameters_of(cell), @wavelength)
}

// How the metric's coefficients change, for a relative change in the cell along each direction.
pub fn Pattern.tangents(self, cell: Cell, directions: [Cell]) -> List<[F64; 6]> {
  claim result.size == directions.size

  Metric { hh, kk, ll, kl, lh, hk } = @dual_metric(cell)
  directions.map(direction => {
    var tangent = [0.0; 6]
    for i, term in [hh, kk, ll, kl, lh, hk] { tangent[i] = slope_along(direction, term) }
    tangent
  })
}

// The metric, with its derivatives with respect to a relative change in each parameter.
fn Pattern.dual_metric(self, cell: Cell) -> Metric<Sloped> {
  metric_of(sloped_parameters_of(cell), @wavelength)
}

fn metric_of<T: Elementary>(parameters: [T; 6], wavelength: F64) -> Metric<T> {
  [a, b, c, alpha, beta, gamma] = parameters
  (sin_alpha, sin_beta, sin_gamma) = (sine_of(alpha), sine_of(beta), sine_of(gamma))

  sines = half_angle_sines(alpha, beta, gamma)
  HalfAngleSines { p, q, r, s } = sines
  fullness = sines.product(times: 4.0)  // This is (V / abc)².

  (x, y, z) = (0.5 * wavelength / a, 0.5 * wavelength / b, 0.5 * wavelength / c)
  Metric {
    hh: x * x * sin_alpha * sin_alpha / fullness,
    kk: y * y * sin_beta * sin_beta / fullness,
    ll: z * z * sin_gamma * sin_gamma / fullness,
    kl: 2.0 * y * z * (q * r - p * s) / fullness,
    lh: 2.0 * z * x * (r * p - q * s) / fullness,
    hk: 2.0 * x * y * (p * q - r * s) / fullness,
  }
}

// Returns a line's Bragg 2θ in degrees, or none if its planes are too close together to diffract.
// Exactly 0° and 180° are left out too, since the angle has no derivative there.
pub fn Metric.two_theta(self, line: Line) -> T? {
  sine = @sine_squared(line).sqrt()
  if 0.0 < sine.real() < 1.0 { sine.asin() * (360.0 / pi) } else { none }
}

fn Metric.sine_squared(self, line: Line) -> T {
  (h, k, l) = (F64(line.h), F64(line.k), F64(line.l))
  @hh * (h * h) + @kk * (k * k) + @ll * (l * l) + @kl * (k * l) + @lh * (l * h) + @hk * (h * k)
}
