// A cell's reciprocal metric, and where Bragg's law puts a line for it.

must only panic explicitly

import math { pi }
import extra/dual { Elementary }
import ./cell { Cell, System }
import ./geometry {
  HalfAngleSines, Sloped, half_angle_sines, parameters_of, sine_of, slope_along,
  sloped_parameters_of,
}
import ./line { Line }

// The coefficients of sin²θ as a quadratic form in h, k and l: the reciprocal metric, times λ²/4.
// The same six numbers also serve for a change in a metric.
pub data Metric<T: Float + Elementary> { hh: T, kk: T, ll: T, kl: T, lh: T, hk: T }

pub Metric is vector

pub fn metric_of(cell: Cell, wavelength: F64) -> Metric<F64> {
  metric_from(parameters_of(cell), wavelength)
}

pub fn sloped_metric_of(cell: Cell, wavelength: F64) -> Metric<Sloped> {
  metric_from(sloped_parameters_of(cell), wavelength)
}

fn metric_from<T: Elementary>(parameters: [T; 6], wavelength: F64) -> Metric<T> {
  [a, b, c, alpha, beta, gamma] = parameters
  (sin_alpha, sin_beta, sin_gamma) = (sine_of(alpha), sine_of(beta), sine_of(gamma))

  sines = half_angle_sines(alpha, beta, gamma)
  HalfAngleSines { p, q, r, s } = sines
  fullness = sines.product(times: 4.0)  // This is (V / abc)².

  (x, y, z) = (0.5 * wavelength / a, 0.5 * wavelength / b, 0.5 * wavelength / c)
  Metric {
    hh: x * x * sin_alpha * sin_alpha / fullness,
    kk: y * y * sin_beta * sin_beta / fullness,
    ll: z * z * sin_gamma * sin_gamma / fullness,
    kl: 2.0 * y * z * (q * r - p * s) / fullness,
    lh: 2.0 * z * x * (r * p - q * s) / fullness,
    hk: 2.0 * x * y * (p * q - r * s) / fullness,
  }
}

// Inverts the metric's matrix. Only one that's positive definite is a cell's.
pub fn cell_with(metric: Metric<F64>, wavelength: F64) -> Cell? {
  Metric { hh, kk, ll, .. } = metric
  (kl, lh, hk) = (0.5 * metric.kl, 0.5 * metric.lh, 0.5 * metric.hk)
  (aa, bb, cc) = (kk * ll - kl * kl, ll * hh - lh * lh, hh * kk - hk * hk)
  (bc, ca, ab) = (lh * hk - hh * kl, hk * kl - kk * lh, kl * lh - ll * hk)
  determinant = hh * aa + hk * ab + lh * ca
  if not (hh > 0.0 and cc > 0.0 and determinant > 0.0) { return none }

  Cell {
    a: 0.5 * wavelength * (aa / determinant).sqrt(),
    b: 0.5 * wavelength * (bb / determinant).sqrt(),
    c: 0.5 * wavelength * (cc / determinant).sqrt(),
    alpha: (hh * determinant).sqrt().atan2(bc).to_degrees(),
    beta: (kk * determinant).sqrt().atan2(ca).to_degrees(),
    gamma: (ll * determinant).sqrt().atan2(ab).to_degrees(),
  }
}

// Returns a line's Bragg 2θ in degrees, or none if its planes are too close together to diffract.
// Exactly 0° and 180° are left out too, since the angle has no derivative there.
pub fn Metric.two_theta(self, line: Line) -> T? {
  sine = @sine_squared(line).sqrt()
  if 0.0 < sine.real() < 1.0 { sine.asin() * (360.0 / pi) } else { none }
}

// This is linear in the metric, so for a change in one, it gives the change in the line's sin²θ.
pub fn Metric.sine_squared(self, line: Line) -> T {
  (h, k, l) = (F64(line.h), F64(line.k), F64(line.l))
  @hh * (h * h) + @kk * (k * k) + @ll * (l * l) + @kl * (k * l) + @lh * (l * h) + @hk * (h * k)
}

// How far sin²θ moves for each degree that 2θ does, at a 2θ that's given in radians.
pub fn sine_squared_per_degree(radians: F64) -> F64 { 0.5 * radians.sin() * (pi / 180.0) }

// The inverse of that, for a 2θ in degrees, times `stretch`. Dividing would round differently.
pub fn degrees_per_sine_squared(degrees: F64, stretch: F64) -> F64 {
  stretch * (360.0 / pi) / sine_of(degrees)
}

// How the metric's coefficients change, for a relative change in the cell along each direction.
pub fn tangents(cell: Cell, wavelength: F64, directions: [Cell]) -> List<Metric<F64>> {
  claim result.size == directions.size

  metric = sloped_metric_of(cell, wavelength)
  directions.map(direction => Metric {
    hh: slope_along(direction, metric.hh),
    kk: slope_along(direction, metric.kk),
    ll: slope_along(direction, metric.ll),
    kl: slope_along(direction, metric.kl),
    lh: slope_along(direction, metric.lh),
    hk: slope_along(direction, metric.hk),
  })
}

// The ways in which a metric may move, if it isn't kept to a curved surface. Its coefficients are
// tied as the cell's parameters are, but γ = 120° ties hk to hh too.
pub fn flat_directions(system: System, directions: [Cell]) -> List<Metric<F64>> {
  claim result.size == directions.size

  directions.map(along => {
    hk = if system == :hexagonal { along.a } else { along.gamma }
    Metric { hh: along.a, kk: along.b, ll: along.c, kl: along.alpha, lh: along.beta, hk }
  })
}
