// Student's t distribution.

must only panic explicitly

import math { pi }

// Returns the chance of a value at least as far from 0 as `t`, on either side. It sums the finite
// series of Abramowitz and Stegun, 26.7.3 and 26.7.4, so its error is absolute, at about 1e-13.
pub fn tail(t: F64, degrees_of_freedom: Size) -> F64 {
  require degrees_of_freedom >= 1

  angle = t.abs().atan2(F64(degrees_of_freedom).sqrt())
  (sine, cosine) = (angle.sin(), angle.cos())
  is_even = degrees_of_freedom % 2 == 0

  // Each term is a multiple of a power of the cosine.
  var total = 0.0, term = if is_even { 1.0 } else { cosine }
  for power in degrees_of_freedom % 2..degrees_of_freedom - 1 by 2 {
    total += term
    term *= cosine * cosine * F64(power + 1) / F64(power + 2)
  }

  1.0 - if is_even { sine * total } else { (angle + sine * total) * 2.0 / pi }
}
