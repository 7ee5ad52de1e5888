// One measured line of a powder pattern.

must only panic explicitly

// An indexed peak. Its angle is in degrees, and its weight is usually 1/σ² of that angle. A line
// of weight 0 takes no part in the fit.
pub data Line { h: Int, k: Int, l: Int, two_theta: F64, weight: F64 = 1.0 }

pub fn Line.is_fitted(self) -> Bool { @weight > 0.0 }

// What it takes for a misfit to be a number, and not a NaN.
pub spec fn are_finite(lines: [Line]) -> Bool {
  every line in lines { line.two_theta.is_finite() and line.weight.is_finite() }
}
