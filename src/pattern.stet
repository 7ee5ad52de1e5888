// The measured lines, and how well a given cell fits them.

must only panic explicitly

import ./alignment { Alignment, Corrections, Shift, aligned }
import ./cell { Cell }
import ./line { Line, are_finite }
import ./metric { Metric, metric_of }

pub data Pattern { wavelength: F64, lines: List<Line>, alignment: Alignment = aligned }

pub spec fn Pattern.has_fitted_line(self, position: Int) -> Bool {
  0 <= position < @lines.size and @lines[position].weight > 0.0
}

// Returns the pattern with no weight on the lines at these positions.
pub fn Pattern.without(self, left_out: [Size]) -> Pattern {
  claim identical(result.wavelength, @wavelength) and result.lines.size == @lines.size
  claim identical(result.alignment, @alignment)
  claim every position, line in @lines {
    identical(
      result.lines[position],
      if left_out.has(position) { Line { ..line, weight: 0.0 } } else { line },
    )
  }

  positions = Set.of(left_out)
  var lines = copy @lines
  for position, edit line in lines {
    if positions.has(position) { line.weight = 0.0 }
  }

  Pattern { wavelength: @wavelength, lines, alignment: @alignment }
}

pub fn Pattern.metric(self, cell: Cell) -> Metric<F64> { metric_of(cell, @wavelength) }

// Returns each line's measured angle less its calculated one, or none where the cell gives it none.
pub fn Pattern.residuals(self, cell: Cell, corrections: Corrections) -> List<F64?> {
  claim result.size == @lines.size

  metric = @metric(cell)
  shift = @alignment.shift(corrections)
  @lines.map(line => metric.two_theta(line).map(angle => shift.residual(line.two_theta, angle)))
}

// Returns the sum of weight × residual², or none if a fitted line has no angle, because it's out of
// reach or the corrections aren't numbers.
pub fn Pattern.misfit(self, cell: Cell, corrections: Corrections) -> F64? {
  misfit_of(@metric(cell), @alignment.shift(corrections), @lines)
}

pub fn misfit_of(metric: Metric<F64>, shift: Shift, lines: [Line]) -> F64? {
  claim if are_finite(lines) and result is some(misfit) { misfit >= 0.0 }

  var total = 0.0
  for line in lines {
    invariant if are_finite(lines) { total >= 0.0 }

    if not line.is_fitted() { continue }
    angle = try metric.two_theta(line)
    residual = shift.residual(line.two_theta, angle)
    if residual.is_nan() { return none }
    prove if are_finite(lines) { line.weight.is_finite() }
    prove if are_finite(lines) { line.weight * residual * residual >= 0.0 }
    total += line.weight * residual * residual
  }

  total
}
