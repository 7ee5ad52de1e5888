// The linear equations that stand for a pattern's lines near one cell.

must only panic explicitly

import ./alignment { Corrections }
import ./cell { Cell }
import ./columns { Columns }
import ./constraints { Constraints }
import ./geometry { sine_of, slope_along }
import ./least_squares { Problem, Row, Unknowns }
import ./metric { degrees_per_sine_squared, sloped_metric_of }
import ./pattern { Pattern }

// What one line asks of a small step: slopes · step = residual. Both sides are multiplied by the
// square root of its weight. `held_slopes` is the total size of the slopes that the cell's held
// parameters would have had.
pub data Equation { line: Size, slopes: Row, residual: F64, held_slopes: F64 = 0.0 }

// How far the line could move for a like change in every parameter. Rounding is in proportion to
// that, since the held parameters go into its angle too.
pub fn Equation.sensitivity(self) -> F64 { @slopes.sum(slope => slope.abs()) + @held_slopes }

// Returns the fitted lines' equations, for a cell that has a misfit.
pub fn equations_of(
  pattern: Pattern,
  cell: Cell,
  corrections: Corrections,
  constraints: Constraints,
) -> List<Equation> {
  claim every equation in result { pattern.has_fitted_line(equation.line) }

  metric = sloped_metric_of(cell, pattern.wavelength)
  shift = pattern.alignment.shift(corrections)
  columns = Columns(constraints, pattern.alignment)
  held_directions = constraints.held_directions()

  var equations = List<Equation>()
  equations.reserve(pattern.lines.size)
  for position, line in pattern.lines {
    if not line.is_fitted() { continue }
    angle = metric.two_theta(line) else panic("a cell with a misfit gives each line an angle")
    scale = line.weight.sqrt()
    stretched = scale * shift.stretch(angle.v)
    var slopes = columns.cell_slopes(angle, stretched)
    columns.put_correction_slopes(edit slopes, angle.v, scale)
    equations.push(Equation {
      line: position,
      slopes,
      residual: scale * shift.residual(line.two_theta, angle.v),
      held_slopes: stretched * held_directions.sum(held => slope_along(held, angle).abs()),
    })
  }

  equations
}

// Returns like equations for the given corrections, but linearized about the lines' measured angles
// and not their calculated ones. Since sin²θ is linear in the metric, these hold for a long step
// too, so long as it brings the lines to where they were read.
pub fn measured_equations_of(
  pattern: Pattern,
  cell: Cell,
  constraints: Constraints,
) -> List<Equation> {
  claim every equation in result { pattern.has_fitted_line(equation.line) }

  metric = sloped_metric_of(cell, pattern.wavelength)
  shift = pattern.alignment.shift(pattern.alignment.given())
  columns = Columns(constraints, pattern.alignment)

  var equations = List<Equation>()
  for position, line in pattern.lines {
    if not line.is_fitted() { continue }

    // The shift depends on the Bragg angle, but so weakly that each pass gains a digit.
    var bragg = line.two_theta
    for _ in 0..3 { bragg = shift.removed_from(line.two_theta, bragg) }

    scale = line.weight.sqrt()
    to_degrees = degrees_per_sine_squared(bragg, shift.stretch(bragg))
    excess = (metric.sine_squared(line) - sine_of(0.5 * bragg).powi(2)) * (scale * to_degrees)
    var slopes = columns.cell_slopes(excess)
    columns.put_correction_slopes(edit slopes, bragg, scale)
    equations.push(Equation { line: position, slopes, residual: -excess.v })
  }

  equations
}

// Some lines' equations, and the least-squares problem that they make.
pub data Linearized { equations: List<Equation>, problem: Problem }

pub fn Linearized.of(take equations: List<Equation>, unknowns: Unknowns) -> Linearized {
  problem = problem_of(equations, unknowns)
  Linearized { equations, problem }
}

pub fn problem_of(equations: [Equation], unknowns: Unknowns) -> Problem {
  var problem = Problem.new(unknowns)
  for equation in equations { problem.add(equation.slopes, equation.residual) }
  problem
}
