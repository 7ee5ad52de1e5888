// The linear equations that stand for a pattern's lines near one cell.

must only panic explicitly

import math { pi }
import ./alignment { Corrections }
import ./cell { Cell }
import ./constraints { Constraints }
import ./geometry { Sloped, sine_of, slope_along }
import ./least_squares { Problem, Row, Unknowns, zeros }
import ./line { Line }
import ./metric { sloped_metric_of }
import ./pattern { Pattern }

// What one line asks of a small step: slopes · step = residual. Both sides are multiplied by the
// square root of its weight. `held_slopes` is the total size of the slopes that the cell's held
// parameters would have had.
pub data Equation { line: Size, slopes: Row, residual: F64, held_slopes: F64 = 0.0 }

// How far the line could move for a like change in every parameter. Rounding is in proportion to
// that, since the held parameters go into its angle too.
pub fn Equation.sensitivity(self) -> F64 { @slopes.sum(slope => slope.abs()) + @held_slopes }

// Returns the fitted lines' equations, for a cell that has a misfit. There's a slope for each of
// the cell's free parameters. It's with respect to a relative change, which makes the slopes alike
// in size whatever the unit of length. Then there's one for each refined correction.
pub fn equations_of(
  pattern: Pattern,
  cell: Cell,
  corrections: Corrections,
  constraints: Constraints,
) -> List<Equation> {
  claim every equation in result { pattern.has_fitted_line(equation.line) }

  metric = sloped_metric_of(cell, pattern.wavelength)
  shift = pattern.alignment.shift(corrections)
  directions = constraints.directions()
  held_directions = constraints.held_directions()

  var equations = List<Equation>()
  equations.reserve(pattern.lines.size)
  for position, line in pattern.lines {
    if not line.is_fitted() { continue }
    angle = metric.two_theta(line) else panic("a cell with a misfit gives each line an angle")
    scale = line.weight.sqrt()
    stretched = scale * shift.stretch(angle.v)
    var slopes = zeros
    for i, direction in directions { slopes[i] = stretched * slope_along(direction, angle) }

    pattern.alignment.put_slopes(edit slopes, directions.size, angle.v, scale)
    equations.push(Equation {
      line: position,
      slopes,
      residual: scale * shift.residual(line.two_theta, angle.v),
      held_slopes: stretched * held_directions.sum(held => slope_along(held, angle).abs()),
    })
  }

  equations
}

// Returns like equations for the given corrections, but linearized about the lines' measured angles
// and not their calculated ones. Since sin²θ is linear in the metric, these hold for a long step
// too, so long as it brings the lines to where they were read.
pub fn measured_equations_of(
  pattern: Pattern,
  cell: Cell,
  constraints: Constraints,
) -> List<Equation> {
  claim every equation in result { pattern.has_fitted_line(equation.line) }

  metric = sloped_metric_of(cell, pattern.wavelength)
  shift = pattern.alignment.shift(pattern.alignment.given())
  directions = constraints.directions()

  var equations = List<Equation>()
  for position, line in pattern.lines {
    if not line.is_fitted() { continue }

    // The shift depends on the Bragg angle, but so weakly that each pass gains a digit.
    var bragg = line.two_theta
    for _ in 0..3 { bragg = shift.removed_from(line.two_theta, bragg) }

    scale = line.weight.sqrt()
    to_degrees = shift.stretch(bragg) * (360.0 / pi) / sine_of(bragg)
    excess = (metric.sine_squared(line) - sine_of(0.5 * bragg).powi(2)) * (scale * to_degrees)
    var slopes = slopes_along(directions, excess)
    pattern.alignment.put_slopes(edit slopes, directions.size, bragg, scale)
    equations.push(Equation { line: position, slopes, residual: -excess.v })
  }

  equations
}

// Where a cell puts a line, as sin²θ, with a slope for each of its free parameters. Unlike the
// angle, that goes smoothly on past 1, where the line is out of reach.
pub data Prediction { sine_squared: F64, slopes: Row }

pub fn prediction_of(
  pattern: Pattern,
  line: Line,
  cell: Cell,
  constraints: Constraints,
) -> Prediction {
  sine_squared = sloped_metric_of(cell, pattern.wavelength).sine_squared(line)
  Prediction {
    sine_squared: sine_squared.v,
    slopes: slopes_along(constraints.directions(), sine_squared),
  }
}

// Turns a slope for each of the cell's six parameters into one for each direction.
pub fn slopes_along(directions: [Cell], quantity: Sloped) -> Row {
  require directions.size <= 6

  var slopes = zeros
  for i, direction in directions { slopes[i] = slope_along(direction, quantity) }
  slopes
}

// Some lines' equations, and the least-squares problem that they make.
pub data Linearized { equations: List<Equation>, problem: Problem }

pub fn Linearized.of(take equations: List<Equation>, unknowns: Unknowns) -> Linearized {
  problem = problem_of(equations, unknowns)
  Linearized { equations, problem }
}

pub fn problem_of(equations: [Equation], unknowns: Unknowns) -> Problem {
  var problem = Problem.new(unknowns)
  for equation in equations { problem.add(equation.slopes, equation.residual) }
  problem
}
