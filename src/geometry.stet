// The trigonometry that a cell's metric and its volume share, for floats or for dual numbers.

must only panic explicitly

import math { pi }
import extra/dual { Dual, Elementary }
import ./cell { Cell }
import ./least_squares { dot }

// A number with its derivatives, with respect to a relative change in each of a cell's parameters.
pub type Sloped = Dual<F64, 6>

pub fn parameters_of(cell: Cell) -> [F64; 6] {
  [cell.a, cell.b, cell.c, cell.alpha, cell.beta, cell.gamma]
}

// Whatever is worked out from these carries its own derivatives.
pub fn sloped_parameters_of(cell: Cell) -> [Sloped; 6] {
  var parameters = Dual.variables([1.0; 6])
  for i, parameter in parameters_of(cell) { parameters[i] *= parameter }
  parameters
}

// How a quantity changes, for a relative change in the parameters that move in this direction.
pub fn slope_along(direction: Cell, quantity: Sloped) -> F64 {
  dot(quantity.d, parameters_of(direction))
}

pub fn sine_of<T: Elementary>(degrees: T) -> T { (degrees * (pi / 180.0)).sin() }

// With σ for half the sum of a cell's angles, these are the sines of σ − α, σ − β, σ − γ and σ. The
// usual formulas, in cosines, lose most of their digits in a flat cell or a sharp one, such as a
// polytype's on rhombohedral axes.
pub data HalfAngleSines<T: Elementary> { p: T, q: T, r: T, s: T }

pub inline fn half_angle_sines<T: Elementary>(alpha: T, beta: T, gamma: T) -> HalfAngleSines<T> {
  half = (alpha + beta + gamma) * 0.5
  HalfAngleSines {
    p: sine_of(half - alpha),
    q: sine_of(half - beta),
    r: sine_of(half - gamma),
    s: sine_of(half),
  }
}

// The product is (V / 2abc)², where V is the cell's volume. It can underflow in a very sharp cell,
// so `times` goes in first.
pub inline fn HalfAngleSines.product(self, times: F64 = 1.0) -> T { @p * times * @q * @r * @s }
