// Refines quartz against a simulated pattern, in which the 2 0 2 line was misindexed as 1 0 3.

import unitcell { Cell, Line }

// Cu Kα1, in ångströms.
const wavelength = 1.5406

const lines: List<Line> = [
  Line { h: 1, k: 0, l: 0, two_theta: 20.860 },
  Line { h: 1, k: 0, l: 1, two_theta: 26.645 },
  Line { h: 1, k: 1, l: 0, two_theta: 36.543 },
  Line { h: 1, k: 0, l: 2, two_theta: 39.472 },
  Line { h: 1, k: 1, l: 1, two_theta: 40.291 },
  Line { h: 2, k: 0, l: 0, two_theta: 42.452 },
  Line { h: 2, k: 0, l: 1, two_theta: 45.804 },
  Line { h: 1, k: 1, l: 2, two_theta: 50.142 },
  Line { h: 1, k: 0, l: 3, two_theta: 54.875 },
  Line { h: 2, k: 1, l: 1, two_theta: 59.964 },
  Line { h: 1, k: 1, l: 3, two_theta: 64.041 },
  Line { h: 2, k: 1, l: 2, two_theta: 67.745 },
  Line { h: 3, k: 0, l: 1, two_theta: 68.318 },
  Line { h: 1, k: 0, l: 4, two_theta: 73.464 },
]

fn main() {
  start = Cell { a: 4.9, b: 4.9, c: 5.4, alpha: 90.0, beta: 90.0, gamma: 120.0 }
  refined = unitcell.refine(:hexagonal, start, wavelength, lines)

  Console.print("starting misfit {refined.starting_misfit.to_fixed(6)}")
  for step in refined.steps {
    Console.print("{step.outcome}, misfit {step.misfit.to_fixed(6)}")
  }

  Console.print("\nh k l      2θ  residual")
  for position, line in lines {
    residual = refined.residuals[position].map(degrees => degrees.to_fixed(3)) else "none"
    remark = if refined.outliers.has(position) { "  rejected" } else { "" }
    Console.print(
      "{line.h} {line.k} {line.l}  {line.two_theta.to_fixed(3)}  {residual.pad_start(8)}{remark}"
    )
  }

  errors = refined.errors else panic("there are more lines than free parameters")
  Console.print("\na = {refined.cell.a.to_fixed(4)} ± {errors.a.to_fixed(4)} Å")
  Console.print("c = {refined.cell.c.to_fixed(4)} ± {errors.c.to_fixed(4)} Å")
}
