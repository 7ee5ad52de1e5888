# unitcell
Refines a unit cell against the indexed lines of a powder pattern, by Marquardt's damped least squares. It keeps the crystal system's ties exact, estimates the errors, and rejects lines that disagree with the rest.

Add it to your project with `stet add DIR lab/unitcell`, where DIR is this folder.

```stet
import lab/unitcell { Cell, Line }

fn main() {
  start = Cell { a: 4.9, b: 4.9, c: 5.4, alpha: 90.0, beta: 90.0, gamma: 120.0 }
  lines = [
    Line { h: 1, k: 0, l: 0, two_theta: 20.860 },
    Line { h: 1, k: 0, l: 1, two_theta: 26.645 },
    Line { h: 1, k: 1, l: 0, two_theta: 36.543 },
    Line { h: 1, k: 0, l: 2, two_theta: 39.472, weight: 0.5 },
    Line { h: 1, k: 1, l: 2, two_theta: 50.142 },
  ]

  refined = unitcell.refine(:hexagonal, start, 1.5406, lines)
  Console.print("a = {refined.cell.a.to_fixed(3)}, c = {refined.cell.c.to_fixed(3)}")
  for position in refined.outliers { Console.print("rejected {lines[position]}") }
}
```
That prints `a = 4.914, c = 5.404`. demo/main.stet is a longer program, with a misindexed line.

## What goes in
`refine(system, start, wavelength, lines, options)` takes angles in degrees, and lengths in the wavelength's unit. A line's weight is usually 1/σ² of its 2θ, and only the weights' ratios matter. It's 1 by default, and 0 leaves a line out of the fit. The starting cell has to have its system's ties already.

| System | Ties |
|-|-|
| `:cubic` | a = b = c, and all angles are 90° |
| `:tetragonal` | a = b, and all angles are 90° |
| `:orthorhombic` | all angles are 90° |
| `:hexagonal` | a = b, α = β = 90° and γ = 120° |
| `:rhombohedral` | a = b = c and α = β = γ |
| `:monoclinic` | α = γ = 90° |
| `:triclinic` | none |

The options are `unitcell.Options { max_steps: 500, reject_outliers: true }` by default.

## What comes out
| Field | What it holds |
|-|-|
| `cell` | The refined cell |
| `errors` | Each parameter's standard error, from the scatter of the lines. It's none if there are only as many lines as free parameters |
| `residuals` | Each line's measured 2θ less its calculated one. It's none for a line that was left out and can't diffract in the refined cell |
| `outliers` | The positions of the rejected lines, counting from 0 |
| `misfit`, `starting_misfit` | The sum of weight × residual² over the lines that were kept |
| `steps` | Each trial step of the fit to those lines: `:accepted` or `:reverted`, its damping, and the cell and misfit that it left |

Otherwise it fails with a `unitcell.Failure`, which prints as a sentence:
- `:zero_indices(i)`, `:bad_angle(i)` or `:bad_weight(i)` for a bad line, and `:out_of_reach(i)` for one that can't diffract in the starting cell.
- `:bad_wavelength`, `:impossible_cell` or `:broken_ties`.
- `:undetermined` if the lines don't fix every free parameter, as when they're all h k 0.
- `:not_converged` if no best cell was found.

## Outliers
A line is rejected if it lies too far from where a fit of the others predicts it, by Student's t. One or two good patterns in a hundred lose a line by chance. At most one line is rejected for every three beyond the number of free parameters. If more than that are bad they can all be missed, so look at the residuals too. And bad lines that agree with one another, and outweigh all the rest, can be kept in place of a good one.

The search takes time in proportion to the square of the number of lines: about 10 ms for 100 triclinic lines, a second for 1,000 and over a minute for 10,000. With `reject_outliers: false`, 10,000 take about 20 ms.

## What's proved
- Every trial step is accepted or reverted before the next begins. The types enforce that.
- A reverted step leaves the cell and the misfit exactly as they were, and an accepted one lowers the misfit. The refined cell is where the steps end, and never fits the kept lines worse than the starting cell does.
- The system's ties hold exactly after every step, and in the refined cell.
- A call with a line whose indices are all zero fails.
- The misfit and the residuals are calculated from the refined cell, and the misfit leaves out no weighted line but the listed outliers. The formulas for them are only tested.
- Every call ends, and no index or count goes out of range. A few internal assumptions are checked at run time, and would panic if they were wrong.

## What's only tested
Angles, misfits and derivatives are compared with a separate model that builds the cell from vectors. Tests also cover that good input succeeds and reaches the minimum in all seven systems, that the errors match the spread of simulated refinements, which lines are rejected, and the other failures.
