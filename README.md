# unitcell
This Stet package finds the unit cell that best fits a powder diffraction pattern whose peaks you have indexed. You give it the crystal system, a rough cell, the wavelength and the lines. It returns the refined cell with its errors, each line's residual, and any lines that it rejected because they disagree with the rest.

It uses Marquardt's damped least squares, and keeps the crystal system's ties exact, such as a = b in a hexagonal cell. It can also correct for a zero offset and the specimen's height, and hold any parameter at a known value.

## Refining a cell
Add the package to your project with `stet add DIR lab/unitcell`, where DIR is this folder. Then save this program, which refines quartz, as src/main.stet, and run it with `stet run`.

```stet
import lab/unitcell { Cell, Line }

fn main() {
  start = Cell { a: 4.9, b: 4.9, c: 5.4, alpha: 90.0, beta: 90.0, gamma: 120.0 }
  lines = [
    Line { h: 1, k: 0, l: 0, two_theta: 20.860 },
    Line { h: 1, k: 0, l: 1, two_theta: 26.645 },
    Line { h: 1, k: 1, l: 0, two_theta: 36.543 },
    Line { h: 1, k: 0, l: 2, two_theta: 39.472, weight: 0.5 },
    Line { h: 2, k: 0, l: 0, two_theta: 42.952 },  // This one is misread by 0.5°.
    Line { h: 1, k: 1, l: 2, two_theta: 50.142 },
  ]

  refined = unitcell.refine(:hexagonal, start, 1.5406, lines)
  Console.print("a = {refined.cell.a.to_fixed(4)}, c = {refined.cell.c.to_fixed(4)}")
  if refined.errors is some(errors) {
    Console.print("their errors are {errors.a.to_fixed(4)} and {errors.c.to_fixed(4)}")
  }

  for position in refined.outliers {
    Console.print("rejected the line at {lines[position].two_theta}°")
  }
}
```
It prints:
```text
a = 4.9137, c = 5.4043
their errors are 0.0003 and 0.0005
rejected the line at 42.952°
```
For a longer example, which also prints the steps and the residuals, run `stet run demo/main.stet` in this folder.

### What comes out
`refine` returns a `unitcell.Refinement`.

| Field | What it holds |
|-|-|
| `cell` | The refined cell |
| `errors` | Each parameter's standard error, from the scatter of the lines. A held one's is 0. They're none if there are only as many lines as free parameters |
| `corrections`, `correction_errors` | The `offset` and the `height`, and their standard errors. One that's held or left out has an error of 0. The cell's errors allow for those that are refined |
| `volume()`, `volume_error` | The cell's volume, and its standard error, which allows for the ties and all correlations. If `errors` is none, so are this and `correction_errors` |
| `residuals` | Each line's measured 2θ less its calculated one, which includes the corrections. It's none for a line that was left out and can't diffract in the refined cell |
| `outliers` | The positions of the rejected lines, counting from 0 |
| `misfit`, `starting_misfit` | The sum of weight × residual² over the lines that were kept |
| `steps` | Each trial step of the fit to those lines: `:accepted` or `:reverted`, its damping, and the cell, corrections and misfit that it left |

### What goes in
The full call is `refine(system, start, wavelength, lines, options, alignment, held)`, and you can leave out the last three. Angles are in degrees, and lengths are in the wavelength's unit.

Each line has its indices, its measured 2θ and a weight. The weight is usually 1/σ² of that angle, and only the weights' ratios matter. It's 1 by default, and 0 leaves the line out of the fit. [List each peak only once](#the-lines-that-you-give).

The starting cell has to have its system's ties already.

| System | Ties |
|-|-|
| `:cubic` | a = b = c, and all angles are 90° |
| `:tetragonal` | a = b, and all angles are 90° |
| `:orthorhombic` | all angles are 90° |
| `:hexagonal` | a = b, α = β = 90° and γ = 120° |
| `:rhombohedral` | a = b = c and α = β = γ |
| `:monoclinic` | α = γ = 90° |
| `:triclinic` | none |

The options are `unitcell.Options { max_steps: 500, reject_outliers: true }` by default. A `max_steps` that's too low fails the call, and never changes its answer.

### When it fails
A call can fail with a `unitcell.Failure`, which prints as a sentence. Below, `i` is a line's position, counting from 0.

| Failure | What it means |
|-|-|
| `:zero_indices(i)` | The line's indices are all zero |
| `:bad_angle(i)` | Its 2θ isn't between 0° and 180° |
| `:bad_weight(i)` | Its weight is neither 0 nor from 1e-100 to 1e100 |
| `:out_of_reach(i)` | It has a weight, and can't diffract in the starting cell |
| `:bad_wavelength` | The wavelength isn't positive and finite |
| `:impossible_cell` | The starting cell doesn't enclose a volume |
| `:broken_ties` | The starting cell doesn't have its system's ties |
| `:undetermined` | The lines don't fix every free parameter, as when they're all h k 0 and c isn't held, or when they share one Bragg angle and a correction is refined |
| `:not_converged` | No cell fits best, as when the lines would need an infinite length, or the fit ran out of steps |

### Outliers
A line is rejected if it lies too far from where a fit of the others predicts it, by Student's t. That fit holds and refines the same things as yours. At most one line is rejected for every three beyond the number of free parameters.

Within that count, a line that the others plainly miss is rejected, so long as they're good and enough to check one another. You then get the answer that a weight of 0 on it would give. [Some bad lines can still be missed](#the-search-for-outliers).

## Correcting the zero offset and the specimen's height
A zero error of 0.05°, or a specimen that's 0.1 mm high, can bias a cell by several times its errors. To correct for them, pass an `Alignment`.

```stet
import lab/unitcell { Alignment, Cell, Line }

fn main() {
  start = Cell { a: 5.42, b: 5.42, c: 5.42, alpha: 90.0, beta: 90.0, gamma: 90.0 }
  lines = [
    Line { h: 1, k: 1, l: 1, two_theta: 28.524 },
    Line { h: 2, k: 2, l: 0, two_theta: 47.380 },
    Line { h: 3, k: 1, l: 1, two_theta: 56.203 },
    Line { h: 4, k: 0, l: 0, two_theta: 69.206 },
    Line { h: 3, k: 3, l: 1, two_theta: 76.455 },
    Line { h: 4, k: 2, l: 2, two_theta: 88.104 },
    Line { h: 5, k: 1, l: 1, two_theta: 95.030 },
    Line { h: 4, k: 4, l: 0, two_theta: 106.782 },
  ]

  alignment = Alignment(offset: :refined(0.0))
  refined = unitcell.refine(:cubic, start, 1.5406, lines, alignment: alignment)
  if refined.correction_errors is some(errors) {
    Console.print("z = {refined.corrections.offset.to_fixed(4)} ± {errors.offset.to_fixed(4)}")
  }

  if refined.volume_error is some(error) {
    Console.print("V = {refined.volume().to_fixed(3)} ± {error.to_fixed(3)}")
  }
}
```
That prints `z = 0.0821 ± 0.0018` and `V = 160.213 ± 0.009`. With no correction, the volume would be 159.836 ± 0.063.

A line's calculated angle is then its Bragg 2θ + z + (360/π) × (s/R) × cos θ, in degrees. Whether it can diffract still depends on the cell alone.

| Argument | What it is | What's allowed | Otherwise |
|-|-|-|-|
| `offset` | z, in degrees | From −10 to 10 | `:bad_offset` |
| `radius` | R, the goniometer's radius. Only a height needs it | Positive and finite | `:bad_radius` |
| `height` | s, how far the specimen is too high, in the radius's unit | At most a tenth of the radius, either way | `:bad_height` |

Each correction is left out, which makes it 0, or is `:held(value)`, or is `:refined(value)` from there, as in `Alignment(offset: :held(0.02), height: :refined(0.0), radius: 240.0)`. It's `Alignment(…)` that refuses a bad value, with a `unitcell.BadAlignment`. Refined values may pass the limits. Each refined correction counts as a free parameter.

## Holding parameters
`held` names any of `:a`, `:b`, `:c`, `:alpha`, `:beta` and `:gamma`. Each keeps its starting value exactly, and has an error of 0. The rest of the cell, and any refined corrections, are fitted around it. So a textured specimen that shows only h k 0 lines can be refined if its c is known, by `refine(:hexagonal, start, wavelength, lines, held: [:c])`.

Holding a parameter holds those that are tied to it, so `[:a]` holds all of a cubic cell. Naming an angle that the system fixes changes nothing. Only what's still refined counts as a free parameter, and the errors, the volume's too, take the held values as exact.

All six may be held. If no correction is refined either, the call takes no step, and still gives the misfit, residuals and outliers. It needs at least one line with a weight.

### Measuring the offset with a standard
Start from the standard's certified cell, hold all of it, and refine the offset.

```stet
import lab/unitcell { Alignment, Cell, Line, Parameter }

fn main() {
  a = 5.431144
  certified = Cell { a, b: a, c: a, alpha: 90.0, beta: 90.0, gamma: 90.0 }
  lines = [
    Line { h: 1, k: 1, l: 1, two_theta: 28.524 },
    Line { h: 2, k: 2, l: 0, two_theta: 47.380 },
    Line { h: 3, k: 1, l: 1, two_theta: 56.203 },
    Line { h: 4, k: 0, l: 0, two_theta: 69.206 },
    Line { h: 3, k: 3, l: 1, two_theta: 76.455 },
    Line { h: 4, k: 2, l: 2, two_theta: 88.104 },
    Line { h: 5, k: 1, l: 1, two_theta: 95.030 },
    Line { h: 4, k: 4, l: 0, two_theta: 106.782 },
  ]

  alignment = Alignment(offset: :refined(0.0))
  standard =
    unitcell.refine(:cubic, certified, 1.5406, lines, alignment: alignment, held: Parameter.all)
  if standard.correction_errors is some(errors) {
    Console.print("z = {standard.corrections.offset.to_fixed(4)} ± {errors.offset.to_fixed(4)}")
  }
}
```
That prints `z = 0.0805 ± 0.0007`. Then refine your own specimen with `Alignment(offset: :held(standard.corrections.offset))`.

## Limits
### The lines that you give
**A peak that's listed twice counts as two readings,** as silicon's 5 1 1 and 3 3 3 might be. That makes the errors too small, and good lines look like outliers. With four of its peaks listed twice, a good quartz pattern loses a line 7% of the time, against 1.3%. List each peak once, or give its other indices a weight of 0.

**A bad line that alone fixes a parameter is kept, and gives a wrong value with a small error.** No other line can check it, and its residual is 0. With five h k 0 lines of quartz, a 1 0 2 that's misread by 0.5° gives c = 5.3140 ± 0.0005, in place of 5.4044 ± 0.0005. Give each parameter at least three lines that depend on it, or hold it at a value that you know.

**Rounding can hide a best cell that exists,** and the call then fails with `:not_converged`. That can happen if the weights differ by a factor of about 1e8 or more, or if a heavy, misindexed line that's kept makes that cell all but flat. Check the heavy lines, and make the weights more even.

### The starting cell
**A good line at a high angle can be out of reach of a start that's too small.** One at 170° fails a start that's 0.4% too small. Start from a slightly larger cell, or refine first with a weight of 0 on that line.

**If you refine a correction or hold a parameter, a wild start may give only a local best,** which is a fit that no small change improves. A well-spread pattern reaches its best fit from a cell that's 2% out and corrections of 0, if each truly shifts the lines by up to 0.5°. If your start may be further out, try several, and compare their misfits.

### The search for outliers
Look at the residuals and at the rejected lines. If you know that a line is bad, give it a weight of 0. To choose all the lines yourself, set `reject_outliers: false`.
- One or two good patterns in a hundred lose a line by chance, and now and then several.
- If more lines are bad than may be rejected, they can all be missed. With just that many, in a pattern of 7 to 21 lines, some are missed up to one time in ten.
- Bad lines that agree with one another, and together outweigh the rest, can be kept, even in place of a good one.
- If only two lines fix a parameter and they disagree, both are kept. If one is so far out that no cell could explain it, other bad lines can be missed too.
- If the rest would fit about as well without some other line, that one may be rejected in place of the bad one.
- No line is rejected on the word of a fit that doesn't converge, and a local best can mislead the search.

### Corrections
**Refining both corrections together gives large errors,** since they shift the lines almost alike. For nine quartz lines, the height's error grows from 0.004 mm to 0.28 mm, and a's grows 14 times. If you can, [measure the offset with a standard](#measuring-the-offset-with-a-standard), and hold it.

**Lines that barely fix the corrections can give absurd values,** with errors to match, or fail with `:not_converged`. A few lines over a narrow range are like that. Add lines at other angles, or hold the corrections.

**A line that the corrections take below 0° or past 180° may lead to only a local best,** if it's kept. Check the corrections, or give the line a weight of 0.

### Held parameters
**Held values that are far from the truth can leave no best cell,** and the call then fails with `:not_converged`. Check them, or hold fewer.

The next three limits apply only if you hold a parameter of a rhombohedral, monoclinic or triclinic cell.

**Lines that need a held parameter to fix the cell may give only a local best, even from a close start.** They aren't well spread, and the errors don't cover the other cell. One triclinic pattern gives α = 90.93 ± 0.51, though α = 88.80 has about a third of the misfit. Nor can such lines settle which cell is right: the one that fits best may not be the true one, and h k 0 lines fit β and 180° − β equally well.

To tell whether your lines are like that, make the same call with nothing held. If they are, it fails with `:undetermined`. Then add lines of the kinds that are missing until it succeeds, as one 0 1 1 line does for that pattern, or hold the doubtful angle at a value that you know. If you can do neither, refine from several starts, with each free angle on both sides of 90°, and treat every cell that fits as possible.

**Such lines can also fit best at an angle where they don't fix it.** With a and c held, h k 0 lines measure a sin β, and if they need more than the held a, they fit best at β = 90°. If the kept lines are like that, the call fails with `:undetermined`. Hold that angle as well, as by starting from β = 90° with `held: [:a, :c, :beta]`.

**A pattern in which one line carries nearly all the weight isn't well spread either,** and may give only a local best. Make the weights more even, or try several starts.

### Speed
The search for outliers takes time in proportion to the square of the number of lines: about 10 ms for 100 triclinic lines, a second for 1,000 and over a minute for 10,000. For so many, set `reject_outliers: false`, and 10,000 take about 20 ms.

Holding a parameter of a rhombohedral, monoclinic or triclinic cell can double those times. Lines that fit best at an angle where they don't fix it take about twice as long to fail as others do to succeed. With several angles free, add up to a second for each 1,000 lines.

## What's proved
The steps:
- Every trial step is accepted or reverted before the next begins. The types enforce that.
- A reverted step leaves the cell, the corrections and the misfit exactly as they were, and an accepted one lowers the misfit.
- The refined cell and corrections are where the steps end, and never fit the kept lines worse than the starting ones do.
- Every call ends, with no index out of range, and reports no more than `max_steps` steps. With no free parameter, it takes none.

What stays exact, after every step and in the answer:
- The system's ties hold.
- A parameter that you hold keeps its starting value, and so do those that are tied to it.
- A correction that's held or left out keeps its value.

What's reported:
- Each misfit, from the starting one to the final one, is calculated from its own cell and corrections. All are over the same lines: those that have a weight and aren't listed as outliers. The starting and final misfits are never negative.
- The residuals are calculated from the refined cell and corrections.
- A parameter that you name in `held` has an error of 0, and so has a correction that isn't refined. If the whole cell is held, so has the volume. For a parameter that's only tied to a held one, the error of 0 is tested and not proved.
- The corrections and the volume have errors just when the cell does.
- The outliers are positions of lines that had a weight, each listed once, in order. There's at most one for every three such lines beyond the number of free parameters, and none if `reject_outliers` is false.

What's refused:
- A call fails if a line's indices are all zero, or if no line has a weight.
- An offset, a radius or a height is refused just when it breaks its limit, and the failure names one that does.
- A line, a wavelength or a starting cell is refused only for a fault that it has, and the failure names the right line. That doesn't cover `:undetermined` or `:not_converged`.

The proofs stop short of the arithmetic. They take the formulas for angles, corrections and misfits, and the test of whether a cell encloses a volume, as given. Nor do they say that any call succeeds, that the cell is the best fit, that the other errors are the right size, or that a bad line is rejected.

## What's checked at run time
- A cell is returned only if the lines fix it, and no small change could lower the misfit by more than its rounding. That's checked on every call, and the check itself is only tested. It can't tell whether a different cell fits better still, as one may when a parameter is held or a correction is refined.
- No misfit is NaN, since a trial that gives a line a residual of NaN is reverted.
- A few internal assumptions would panic if they were wrong, such as that a cell with a misfit gives each fitted line an angle.

## What's only tested
- Angles, corrections, volumes, misfits and derivatives agree with a separate model that builds the cell from vectors.
- Good input succeeds and reaches the minimum in all seven systems, even for a nearly flat cell, a rough start or a line with a huge weight.
- A well-spread pattern reaches its best fit with either correction refined, or both, and around any held parameters. With parameters held, a ridge of the misfit, or a length that's running off to infinity, isn't taken for a best fit.
- Adding the same amount to every angle and to the given offset changes only the offset.
- The errors match textbook cases, and the spread of simulated refinements. That includes the corrections' and the volume's, and those of a cell that's partly held.
- A caller can match every case of a `Failure`, and can build a `Refinement` of its own without naming the corrections.
- A lone bad line that the others plainly miss is rejected, even in a short pattern whose fit it drags far, and the answer is then the one for a weight of 0.
- Lines that fit best at an angle where they don't fix it fail with `:undetermined`, and a bad line is still judged against them.
- A line is rejected where Student's t passes its limit. A good line that was set aside is judged anew, and a very heavy line or one near 180° is judged like any other.
- A lower `max_steps` gives the same answer or fails.
- The damping rises after a reverted step and falls after an accepted one, within its limits.
- Other bad input is refused, and a call fails with `:undetermined` or `:not_converged` where this page says that it does.

## Where things are
| Job | Files |
|-|-|
| What callers use, and the claims about it | unitcell.stet, and src/input.stet, which checks what they give |
| Cells, lines and corrections | `cell`, `constraints`, `line`, `pattern` and `alignment` in src/ |
| Angles, volumes and their slopes | `geometry`, `metric`, `volume`, `columns` and `equations` |
| Marquardt's method | `marquardt`, `fit`, `convergence`, `least_squares`, `determinacy` and `errors` |
| What a fit tries when damped steps aren't enough | `rescue`, which chooses among `reciprocal`, `fold` and `curvature` |
| The search for outliers | `outliers`, which uses `suspects`, `verdict`, `refit` and `student` |
| Tests | Each module's are beside it. Those of whole calls are in unitcell.tests and tests/, with the worked cases in tests/minerals/. The model that they check against is src/samples.tests |
