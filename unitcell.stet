// Refines a unit cell against the indexed lines of a powder pattern, by damped least squares.
//
//     refined = unitcell.refine(:hexagonal, start, wavelength, lines)
//     Console.print("a = {refined.cell.a}, c = {refined.cell.c}")

pub module

must only panic explicitly

import ./src/alignment as alignments { keeps_held }
import ./src/cell as cells { has_symmetry }
import ./src/constraints as constraining { Constraints, agree_on }
import ./src/determinacy { can_determine }
import ./src/errors { standard_errors }
import ./src/fit as fits { is_descent, state_after }
import ./src/input
import ./src/line as measured
import ./src/marquardt
import ./src/outliers as screening
import ./src/pattern
import ./src/volume as volumes

pub type Cell = cells.Cell
pub type System = cells.System
pub type Parameter = constraining.Parameter
pub type Line = measured.Line
pub type Step = fits.Step
pub type Outcome = fits.Outcome
pub type Failure = input.Failure
pub type Alignment = alignments.Alignment
pub type Treatment = alignments.Treatment
pub type BadAlignment = alignments.BadAlignment
pub type Corrections = alignments.Corrections

pub data Options {
  // The most trial steps that the fit to the kept lines may take, whether they're accepted or
  // reverted. If it needs more, the call fails. The search for outliers doesn't count toward it.
  max_steps: Size = 500,
  // If this is false, every line that has a weight is fitted, however badly it agrees.
  reject_outliers: Bool = true,
}

pub data Refinement {
  cell: Cell,
  // Each parameter's standard error, scaled by the scatter of the lines. It's 0 for one that's
  // held, and for a fixed angle. They're none if there were only as many lines as free parameters,
  // which leaves no scatter to go by.
  errors: Cell?,
  // Each line's measured 2θ less its calculated one, which includes the corrections, in degrees.
  // It's none only for a line that took no part in the fit, and can't diffract in the refined cell.
  residuals: List<F64?>,
  // The positions of the lines that were rejected, in order. All else here is just what it would
  // have been if they'd had a weight of 0, and no outliers had been looked for.
  outliers: List<Size>,
  // The sum of weight × residual² over the lines that were kept, for the refined cell and
  // corrections, and for the starting ones.
  misfit: F64,
  starting_misfit: F64,
  // The trial steps that led from the starting cell to the refined one.
  steps: List<Step>,
  // The standard error of `volume()`, which allows for the ties and for every correlation. It's
  // none if `errors` is.
  volume_error: F64? = none,
  // The zero offset and the specimen's height, and their standard errors. One that wasn't refined
  // has an error of 0. The errors are none if `errors` is.
  corrections: Corrections = Corrections {},
  correction_errors: Corrections? = none,
}

// The refined cell's volume, in the cube of the wavelength's unit.
pub fn Refinement.volume(self) -> F64 { volumes.volume(@cell) }

// Finds the cell that best fits the lines. `start` has to have the system's ties already, and its
// lengths are in the same unit as the wavelength. `alignment` says which corrections to make.
// Each parameter in `held` keeps its starting value, and so do those that are tied to it.
pub fn refine(
  system: System,
  start: Cell,
  wavelength: F64,
  lines: [Line],
  options: Options = Options {},
  alignment: Alignment = alignments.aligned,
  held: [Parameter] = [],
) -> Refinement fails Failure {
  spec given = pattern.Pattern { wavelength, lines: copy lines, alignment }

  claim terminates
  claim if lines.any(line => line.h == 0 and line.k == 0 and line.l == 0) { fails }

  // Input is refused only for a fault that it has, and a refusal names the right line.
  claim if fails :zero_indices(at) { lines.get(at) is some(Line { h: 0, k: 0, l: 0, .. }) }
  claim if fails :bad_angle(at) { at < lines.size and not 1e-20 <= lines[at].two_theta < 180.0 }
  claim if fails :bad_weight(at) {
    at < lines.size and lines[at].weight != 0.0 and not 1e-100 <= lines[at].weight <= 1e100
  }

  claim if fails :bad_wavelength { not 0.0 < wavelength < F64.infinity() }
  claim if fails :impossible_cell { not start.is_possible() }
  claim if fails :broken_ties { not has_symmetry(start, system) }
  claim if fails :out_of_reach(at) {
    at < lines.size
      and lines[at].weight > 0.0
      and given.residuals(start, alignment.given())[at] is none
  }

  claim if succeeds {
    result.cell.is_possible() and has_symmetry(result.cell, system)
  }

  claim if succeeds {
    every step in result.steps { step.cell.is_possible() and has_symmetry(step.cell, system) }
  }

  // A parameter that's held never moves and has no error.
  claim if succeeds { agree_on(held, result.cell, start) }
  claim if succeeds {
    every step in result.steps { agree_on(held, step.cell, start) }
  }

  claim if succeeds and result.errors is some(spread) { agree_on(held, spread, cells.zero) }
  claim if succeeds
      and constraining.free_parameters(system, held) == 0
      and result.volume_error is some(error) {
    error == 0.0
  }

  // A correction that's held, or left out, never moves and has no error.
  claim if succeeds { keeps_held(result.corrections, alignment) }
  claim if succeeds {
    every step in result.steps { keeps_held(step.corrections, alignment) }
  }

  claim if succeeds and result.correction_errors is some(spread) {
    (alignment.offset is :refined(_) or spread.offset == 0.0)
      and (alignment.height is :refined(_) or spread.height == 0.0)
  }

  // The corrections and the volume have errors just when the cell does.
  claim if succeeds {
    (result.correction_errors is none) == (result.errors is none)
  }

  claim if succeeds { (result.volume_error is none) == (result.errors is none) }

  claim if succeeds { result.steps.size <= options.max_steps }
  claim if succeeds {
    is_descent((start, alignment.given(), result.starting_misfit), result.steps)
  }

  claim if succeeds {
    identical(
      (result.cell, result.corrections, result.misfit),
      state_after(
        (start, alignment.given(), result.starting_misfit),
        result.steps,
        result.steps.size,
      ),
    )
  }

  // The misfit and the residuals are the refined cell's, and only the outliers were left out.
  claim if succeeds {
    identical(
      some(result.misfit),
      given.without(result.outliers).misfit(result.cell, result.corrections),
    )
  }

  claim if succeeds {
    identical(result.residuals, given.residuals(result.cell, result.corrections))
  }

  // So are the starting misfit and each step's, over those same lines.
  claim if succeeds {
    identical(
      some(result.starting_misfit),
      given.without(result.outliers).misfit(start, alignment.given()),
    )
  }

  claim if succeeds {
    every step in result.steps {
      identical(
        some(step.misfit),
        given.without(result.outliers).misfit(step.cell, step.corrections),
      )
    }
  }

  // The cell that comes back never fits the kept lines worse than the one that went in.
  claim if succeeds {
    given.without(result.outliers).misfit(start, alignment.given()) is some(before)
      and 0.0 <= result.misfit <= before
  }

  // The outliers are lines that had a weight. Each is listed once, in order, and there's at most
  // one for every three lines beyond the number of free parameters.
  claim if succeeds {
    every position in result.outliers { position < lines.size and lines[position].weight > 0.0 }
  }

  claim if succeeds {
    every i in 1..result.outliers.size { result.outliers[i - 1] < result.outliers[i] }
  }

  spec refined_corrections = [alignment.offset, alignment.height].count(one => one is :refined(_))
  spec free_parameters = constraining.free_parameters(system, held) + refined_corrections
  spec spare_lines = lines.count(line => line.weight > 0.0) - free_parameters
  claim if succeeds { 3 * result.outliers.size <= max(spare_lines, 0) }
  claim if succeeds and not options.reject_outliers { result.outliers.is_empty() }

  // With nothing to refine, no step is taken, but there still has to be a line to fit.
  claim if succeeds and free_parameters == 0 { result.steps.is_empty() }
  claim if not lines.any(line => line.weight > 0.0) { fails }

  constraints = Constraints { system, held: copy held }
  unrefined = input.checked_fit(constraints, start, wavelength, lines, alignment)
  if not can_determine(unrefined.pattern, constraints, start) { fail :undetermined }
  if not unrefined.linearized().problem.is_determined() { fail :undetermined }

  outliers: List<Size> = if options.reject_outliers { screening.find(unrefined) } else { [] }

  ended = marquardt.descend(unrefined.restarted_without(outliers), options.max_steps)
  fit = ended.fit
  match ended.ending {
    :minimum => {}
    // A fit that ran out of steps beside a fold might have settled with more.
    :fold if fit.steps.size < options.max_steps => fail :undetermined
    :fold | :unfinished => fail :not_converged
  }

  errors = standard_errors(ended)
  Refinement {
    cell: fit.cell,
    errors: errors?.cell,
    residuals: unrefined.pattern.residuals(fit.cell, fit.corrections),
    outliers,
    misfit: fit.misfit,
    starting_misfit: fit.starting_misfit,
    steps: fit.steps,
    volume_error: errors?.volume,
    corrections: fit.corrections,
    correction_errors: errors?.corrections,
  }
}
