// Corrections that are refined with the cell.

import random
import ../src/samples {
  cell_of, copper, exact_lines, is_near, misaligned, model_corrected_misfit, model_volume,
  noisy_lines, parameters, radius,
}
import ../unitcell { Alignment, Corrections, Line, Refinement, System, refine }
import ./helpers { alignment_of, keep_all }

// What to refine from 0, and true corrections that each shift a line by up to 0.5°.
fn each_misalignment() -> (Alignment, Corrections) {
  (offset, height) = (each(-0.5, 0.5), each(-1.047, 1.047))
  each(
    (Alignment(offset: :refined(0.0)), Corrections { offset }),
    (Alignment(height: :refined(0.0), radius: radius), Corrections { height }),
    (
      Alignment(offset: :refined(0.0), height: :refined(0.0), radius: radius),
      Corrections { offset, height },
    ),
  )
}

test "the leap finds the corrections too, when a line is pinned by a huge weight" {
  (system, (alignment, needed)) = (each(System.all), each_misalignment())
  truth = cell_of(system)
  var lines = misaligned(exact_lines(truth), truth, needed)
  lines[35].weight = 1e10
  refined = refine(system, system.tie(truth * 1.02), copper, lines, keep_all, alignment)
  expect is_near(refined.cell, truth, 1e-6) and refined.steps.size <= 55
  expect refined.corrections.offset.is_near(needed.offset, 1e-5)
  expect refined.corrections.height.is_near(needed.height, 1e-5)
}

test "a well-spread pattern reaches its best fit from a cell 2% out and corrections of 0" (
  seed: Int,
  system: System,
) {
  (alignment, needed) = each_misalignment()
  truth = cell_of(system)
  var rng = random.new(seed), off_by = [0.0; 6]
  for edit fraction in off_by { fraction = [-0.02, 0.02][rng.below(2)] }
  start = truth + truth * system.spread(off_by)
  lines = misaligned(noisy_lines(truth, seed), truth, needed)
  refined = refine(system, start, copper, lines, keep_all, alignment)

  // By the model's reckoning, it's at least as good as the truth, and no nudge improves it.
  Refinement { cell, corrections, misfit, .. } = refined
  expect misfit.is_near(model_corrected_misfit(cell, corrections, lines), 1e-12)
  expect misfit <= model_corrected_misfit(truth, needed, lines)
  for nudge in [-1e-6, 1e-6] {
    for direction in system.directions() {
      expect model_corrected_misfit(cell + direction * nudge, corrections, lines) > misfit
    }

    for change in [
      Corrections { offset: nudge * needed.offset },
      Corrections { height: nudge * needed.height },
    ] {
      expect model_corrected_misfit(cell, corrections + change * 10.0, lines) > misfit
        or change == Corrections {}
    }
  }

  for step in refined.steps {
    expect step.misfit.is_near(model_corrected_misfit(step.cell, step.corrections, lines), 1e-9)
  }
}

test "refined values may pass the limits on given ones" {
  truth = cell_of(:cubic)
  needed = Corrections { offset: 12.0, height: -30.0 }
  both = Alignment(offset: :refined(10.0), height: :refined(-24.0), radius: radius)
  refined =
    refine(:cubic, truth, copper, misaligned(exact_lines(truth), truth, needed), alignment: both)
  expect refined.corrections.offset.is_near(12.0, 1e-8)
    and refined.corrections.height.is_near(-30.0, 1e-8)
}

test "a reverted step leaves the corrections as they were" {
  (alignment, needed) = each_misalignment()
  truth = cell_of(:cubic)
  lines = misaligned(exact_lines(truth), truth, needed)
  steps = refine(:cubic, System.cubic.tie(truth * 3.0), copper, lines, keep_all, alignment).steps
  expect steps.any(step => step.outcome == :reverted)
  var before = alignment.given()
  for step in steps {
    expect (step.corrections == before) == (step.outcome == :reverted)
    before = step.corrections
  }
}

// Each number in a refinement that has an error, beside that error.
fn estimates(refined: Refinement) -> List<(F64, F64)> {
  errors = refined.errors else panic("there are lines to spare")
  correction_errors = refined.correction_errors else panic("the cell has errors")
  List.filled_by(6, i => (parameters(refined.cell)[i], parameters(errors)[i])) + [
    (refined.volume(), refined.volume_error else panic("the cell has errors")),
    (refined.corrections.height, correction_errors.height),
    (refined.corrections.offset, correction_errors.offset),
  ]
}

test "the estimated errors match how far the cell, the volume and the corrections really stray" {
  system = each(System.cubic, System.rhombohedral, System.triclinic)
  truth = cell_of(system)
  needed = Corrections { offset: 0.2, height: -0.3 }
  alignment = each(
    Alignment(offset: :refined(0.0), height: :held(-0.3), radius: radius),
    Alignment(offset: :held(0.2), height: :refined(0.0), radius: radius),
    Alignment(offset: :refined(0.0), height: :refined(0.0), radius: radius),
  )

  true_values = parameters(truth).list() + [model_volume(truth), needed.height, needed.offset]
  var strayed = [0.0; 9], estimated = [0.0; 9]
  for seed in 0..400 {
    lines = misaligned(noisy_lines(truth, seed), truth, needed)
    for i, (value, error) in estimates(refine(system, truth, copper, lines, keep_all, alignment)) {
      strayed[i] += (value - true_values[i]).powi(2)
      estimated[i] += error * error
    }
  }

  // 400 runs measure a standard deviation to about 3.5%.
  for i, variance in estimated {
    expect strayed[i].sqrt().is_near(variance.sqrt(), 0.12 * variance.sqrt())
  }
}

test "adding the same amount to every angle and to the given offset changes only the offset" (
  seed: Int,
  system: System,
  refines_offset: Bool,
  refines_height: Bool,
) {
  truth = cell_of(system)
  var rng = random.new(seed)
  var lines = misaligned(noisy_lines(truth, seed), truth, Corrections { offset: 0.1, height: 0.2 })

  // Some of these are near the limit for an outlier.
  for _ in 0..rng.between(0, 3) {
    lines[rng.below(lines.size)].two_theta += 2.0 * rng.float().powi(4)
  }

  amount = 14.0 * rng.float() - 5.0
  [plain, moved] = [0.0, amount].map(added => {
    held = Corrections { offset: 0.1 + added, height: 0.2 }
    alignment = alignment_of(refines_offset, refines_height, held, Corrections { offset: added })

    shifted = lines.map(line => Line { ..line, two_theta: line.two_theta + added })
    refine(system, system.tie(truth * 1.01), copper, shifted, alignment: alignment)
  }) else panic("there are two amounts")

  expect moved.outliers == plain.outliers
  var expected = estimates(plain)
  expected[8].0 += amount
  for i, (value, error) in estimates(moved) {
    expect value.is_near(expected[i].0, 1e-4 * error) and error.is_near(expected[i].1, 1e-4 * error)
  }
}

test "the radius's unit makes no difference" {
  truth = cell_of(:hexagonal)
  lines = misaligned(noisy_lines(truth, 1), truth, Corrections { height: 0.2 })
  unit = each(1e-3, 1e-200, 1e200)
  plain = refine(
    :hexagonal,
    truth,
    copper,
    lines,
    alignment: Alignment(height: :refined(0.0), radius: radius),
  )
  scaled = refine(
    :hexagonal,
    truth,
    copper,
    lines,
    alignment: Alignment(height: :refined(0.0), radius: radius * unit),
  )
  expect is_near(scaled.cell, plain.cell, 1e-9)
  expect (scaled.corrections.height / unit).is_near(plain.corrections.height, 1e-9)
  expect (estimates(scaled)[7].1 / unit).is_near(estimates(plain)[7].1, 1e-9)
}

test "lines that are all read at one angle have no best cell, if the offset is refined" {
  lines = [1, 2, 3, 4].map(h => Line { h, k: 0, l: 0, two_theta: 20.0 })
  free = Alignment(offset: :refined(0.0))
  expect refine(:cubic, cell_of(:cubic), copper, lines, alignment: free) fails :not_converged
}
