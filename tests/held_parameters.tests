// Parameters of the cell that are held at their starting values.

import random
import ../src/samples {
  cell_of, choice_of, copper, exact_line, exact_lines, is_near, lines_of, misaligned, model_angle,
  model_corrected_misfit, model_directions, model_misfit, model_volume, noisy_lines, parameters,
}
import ../unitcell {
  Alignment, Cell, Corrections, Line, Options, Parameter, Refinement, System, refine,
}
import ./helpers { alignment_of, keep_all }

test "with nothing to refine, one fitted line is enough, and no step is needed" {
  system = each(System.all)
  cell = cell_of(system)
  line = noisy_lines(cell, 1)[0]
  refined = refine(system, cell, copper, [line], Options { max_steps: 0 }, held: Parameter.all)
  expect refined.cell == cell and refined.errors == cell * 0.0 and refined.volume_error == 0.0

  unweighted = Line { ..line, weight: 0.0 }
  expect refine(system, cell, copper, [unweighted], held: Parameter.all) fails :undetermined
}

test "a held cell is returned even if its volume overflows and its misfit vanishes" {
  cell = System.cubic.tie(cell_of(:cubic) * 1e120)
  line = Line { h: 1, k: 0, l: 0, two_theta: 10.0, weight: 1e-100 }
  raised = Alignment(offset: :held(10.0))
  refined = refine(:cubic, cell, copper, [line], alignment: raised, held: [:a])
  expect refined.misfit == 0.0 and refined.volume() == F64.infinity()
  expect refined.volume_error == 0.0
}

test "a well-spread pattern reaches its best fit around the held parameters, from 2% out" (
  seed: Int,
  system: System,
  refines_offset: Bool,
  refines_height: Bool,
) {
  var rng = random.new(seed)
  (truth, held) = (cell_of(system), choice_of(rng.below(64)))
  needed = Corrections { offset: rng.float() - 0.5, height: 2.0 * rng.float() - 1.0 }
  lines = misaligned(noisy_lines(truth, seed), truth, needed)
  alignment = alignment_of(refines_offset, refines_height, held: needed)

  // The held parameters are out too, so the residuals can be large.
  var off_by = [0.0; 6]
  for edit fraction in off_by { fraction = [-0.02, 0.02][rng.below(2)] }
  start = truth + truth * system.spread(off_by)
  refined = refine(system, start, copper, lines, keep_all, alignment, held)

  directions = model_directions(system, held)
  errors = refined.errors else panic("there are lines to spare")
  for i, given in parameters(start) {
    is_free = directions.any(direction => parameters(direction)[i] == 1.0)
    expect (parameters(errors)[i] > 0.0) == is_free
    expect is_free or parameters(refined.cell)[i] == given and parameters(errors)[i] == 0.0
    expect is_free or refined.steps.all(step => parameters(step.cell)[i] == given)
  }

  // By the model's reckoning, no nudge improves it, and nor do the true values of the free ones.
  Refinement { cell, corrections, misfit, .. } = refined
  expect misfit.is_near(model_corrected_misfit(cell, corrections, lines), 1e-9 * misfit)
  var truest = start
  for direction in directions {
    truest += (truth - start) * direction
    for nudge in [-1e-4, 1e-4] {
      expect model_corrected_misfit(cell + direction * nudge, corrections, lines) > misfit
    }
  }

  expect misfit <= model_corrected_misfit(truest, needed, lines) * (1.0 + 1e-9)
}

test "a fit converges though lines that the free parameter can't move add most of the rounding" {
  // A change in β moves the heavy 0 k 0 lines only by rounding.
  truth = cell_of(:monoclinic)
  var rng = random.new(each(0..50))
  var lines = [1, 2, 3, 4].map(k => Line { ..exact_line(truth, 0, k, 0), weight: 1e8 })
  lines.extend([exact_line(truth, 1, 0, 1), exact_line(truth, 2, 0, -1)])
  for edit line in lines { line.two_theta += 0.01 * rng.normal() / line.weight.sqrt() }

  start = Cell { ..truth, beta: 117.0 }
  refined = refine(:monoclinic, start, copper, lines, keep_all, held: [:a, :b, :c])
  expect is_near(refined.cell, truth, 0.1)
}

test "the estimated errors match how far the free parameters and the volume really stray" {
  (system, held): (System, List<Parameter>) =
    each((:hexagonal, [:b]), (:rhombohedral, [:a]), (:monoclinic, [:c]), (:triclinic, [:b, :gamma]))

  truth = cell_of(system)
  var strayed = [0.0; 7], estimated = [0.0; 7]
  for seed in 0..400 {
    refined = refine(system, truth, copper, noisy_lines(truth, seed), keep_all, held: held)
    errors = refined.errors else panic("there are lines to spare")
    for i in 0..6 {
      strayed[i] += parameters(refined.cell - truth)[i].powi(2)
      estimated[i] += parameters(errors)[i].powi(2)
    }

    strayed[6] += (refined.volume() - model_volume(truth)).powi(2)
    estimated[6] += (refined.volume_error else panic("the cell has errors")).powi(2)
  }

  // 400 runs measure a standard deviation to about 3.5%.
  for i, variance in estimated {
    expect strayed[i].sqrt().is_near(variance.sqrt(), 0.12 * variance.sqrt())
  }
}

test "to hold only angles that the system fixes changes nothing" {
  system = each(System.cubic, System.hexagonal, System.monoclinic)
  var lines = noisy_lines(cell_of(system), 3)
  lines[35].weight = 1e10
  start = system.tie(cell_of(system) * 1.02)
  expect refine(system, start, copper, lines, held: [:gamma, :alpha, :gamma])
    == refine(system, start, copper, lines)
}

test "in an oblique cell, h k 0 lines can fix three parameters, but not any three" {
  truth = cell_of(:triclinic)
  lines = lines_of(truth, [(1, 0, 0), (0, 1, 0), (1, 1, 0), (1, -1, 0), (2, 1, 0), (1, -3, 0)])
  start = Cell { ..truth, gamma: 105.0 }
  held: List<Parameter> = each([:c, :alpha, :beta], [:a, :c, :alpha], [:b, :c, :alpha, :beta])
  expect is_near(refine(:triclinic, start, copper, lines, held: held).cell, truth, 1e-8)

  // The lines measure b sin α, so to hold both of those leaves two measurements for a, β and γ.
  too_few: List<Parameter> =
    each([:c], [:c, :alpha], [:b, :c, :alpha], [:a, :b, :alpha, :beta, :gamma])
  expect refine(:triclinic, start, copper, lines, held: too_few) fails :undetermined
}

test "axial lines fix β once a is held, unless it starts at 90°, where it could go either way" {
  truth = cell_of(:monoclinic)
  lines = lines_of(truth, [(1, 0, 0), (2, 0, 0), (0, 2, 0), (0, 4, 0), (0, 0, 1), (0, 0, 3)])
  held: List<Parameter> = each([:a], [:a, :b, :c])
  refined = refine(:monoclinic, Cell { ..truth, beta: 116.0 }, copper, lines, held: held)
  expect is_near(refined.cell, truth, 1e-8)

  upright = Cell { ..truth, beta: 90.0 }
  expect refine(:monoclinic, upright, copper, lines, held: held) fails :undetermined
}

test "0 k 0 lines don't fix β, even if there's no other free parameter to compare it with" {
  cell = Cell { ..cell_of(:monoclinic), beta: 90.0 + 0.7 * F64(each(0..50)) }
  lines = lines_of(cell, [(0, 1, 0), (0, 2, 0), (0, 4, 0)])
  expect refine(:monoclinic, cell, copper, lines, held: [:a, :b, :c]) fails :undetermined
}

test "lines with h + k + l = 0 fix either of a rhombohedral cell's parameters, given the other" {
  truth = cell_of(:rhombohedral)
  lines = lines_of(truth, [(1, 0, -1), (1, 1, -2), (2, 0, -2)])
  (start, held) =
    each((Cell { ..truth, a: 7.5 }, Parameter.gamma), (Cell { ..truth, alpha: 57.0 }, Parameter.b))

  refined = refine(:rhombohedral, System.rhombohedral.tie(start), copper, lines, held: [held])
  expect is_near(refined.cell, truth, 1e-8)
}

test "it takes one line for each parameter that's still free, and one more for errors" {
  (system, held) = (each(System.all), choice_of(each(1..64)))
  truth = cell_of(system)
  needed = model_directions(system, held).size
  lines = lines_of(truth, [(1, 2, 3), (3, 1, -1), (2, -3, 1), (1, 0, 4), (4, 1, 2), (1, 4, -2)])
  for count in 0..=lines.size {
    refined = refine(system, truth, copper, lines[..count], held: held) catch :undetermined {
      expect count < max(needed, 1)
      continue
    }

    expect count >= max(needed, 1) and (refined.errors is none) == (count == needed)
  }
}

test "the leap keeps to the held parameters, when a line is pinned by a huge weight" {
  system = each(System.all)
  (truth, held) = (cell_of(system), [each(Parameter.all)])
  needed = Corrections { offset: each(0.0, 0.5) }
  alignment = alignment_of(refines_offset: needed.offset != 0.0, refines_height: false)
  var lines = misaligned(exact_lines(truth), truth, needed)
  lines[35].weight = each(1e10, 1e14)

  var start = truth
  for direction in model_directions(system, held) { start += truth * direction * 0.02 }
  refined = refine(system, start, copper, lines, keep_all, alignment, held)
  expect is_near(refined.cell, truth, 1e-6) and refined.steps.size <= 55
}

test "whether any cell fits best depends on the held values" {
  // With a free, these put 1 0 1 below 1 0 0. A longer a leaves room for c.
  lines = [Line { h: 1, k: 0, l: 0, two_theta: 14.0 }, Line { h: 1, k: 0, l: 1, two_theta: 13.0 }]
  system = each(System.tetragonal, System.monoclinic)
  held: List<Parameter> = [:a, :b, :beta]
  short = Cell { ..cell_of(:tetragonal), c: 20.0 }
  expect refine(system, short, copper, lines, held: held) fails :not_converged

  long = Cell { ..short, a: 7.0, b: 7.0 }
  expect refine(system, long, copper, lines, held: held).misfit
    .is_near((14.0 - model_angle(long, 1, 0, 0)).powi(2), 1e-9)
}

test "a wild start is recovered from, though the steps send a length off toward infinity" {
  truth = cell_of(:monoclinic)
  (a, b, c) = each((10.4, 92.0, 2.05), (17.4, 20.4, 1.9), (2.7, 103.0, 3.7), (4.1, 84.0, 2.7))
  start = Cell { ..truth, a, b, c }
  refined = refine(:monoclinic, start, copper, exact_lines(truth), keep_all, held: [:beta])
  expect refined.steps.any(step => step.cell.b > 1e5) and is_near(refined.cell, truth, 1e-8)
}

test "a start on a ridge, where a symmetric pattern gives β no slope, isn't taken for the best fit" {
  // The one peak that β would split is single. But a is held 2% too long, and a tilt offsets that.
  truth = cell_of(:orthorhombic)
  lines = lines_of(truth, [(2, 0, 0), (4, 0, 0), (6, 0, 0), (4, 1, 0), (6, 2, 0), (5, 1, 0)])
    + lines_of(truth, [(0, 2, 0), (0, 1, 1), (0, 0, 2), (1, 3, 1), (1, 3, -1)])
  start = Cell { ..truth, a: truth.a * 1.02 }
  (system, held): (System, List<Parameter>) =
    each((:monoclinic, [:a]), (:triclinic, [:a, :alpha, :gamma]))
  refined = refine(system, start, copper, lines, keep_all, held: held)
  for direction in model_directions(system, held) {
    for nudge in [-1e-3, 1e-3] {
      expect model_misfit(refined.cell + direction * nudge, lines) > refined.misfit
    }
  }

  on_ridge = refined.steps.count(step => step.cell.beta.is_near(90.0, 1e-6))
  few_steps = Options { ..keep_all, max_steps: on_ridge }
  expect refine(system, start, copper, lines, few_steps, held: held) fails :not_converged

  tilted = refine(system, Cell { ..start, beta: 100.0 }, copper, lines, keep_all, held: held)
  expect refined.misfit.is_near(tilted.misfit, 1e-9)
}

// Refines a pattern in too low a symmetry, with a and b held too long by up to the fraction `far`.
fn expect_minimum_from_symmetric_start(seed: Int, far: F64) {
  (system, truth) = each(
    (System.triclinic, cell_of(:orthorhombic)),
    (System.triclinic, cell_of(:monoclinic)),
    (System.rhombohedral, cell_of(:cubic)),
  )

  var rng = random.new(seed), lines = List<Line>()
  for _ in 0..8 {
    (h, k, l) = (rng.between(1, 3), rng.below(3), rng.below(2))
    lines.extend(lines_of(truth, [(h, k, l), (h, -k, l), (h, k, -l), (h, -k, -l)]))
  }

  (a, b) = (truth.a * (1.0 + far * rng.float()), truth.b * (1.0 + far * rng.float()))
  start = system.tie(Cell { ..truth, a, b })
  refined = refine(system, start, copper, lines, keep_all, held: [:a, :b]) catch failure {
    // The draw may leave a parameter open. And lengths that are far out may need an infinite c.
    expect failure is :undetermined or failure is :not_converged and far > 0.02
    return
  }

  expect refined.cell.c < 1e5
  for _ in 0..50 {
    var nudged = refined.cell
    for direction in model_directions(system, [:a, :b]) {
      nudged += direction * 1e-3 * rng.normal()
    }

    expect model_misfit(nudged, lines) > refined.misfit * (1.0 - 1e-11)
  }
}

test "from a symmetric start, no small change improves the fit" (seed: Int) {
  expect_minimum_from_symmetric_start(seed, each(0.02, 0.5))
}

test "a symmetric triclinic fit doesn't pass for converged with a c of 4e7" {
  expect_minimum_from_symmetric_start(0, 0.5)
}

test "a fit converges where a ridge is about to form, and damped steps would crawl" {
  expect_minimum_from_symmetric_start(each(2352, 3664), 0.02)
}

test "a length that's running off to infinity isn't taken for a best fit, though it has no slope" {
  // The held a already puts these lines too high, and any finite c raises one of each pair more.
  truth = Cell { ..cell_of(:orthorhombic), c: 40.0 }
  lines = lines_of(truth, [(2, 0, 1), (2, 0, -1), (3, 0, 1), (3, 0, -1), (4, 0, 0)])
  start = Cell { ..truth, a: truth.a * 0.98, beta: each(100.0, 110.0, 120.0) }
  expect refine(:monoclinic, start, copper, lines, keep_all, held: [:a, :b]) fails :not_converged
}
