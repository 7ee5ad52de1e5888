// Whatever is handed in, the answer is a failure or a sound refinement, and never a panic.

import random
import ../src/samples { cell_of, copper, noisy_lines, parameters }
import ../unitcell {
  Alignment, Cell, Corrections, Line, Options, Parameter, Refinement, System, Treatment, refine,
}
import ./helpers { alignment_of }

fn expect_sound(refined: Refinement, lines: [Line]) {
  expect refined.cell.is_possible()
    and 0.0 <= refined.misfit <= refined.starting_misfit < F64.infinity()
  if refined.errors is some(errors) {
    expect parameters(errors).all(error => error >= 0.0 and error.is_finite())
  }

  expect refined.corrections.offset.is_finite() and refined.corrections.height.is_finite()
  expect (refined.correction_errors is none) == (refined.errors is none)
  expect (refined.volume_error is none) == (refined.errors is none)
  if refined.correction_errors is some(errors) {
    expect errors.offset >= 0.0 and errors.height >= 0.0
  }

  expect refined.volume() >= 0.0 and (refined.volume_error else 0.0) >= 0.0

  expect refined.outliers.is_sorted() and Set.of(refined.outliers).size == refined.outliers.size
  for position, line in lines {
    is_outlier = refined.outliers.has(position)
    expect line.weight > 0.0 or not is_outlier
    expect refined.residuals[position] is not none or is_outlier or line.weight == 0.0
  }
}

test "any numbers at all" (system: System, cell: Cell, wavelength: F64, lines: List<Line>) {
  refined = refine(system, system.tie(cell), wavelength, lines) catch failure {
    if failure is :zero_indices(at) { expect lines[at] is Line { h: 0, k: 0, l: 0, .. } }
    if failure is :bad_angle(at) { expect not 1e-20 <= lines[at].two_theta < 180.0 }
    return
  }

  expect_sound(refined, lines)
}

// Generated numbers seldom get past the checks on input, so these are made to.
fn unrelated_lines(edit rng: random.Rng) -> List<Line> {
  var lines = List<Line>()
  spread = [0.0, 2.0, 100.0][rng.below(3)]
  for _ in 0..rng.between(1, 16) {
    (h, k, l) = (rng.between(1, 2), rng.between(-2, 2), rng.between(-2, 2))
    weight = F64(10).pow(spread * (2.0 * rng.float() - 1.0))
    lines.push(Line { h, k, l, two_theta: 1e-9 + 179.999 * rng.float(), weight })
  }

  lines
}

test "lines that have nothing to do with the cell" (
  seed: Int,
  system: System,
  reject_outliers: Bool,
) {
  var rng = random.new(seed)
  lines = unrelated_lines(edit rng)
  refined = refine(system, cell_of(system), copper, lines, Options {
    reject_outliers,
  }) catch failure {
    expect failure is :undetermined | :not_converged
    return
  }

  expect_sound(refined, lines)
}

test "any corrections at all" (
  seed: Int,
  system: System,
  offset: Treatment?,
  height: Treatment?,
  any_radius: F64?,
) {
  alignment = Alignment(offset, height, any_radius) catch _ { return }
  lines = noisy_lines(cell_of(system), seed)
  refined = refine(
    system,
    cell_of(system),
    copper,
    lines,
    alignment: alignment,
  ) catch :not_converged {
    return
  }

  expect_sound(refined, lines)
}

test "corrections, and lines that have nothing to do with the cell" (
  seed: Int,
  system: System,
  refines_offset: Bool,
  refines_height: Bool,
) {
  var rng = random.new(seed)
  given = Corrections { offset: 20.0 * rng.float() - 10.0, height: 48.0 * rng.float() - 24.0 }
  alignment = alignment_of(refines_offset, refines_height, held: given, start: given)

  lines = unrelated_lines(edit rng)
  refined = refine(system, cell_of(system), copper, lines, alignment: alignment) catch failure {
    expect failure is :undetermined | :not_converged
    return
  }

  expect_sound(refined, lines)
  expect refines_offset or refined.corrections.offset == given.offset
  expect refines_height or refined.corrections.height == given.height
}

test "any held parameters, and lines that have nothing to do with the cell" (
  seed: Int,
  system: System,
  held: List<Parameter>,
  refines_offset: Bool,
) {
  var rng = random.new(seed)
  start = cell_of(system)
  alignment = alignment_of(refines_offset, refines_height: false)
  lines = unrelated_lines(edit rng)
  refined = refine(system, start, copper, lines, alignment: alignment, held: held) catch failure {
    expect failure is :undetermined | :not_converged
    return
  }

  expect_sound(refined, lines)
  for parameter in held {
    expect parameters(refined.cell)[Int(parameter)] == parameters(start)[Int(parameter)]
  }
}

test "a rough start and misindexed lines still lead to the true cell" (seed: Int, system: System) {
  truth = cell_of(system)
  var rng = random.new(seed), lines = noisy_lines(truth, seed)
  bad = rng.sample(List.filled_by(lines.size, position => position), rng.between(0, 4))
  for position in bad { lines[position].two_theta += 1.0 + 20.0 * rng.float() }

  var off_by = [0.0; 6]
  for edit fraction in off_by { fraction = 0.1 * rng.float() - 0.05 }
  refined = refine(system, truth + truth * system.spread(off_by), copper, lines)
  expect_sound(refined, lines)
  expect bad.all(position => refined.outliers.has(position))
  for i, parameter in parameters(truth) {
    expect parameters(refined.cell)[i].is_near(parameter, parameter * 0.002)
  }
}

test "lines at angles of any size are either refused or give their own cell" (seed: Int) {
  var rng = random.new(seed)
  for _ in 0..50 {
    a = F64(10).pow(1.0 + 170.0 * rng.float().powi(2))
    weight = F64(10).pow(200.0 * rng.float() - 100.0)
    lines = [1, 2, 3].map(h => {
      two_theta = 2.0 * (F64(h) * copper / (2.0 * a)).asin().to_degrees()
      Line { h, k: 0, l: 0, two_theta, weight }
    })

    start = System.cubic.tie(Cell { ..cell_of(:cubic), a: 2.0 * a })
    refined = refine(:cubic, start, copper, lines) catch :bad_angle(at) {
      expect lines[at].two_theta < 1e-20
      continue
    }

    expect_sound(refined, lines)
    expect refined.cell.a.is_near(a, a * 1e-10)
  }
}
