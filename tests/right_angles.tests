// Lines that fit best at an angle where they don't fix it.
//
// In a monoclinic cell, h k 0 lines measure a sin β, as an orthorhombic cell's measure a. So that
// cell's refinement says what's right: if it needs more than the held a, they fit best at 90°.

import random
import ../src/samples { cell_of, copper, exact_line, misaligned }
import ../unitcell { Cell, Corrections, Line, Options, Parameter, System, refine }
import ./helpers { alignment_of, keep_all, with_noise }

const upright = cell_of(:orthorhombic)

fn textured_lines(cell: Cell) -> List<Line> {
  [0, 1, 2, 3].flat_map(k => [1, 2, 3, 4].map(h => exact_line(cell, h + k, k, 0)))
}

// Draws an angle that's from 0.1° to 1.8° away from 90°.
fn near_right(edit rng: random.Rng) -> F64 {
  90.0 + [-1.0, 1.0][rng.below(2)] * (0.1 + 1.7 * rng.float())
}

// Ways to refine that leave β as the only angle that's free.
fn each_with_beta_free() -> (System, List<Parameter>) {
  each((:monoclinic, [:a, :c]), (:triclinic, [:a, :c, :alpha, :gamma]))
}

test "h k 0 lines are undetermined just when they need more than the held a" (
  seed: Int,
  refines_offset: Bool,
  refines_height: Bool,
) {
  var rng = random.new(seed)
  (system, held) = each_with_beta_free()
  needed = Corrections { offset: 0.1, height: -0.2 }
  alignment = alignment_of(refines_offset, refines_height, held: needed)
  lines = with_noise(misaligned(textured_lines(upright), upright, needed), 0.01, edit rng)
  model = refine(:orthorhombic, upright, copper, lines, keep_all, alignment, [:c])
  start = Cell { ..upright, b: upright.b * 1.02, beta: near_right(edit rng) }
  refined = refine(system, start, copper, lines, keep_all, alignment, held) catch failure {
    expect failure is :undetermined and model.cell.a > upright.a
    return
  }

  expect (upright.a * refined.cell.beta.to_radians().sin()).is_near(model.cell.a, 1e-6)
}

test "a fit takes about as few steps to find its lines undetermined as it would to succeed" (
  seed: Int,
) {
  var rng = random.new(seed)
  (system, held) = each_with_beta_free()
  lines = with_noise(textured_lines(Cell { ..upright, a: upright.a * 1.001 }), 0.01, edit rng)
  start = Cell { ..upright, b: upright.b * 1.02, beta: near_right(edit rng) }
  few_steps = Options { ..keep_all, max_steps: 10 }
  expect refine(system, start, copper, lines, few_steps, held: held) fails :undetermined
}

test "a fit that runs out of steps beside 90° isn't taken for an undetermined one" {
  truth = Cell { ..upright, beta: each(90.01, 90.1, 90.3) }
  (start, lines) = (Cell { ..truth, beta: 91.0 }, textured_lines(truth))
  unlimited = refine(:monoclinic, start, copper, lines, held: [:a, :c])
  expect unlimited.cell.beta.is_near(truth.beta, 1e-6)

  few_steps = Options { max_steps: each(0..unlimited.steps.size) }
  expect refine(:monoclinic, start, copper, lines, few_steps, held: [:a, :c]) fails :not_converged
}

test "calculated lines that fit exactly at 90° are undetermined too" {
  (system, held) = each_with_beta_free()
  start = Cell { ..upright, beta: each(88.2, 90.6, 110.0) }
  expect refine(system, start, copper, textured_lines(upright), held: held) fails :undetermined
}

test "lines are undetermined at their best fit, whatever angles they can't fix there" {
  // No angles can space these planes as widely as a cell that's 0.1% larger does.
  (system, truth, indices): (System, Cell, List<(Int, Int, Int)>) = each(
    (:triclinic, upright, [(1, 0, 0), (0, 1, 0), (0, 0, 1)]),
    (:triclinic, upright, [(1, 0, 0), (0, 1, 0), (1, 1, 0)]),
    (:monoclinic, upright, [(0, 0, 1), (0, 1, 0), (0, 1, 1)]),
    (:rhombohedral, cell_of(:cubic), [(1, 0, 0)]),
    // These planes are furthest apart where cos α = 1/4.
    (:rhombohedral, System.rhombohedral.tie(Cell { ..upright, alpha: 75.5225 }), [(1, 1, 0)]),
  )

  larger = Cell { ..truth, a: truth.a * 1.001, b: truth.b * 1.001, c: truth.c * 1.001 }
  lines =
    [1, 2, 3].flat_map(n => indices.map(((h, k, l)) => exact_line(larger, n * h, n * k, n * l)))
  tilt = Cell { a: 0.0, b: 0.0, c: 0.0, alpha: 1.0, beta: -1.5, gamma: 0.5 } * each(-1.0, 0.3, 1.0)
  start = system.tie(truth + tilt)
  expect refine(system, start, copper, lines, keep_all, held: [:a, :b, :c]) fails :undetermined
}

test "a misread line is judged against the others' best fit, even if that's at 90°" (seed: Int) {
  var rng = random.new(seed)
  (system, held) = each_with_beta_free()
  var lines = with_noise(textured_lines(upright), 0.01, edit rng)
  lines[rng.below(lines.size)].two_theta += [-1.0, 1.0][rng.below(2)] * (0.2 + 3.0 * rng.float())

  // A good line that's lost by chance could tip the balance, so those draws are left aside.
  model = refine(:orthorhombic, upright, copper, lines, held: [:c])
  if model.outliers.size > 1 { return }

  start = Cell { ..upright, b: upright.b * 1.02, beta: near_right(edit rng) }
  refined = refine(system, start, copper, lines, held: held) catch failure {
    expect failure is :undetermined and model.cell.a > upright.a
    return
  }

  expect refined.outliers == model.outliers and model.cell.a < upright.a
}

test "a good line that fixes β is kept, though the others fit best at 90°" (seed: Int) {
  var rng = random.new(seed)
  start = Cell { ..upright, beta: near_right(edit rng) }
  textured = with_noise(textured_lines(Cell { ..upright, a: upright.a * 1.001 }), 0.01, edit rng)
  others = refine(:orthorhombic, upright, copper, textured, keep_all, held: [:a, :c]).cell

  // They miss it by up to 0.6°, but the tilt that it asks for hardly moves them.
  lines = textured + [exact_line(Cell { ..others, beta: 89.0 + 2.0 * rng.float() }, 4, 0, 4)]
  expect not refine(:monoclinic, start, copper, lines, held: [:a, :c]).outliers.has(textured.size)
}

test "a calculated line that fixes β at 90° isn't rejected for the others' rounding" {
  lines = textured_lines(upright) + [exact_line(upright, each(1, 2), each(0, 1), each(-1, 1, 2))]
  start = Cell { ..upright, beta: each(88.5, 89.1, 90.6, 91.7) }
  expect refine(:monoclinic, start, copper, lines, held: [:a, :c]).outliers.is_empty()
}

fn expect_large_tilt_ruled_out(seed: Int) {
  var rng = random.new(seed)
  (system, held) = each_with_beta_free()
  textured = with_noise(textured_lines(upright), 0.01, edit rng)
  model = refine(:orthorhombic, upright, copper, textured, keep_all, held: [:c]).cell

  // With this a, they fit best from 0.01° to 1° off 90°. A tilt of 10° moves them by degrees.
  best = 90.0 + F64(0.01).pow(rng.float())
  start = Cell { ..model, a: model.a / best.to_radians().sin(), beta: 91.5 }
  bad = exact_line(Cell { ..start, beta: [80.0, 100.0][rng.below(2)] }, 1, rng.below(3), 1)
  refined = refine(system, start, copper, textured + [bad], held: held) catch :undetermined {
    // Good lines that are lost by chance can leave the rest fitting best at 90°.
    expect refine(:orthorhombic, upright, copper, textured, held: [:c]).cell.a > start.a
    return
  }

  expect refined.outliers.has(textured.size)
}

test "a line that needs a tilt which the others rule out is rejected, however near 90° they fit" (
  seed: Int,
) {
  expect_large_tilt_ruled_out(seed)
}

test "three good lines that are lost by chance leave the rest undetermined" {
  expect_large_tilt_ruled_out(-53050)
}

test "with several angles free, a fold that the fit passes doesn't keep it from a better cell" {
  start = Cell { a: 8.7903, b: 11.5529, c: 6.1088, alpha: 89.9644, beta: 91.6096, gamma: 89.623 }
  lines = [
    Line { h: 0, k: 1, l: 0, two_theta: 7.6216 },
    Line { h: 1, k: 1, l: 0, two_theta: 12.7547 },
    Line { h: 1, k: -1, l: 0, two_theta: 12.8359 },
    Line { h: 0, k: 2, l: 0, two_theta: 15.3407 },
    Line { h: 1, k: 2, l: 0, two_theta: 18.4621 },
    Line { h: 2, k: 0, l: 0, two_theta: 20.5790 },
    Line { h: 2, k: 1, l: 0, two_theta: 21.9538 },
    Line { h: 0, k: -1, l: 2, two_theta: 30.4001 },
    Line { h: 1, k: 3, l: 0, two_theta: 25.2789 },
  ]

  // No small change improves a fit on the fold at β = 89.94° either, but its misfit is 0.00187.
  refined = refine(:triclinic, start, copper, lines, held: [:b, :c])
  expect refined.outliers.is_empty() and refined.misfit < 0.0018
}
