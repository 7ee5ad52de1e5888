import ./cell { System }
import ./constraints { Constraints }
import ./pattern { Line, Pattern }
import ./samples { cell_of, copper, exact_line, exact_lines, is_near, model_misfit, noisy_lines }

fn descended(system: System, guess: Cell, lines: [Line], max_steps: Size = 200) -> Fit {
  start = system.tie(guess)
  if not start.is_possible() { panic("the test's cell is impossible") }
  pattern = Pattern { wavelength: copper, lines: copy lines }
  fit = Fit.new(Constraints { system }, start, pattern) else panic("a test's line is out of reach")
  descend(fit, max_steps)
}

fn has_converged(fit: Fit) -> Bool { linearize(fit).ending(fit) is :minimum }

test "exact lines give back their cell, in every system" {
  system = each(System.all)
  truth = cell_of(system)
  fit = descended(system, truth * each(0.97, 1.0, 1.001, 1.05), exact_lines(truth))
  expect has_converged(fit) and is_near(fit.cell, truth, 1e-10) and fit.steps.size <= 10
}

test "no nearby cell fits noisy lines better, by the model's reckoning" (
  seed: Int,
  system: System,
) {
  lines = noisy_lines(cell_of(system), seed)
  fit = descended(system, cell_of(system) * 1.02, lines)
  expect has_converged(fit) and fit.misfit.is_near(model_misfit(fit.cell, lines), 1e-12)
  for direction in system.directions() {
    for nudge in [-1e-6, 1e-6] {
      expect model_misfit(fit.cell + direction * nudge, lines) > fit.misfit
    }
  }
}

test "a start that's far too large overshoots, and recovers with more damping" {
  system = each(System.all)
  truth = cell_of(system)
  start = Cell { ..truth, a: truth.a * 3.0, b: truth.b * 3.0, c: truth.c * 3.0 }
  fit = descended(system, start, exact_lines(truth))
  expect fit.steps[0].outcome == :reverted and fit.steps[1].damping > fit.steps[0].damping
  expect has_converged(fit) and is_near(fit.cell, truth, 1e-10)
}

test "a start that's a million times too large recovers by damping alone" {
  truth = cell_of(:cubic)
  fit = descended(:cubic, System.cubic.tie(truth * 1e6), exact_lines(truth))
  expect has_converged(fit) and is_near(fit.cell, truth, 1e-10)
  expect fit.steps.any(step => step.damping > 1e5)
  for i in 1..fit.steps.size {
    before = fit.steps[i - 1]
    factor = if before.outcome == :reverted { 10.0 } else { 0.1 }
    expect (fit.steps[i].damping / before.damping).is_near(factor, 1e-12)
  }
}

test "a fit whose damping has passed 1e30 is stuck, and leaps" {
  (reverted, next_damping) = each((32, 1e29), (34, 1e-24))
  truth = cell_of(:cubic)
  var fit = descended(:cubic, truth * 1.02, exact_lines(truth), max_steps: 0)
  for _ in 0..reverted { fit = fit.begin_trial(truth * 0.0).revert() }
  fit = descend(fit, 200)
  expect (fit.steps[reverted].damping / next_damping).is_near(1.0, 1e-12)
  expect has_converged(fit) and is_near(fit.cell, truth, 1e-10)
}

test "a fit that's still stuck after its leap ends there" {
  truth = cell_of(:tetragonal)
  lines = [exact_line(truth, 1, 0, 0), Line { ..exact_line(truth, 0, 0, 1), weight: 1e-30 }]
  fit = descended(:tetragonal, truth * 1.02, lines)
  expect not has_converged(fit) and fit.steps.size == 1
}

test "a start that puts a line at almost 180° isn't mistaken for a minimum" {
  truth = cell_of(:cubic)
  lines = [exact_line(truth, 1, 1, 1), exact_line(truth, 10, 0, 0)]
  fit = descended(:cubic, Cell { ..truth, a: 5.0 * copper * (1.0 + 1e-15) }, lines)
  expect has_converged(fit) and is_near(fit.cell, truth, 1e-10)
}

test "it stops at the limit on steps" {
  truth = cell_of(:triclinic)
  fit = descended(:triclinic, truth * 1.05, exact_lines(truth), max_steps: 2)
  expect fit.steps.size == 2 and not has_converged(fit)
}

test "one very heavy line doesn't end the fit early for the parameters that it leaves open" {
  truth = cell_of(:tetragonal)
  pinned = Line { ..exact_line(truth, 2, 0, 0), weight: 1e16 }
  lines = noisy_lines(truth, 1) + [pinned]
  best = descended(:tetragonal, Cell { ..truth, c: 6.2 }, lines).cell
  again = descended(:tetragonal, Cell { ..best, c: best.c + 1e-4 }, lines)
  expect has_converged(again) and is_near(again.cell, best, 1e-6)
}

test "a sharp rhombohedral cell converges, though its volume is a small difference of cosines" {
  angle = 2.0 + 0.25 * F64(each(0..40))
  truth = System.rhombohedral.tie(Cell { ..cell_of(:rhombohedral), a: 500.0 / angle, alpha: angle })
  fit = descended(:rhombohedral, truth * 0.998, exact_lines(truth))
  expect has_converged(fit) and is_near(fit.cell, truth, 1e-7)
}

test "a fit that has no best cell gives up, and doesn't crawl on to the limit" {
  // The three lines would need a cell with a negative volume squared.
  lines = [
    Line { h: -1, k: -1, l: 4, two_theta: 41.74 },
    Line { h: -4, k: -3, l: 4, two_theta: 65.21 },
    Line { h: 4, k: -4, l: 3, two_theta: 65.14 },
  ]

  fit = descended(:rhombohedral, Cell { ..cell_of(:rhombohedral), a: 19.7, alpha: 37.0 }, lines)
  expect not has_converged(fit) and fit.steps.size == 50
}
