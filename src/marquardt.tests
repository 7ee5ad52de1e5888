import ./cell { Cell, System }
import ./constraints { Constraints }
import ./line { Line }
import ./pattern { Pattern }
import ./samples { cell_of, copper, exact_line, exact_lines, is_near, model_misfit, noisy_lines }

fn unrefined_fit(system: System, guess: Cell, lines: [Line]) -> Fit {
  start = system.tie(guess)
  if not start.is_possible() { panic("the test's cell is impossible") }
  pattern = Pattern { wavelength: copper, lines: copy lines }
  Fit.new(Constraints { system }, start, pattern) else panic("a test's line is out of reach")
}

fn descended(system: System, guess: Cell, lines: [Line], max_steps: Size = 200) -> EndedFit {
  descend(unrefined_fit(system, guess, lines), max_steps)
}

test "exact lines give back their cell, in every system" {
  system = each(System.all)
  truth = cell_of(system)
  ended = descended(system, truth * each(0.97, 1.0, 1.001, 1.05), exact_lines(truth))
  expect ended.ending is :minimum
    and is_near(ended.fit.cell, truth, 1e-10)
    and ended.fit.steps.size <= 10
}

test "no nearby cell fits noisy lines better, by the model's reckoning" (
  seed: Int,
  system: System,
) {
  lines = noisy_lines(cell_of(system), seed)
  ended = descended(system, cell_of(system) * 1.02, lines)
  expect ended.ending is :minimum
    and ended.fit.misfit.is_near(model_misfit(ended.fit.cell, lines), 1e-12)
  for direction in system.directions() {
    for nudge in [-1e-6, 1e-6] {
      expect model_misfit(ended.fit.cell + direction * nudge, lines) > ended.fit.misfit
    }
  }
}

test "a start that's far too large overshoots, and recovers with more damping" {
  system = each(System.all)
  truth = cell_of(system)
  start = Cell { ..truth, a: truth.a * 3.0, b: truth.b * 3.0, c: truth.c * 3.0 }
  ended = descended(system, start, exact_lines(truth))
  expect ended.fit.steps[0].outcome == :reverted
    and ended.fit.steps[1].damping > ended.fit.steps[0].damping
  expect ended.ending is :minimum and is_near(ended.fit.cell, truth, 1e-10)
}

test "a start that's a million times too large recovers by damping alone" {
  truth = cell_of(:cubic)
  ended = descended(:cubic, System.cubic.tie(truth * 1e6), exact_lines(truth))
  expect ended.ending is :minimum and is_near(ended.fit.cell, truth, 1e-10)
  expect ended.fit.steps.any(step => step.damping > 1e5)
  for i in 1..ended.fit.steps.size {
    before = ended.fit.steps[i - 1]
    factor = if before.outcome == :reverted { 10.0 } else { 0.1 }
    expect (ended.fit.steps[i].damping / before.damping).is_near(factor, 1e-12)
  }
}

test "a fit whose damping has passed 1e30 is stuck, and leaps" {
  (reverted, next_damping) = each((32, 1e29), (34, 1e-24))
  truth = cell_of(:cubic)
  var fit = unrefined_fit(:cubic, truth * 1.02, exact_lines(truth))
  for _ in 0..reverted { fit = fit.begin_trial(truth * 0.0).revert() }
  ended = descend(fit, 200)
  expect (ended.fit.steps[reverted].damping / next_damping).is_near(1.0, 1e-12)
  expect ended.ending is :minimum and is_near(ended.fit.cell, truth, 1e-10)
}

test "a fit that's still stuck after its leap ends there" {
  truth = cell_of(:tetragonal)
  lines = [exact_line(truth, 1, 0, 0), Line { ..exact_line(truth, 0, 0, 1), weight: 1e-30 }]
  ended = descended(:tetragonal, truth * 1.02, lines)
  expect ended.ending is not :minimum and ended.fit.steps.size == 1
}

test "a start that puts a line at almost 180° isn't mistaken for a minimum" {
  truth = cell_of(:cubic)
  lines = [exact_line(truth, 1, 1, 1), exact_line(truth, 10, 0, 0)]
  ended = descended(:cubic, Cell { ..truth, a: 5.0 * copper * (1.0 + 1e-15) }, lines)
  expect ended.ending is :minimum and is_near(ended.fit.cell, truth, 1e-10)
}

test "it stops at the limit on steps" {
  truth = cell_of(:triclinic)
  ended = descended(:triclinic, truth * 1.05, exact_lines(truth), max_steps: 2)
  expect ended.fit.steps.size == 2 and ended.ending is not :minimum
}

test "one very heavy line doesn't end the fit early for the parameters that it leaves open" {
  truth = cell_of(:tetragonal)
  pinned = Line { ..exact_line(truth, 2, 0, 0), weight: 1e16 }
  lines = noisy_lines(truth, 1) + [pinned]
  best = descended(:tetragonal, Cell { ..truth, c: 6.2 }, lines).fit.cell
  again = descended(:tetragonal, Cell { ..best, c: best.c + 1e-4 }, lines)
  expect again.ending is :minimum and is_near(again.fit.cell, best, 1e-6)
}

test "a sharp rhombohedral cell converges, though its volume is a small difference of cosines" {
  angle = 2.0 + 0.25 * F64(each(0..40))
  truth = System.rhombohedral.tie(Cell { ..cell_of(:rhombohedral), a: 500.0 / angle, alpha: angle })
  ended = descended(:rhombohedral, truth * 0.998, exact_lines(truth))
  expect ended.ending is :minimum and is_near(ended.fit.cell, truth, 1e-7)
}

test "a fit that has no best cell gives up, and doesn't crawl on to the limit" {
  // The three lines would need a cell with a negative volume squared.
  lines = [
    Line { h: -1, k: -1, l: 4, two_theta: 41.74 },
    Line { h: -4, k: -3, l: 4, two_theta: 65.21 },
    Line { h: 4, k: -4, l: 3, two_theta: 65.14 },
  ]

  ended = descended(:rhombohedral, Cell { ..cell_of(:rhombohedral), a: 19.7, alpha: 37.0 }, lines)
  expect ended.ending is not :minimum and ended.fit.steps.size == 50
}
