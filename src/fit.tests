import ./alignment { Alignment, aligned }
import ./cell { System }
import ./constraints { Parameter }
import ./samples { cell_of, copper, exact_lines, radius }

const ones = Cell { a: 1.0, b: 1.0, c: 1.0, alpha: 1.0, beta: 1.0, gamma: 1.0 }

// A fit whose free parameters start 2% too large.
fn swollen_fit(system: System, alignment: Alignment = aligned, held: [Parameter] = []) -> Fit {
  truth = cell_of(system)
  start = system.tie(truth * 1.02)
  if not start.is_possible() { panic("the sample cells are far from flat") }
  pattern = Pattern { wavelength: copper, lines: exact_lines(truth), alignment }
  Fit.new(Constraints { system, held: copy held }, start, pattern)
    else panic("the sample lines are at low angles")
}

test "an accepted step moves the cell, keeps its ties and lowers the damping" {
  lopsided = Cell { a: -0.02, b: 0.3, c: -0.02, alpha: 0.1, beta: 0.1, gamma: 0.1 }
  fit = swollen_fit(:hexagonal).begin_trial(lopsided).finish()
  expect fit.steps
    == [Step { outcome: :accepted, damping: 1e-3, cell: fit.cell, misfit: fit.misfit }]
  expect fit.cell.a.is_near(9.42 * 1.02 * 0.98, 1e-12) and fit.cell.b == fit.cell.a
  expect (fit.cell.alpha, fit.cell.beta, fit.cell.gamma) == (90.0, 90.0, 120.0)
  expect fit.misfit < fit.starting_misfit and fit.damping == 1e-4
}

test "a step that's worse, no better or impossible is reverted, and raises the damping" {
  change = ones * each(0.05, 0.0, -0.9, -1.0, -2.0, 1e308, F64.nan())
  fit = swollen_fit(each(System.all)).begin_trial(change).finish()
  expect fit.steps
    == [Step { outcome: :reverted, damping: 1e-3, cell: fit.start, misfit: fit.starting_misfit }]

  expect fit.cell == fit.start and fit.misfit == fit.starting_misfit and fit.damping == 1e-2
}

test "the damping has a floor, so that it can rise again after any run of accepted steps" {
  var fit = swollen_fit(:cubic)
  for _ in 0..400 { fit = fit.begin_trial(ones * -1e-5).finish() }

  expect fit.steps.all(step => step.outcome == :accepted) and fit.damping == 1e-24
  expect fit.begin_trial(ones).revert().damping > 1e-24
}

test "a leap is a trial like any other, and leaves the next step all but undamped" {
  truth = cell_of(:hexagonal)
  (proposed, outcome) =
    each((Cell { ..truth, b: 1.0 }, Outcome.accepted), (truth * 1.5, Outcome.reverted))
  fit = swollen_fit(:hexagonal).begin_leap(proposed, Corrections {}).finish()
  expect fit.steps.map(step => step.outcome) == [outcome] and 0.0 < fit.damping < 1e-20
  expect fit.cell == if outcome == :accepted { truth } else { fit.start }
}

test "a step moves a refined correction with the cell, and never one that's held" {
  fit = swollen_fit(:cubic, Alignment(offset: :refined(0.25), height: :held(0.1), radius: radius))
  next = fit.begin_trial(ones * -0.02, Corrections { offset: -0.25, height: -0.1 }).finish()
  expect next.corrections == Corrections { offset: 0.0, height: 0.1 }
  expect next.steps.map(step => step.corrections) == [next.corrections]
}

test "a step to corrections that are worse, or aren't numbers, is reverted" {
  bad = each(5000.0, 1e308, F64.infinity(), F64.nan())
  fit = swollen_fit(
    :cubic,
    Alignment(offset: :refined(0.25), height: :refined(0.1), radius: radius),
  )
  trial =
    fit.begin_trial(ones * -0.02, each(Corrections { offset: bad }, Corrections { height: bad }))
  next = trial.finish()
  expect next.cell == next.start and next.corrections == Corrections { offset: 0.25, height: 0.1 }
  expect next.steps.map(step => (step.outcome, step.corrections)) == [(:reverted, next.corrections)]
}

test "neither a step nor a leap moves a held parameter, or one that's tied to it" {
  fit = swollen_fit(:hexagonal, held: [:b])
  trial = if each(true, false) {
    fit.begin_trial(ones * -0.02)
  } else {
    fit.begin_leap(cell_of(:hexagonal), Corrections {})
  }

  next = trial.finish()
  expect next.cell.c < next.start.c and next.cell == Cell { ..next.start, c: next.cell.c }
}
