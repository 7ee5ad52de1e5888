// A fit in progress, which changes only by a trial step that's accepted or reverted.

must only panic explicitly

import ./alignment { Corrections, keeps_held }
import ./cell { Cell, has_symmetry }
import ./columns { Columns }
import ./constraints { Constraints, agree_on }
import ./equations { Linearized, equations_of }
import ./least_squares { Row, Unknowns }
import ./line { are_finite }
import ./pattern { Pattern }

const first_damping = 1e-3
const damping_factor = 10.0

// Less than this would make no difference to a step, and a damping of 0 could never rise again.
const least_damping = 1e-24

pub type Outcome = accepted | reverted

// A finished trial step: the damping that it used, and the cell, corrections and misfit that it
// left.
pub data Step {
  outcome: Outcome,
  damping: F64,
  cell: Cell,
  misfit: F64,
  corrections: Corrections = Corrections {},
}

// A Fit can't be copied, and a Trial holds it until the trial is finished. So no second trial can
// begin before then.
pub unique type Fit {
  pub readonly constraints: Constraints,
  pub readonly pattern: Pattern,
  pub readonly start: Cell,
  pub readonly starting_misfit: F64,
  pub readonly cell: Cell,
  pub readonly corrections: Corrections,
  pub readonly misfit: F64,
  pub readonly damping: F64 = first_damping,
  pub readonly steps: List<Step> = [],
}
  claim @start.is_possible() and has_symmetry(@start, @constraints.system)
  claim @cell.is_possible() and has_symmetry(@cell, @constraints.system)
  claim identical(@pattern.misfit(@cell, @corrections), some(@misfit))
  claim every step in @steps { has_symmetry(step.cell, @constraints.system) }
  claim agree_on(@constraints.held, @cell, @start)
  claim every step in @steps { agree_on(@constraints.held, step.cell, @start) }
  claim keeps_held(@corrections, @pattern.alignment)
  claim every step in @steps { keeps_held(step.corrections, @pattern.alignment) }
  claim identical(@pattern.misfit(@start, @pattern.alignment.given()), some(@starting_misfit))
  claim are_finite(@pattern.lines)
  claim 0.0 <= @misfit <= @starting_misfit
  claim every step in @steps {
    step.cell.is_possible()
      and identical(@pattern.misfit(step.cell, step.corrections), some(step.misfit))
  }
  claim is_descent((@start, @pattern.alignment.given(), @starting_misfit), @steps)
  claim identical(
    (@cell, @corrections, @misfit),
    state_after((@start, @pattern.alignment.given(), @starting_misfit), @steps, @steps.size),
  )

// Returns none if the starting cell gives a fitted line no angle.
pub fn Fit.new(take constraints: Constraints, start: Cell, take pattern: Pattern) -> Fit? {
  proved require start.is_possible() and has_symmetry(start, constraints.system)
  proved require are_finite(pattern.lines)

  corrections = pattern.alignment.given()
  misfit = try pattern.misfit(start, corrections)
  Fit { constraints, pattern, start, starting_misfit: misfit, cell: start, corrections, misfit }
}

// Returns a new fit to the same lines, back at the starting cell.
pub fn Fit.rewound(self) -> Fit {
  Fit.new(@constraints, @start, @pattern) else panic("the lines were within reach before")
}

// Returns a new fit that has leapt to where this one is, and so is all but undamped.
pub fn Fit.undamped_copy(self) -> Fit { @rewound().begin_leap(@cell, @corrections).finish() }

// Returns a new fit at the starting cell, in which the lines at these positions have no weight.
pub fn Fit.restarted_without(self, left_out: [Size]) -> Fit {
  Fit.new(@constraints, @start, @pattern.without(left_out))
    else panic("the lines that remain were within reach before")
}

pub fn Fit.columns(self) -> Columns { Columns(@constraints, @pattern.alignment) }

// How many free parameters there are, counting the refined corrections.
pub fn Fit.unknowns(self) -> Unknowns { @columns().count() }

// Splits an amount for each unknown into the cell's relative change and the corrections' own.
pub fn Fit.spread(self, amounts: Row) -> (Cell, Corrections) {
  columns = @columns()
  (columns.cell_part(amounts), columns.corrections_part(amounts))
}

// The degrees of freedom: how many more fitted lines there are than free parameters.
pub fn Fit.spare_lines(self) -> Int { @pattern.lines.count(line => line.is_fitted()) - @unknowns() }

// The variance of a line whose weight is 1. It means nothing unless there are lines to spare.
pub fn Fit.scatter(self) -> F64 { @scaled_by_scatter(1.0) }

// Turns a variance that takes the scatter to be 1 into the real one.
pub fn Fit.scaled_by_scatter(self, variance: F64) -> F64 {
  variance * @misfit / F64(@spare_lines())
}

// The linear problem that stands for the fit near its present cell.
pub fn Fit.linearized(self) -> Linearized {
  Linearized.of(equations_of(@pattern, @cell, @corrections, @constraints), @unknowns())
}

// A cell on trial. It has no misfit if it's impossible, or gives a fitted line no angle.
pub unique type Trial { fit: Fit, cell: Cell, corrections: Corrections, misfit: F64? } must finish
  claim if @misfit is not none {
    @cell.is_possible()
      and has_symmetry(@cell, @fit.constraints.system)
      and agree_on(@fit.constraints.held, @cell, @fit.start)
      and keeps_held(@corrections, @fit.pattern.alignment)
      and identical(@fit.pattern.misfit(@cell, @corrections), @misfit)
  }

// Tries the cell whose parameters are each larger by their own fraction in `change`, with the
// corrections larger by `adjustment`.
pub fn Fit.begin_trial(take self, change: Cell, adjustment: Corrections = Corrections {}) -> Trial {
  (cell, corrections) = (@cell + @cell * change, @corrections + adjustment)
  trial_of(self, cell, corrections)
}

// Tries a step that has an amount for each unknown.
pub fn Fit.begin_step(take self, amounts: Row) -> Trial {
  (change, adjustment) = @spread(amounts)
  @begin_trial(change, adjustment)
}

// Tries a cell that was found some other way. It should be all but the best, so the steps from
// there need no damping.
pub fn Fit.begin_leap(take self, cell: Cell, corrections: Corrections) -> Trial {
  var fit = take self
  fit.damping = least_damping
  trial_of(fit, cell, corrections)
}

fn trial_of(take fit: Fit, proposed: Cell, adjusted: Corrections) -> Trial {
  cell = fit.constraints.system.tie(fit.constraints.hold(proposed, fit.start))
  corrections = fit.pattern.alignment.hold(adjusted)
  misfit = if cell.is_possible() { fit.pattern.misfit(cell, corrections) } else { none }
  Trial { fit, cell, corrections, misfit }
}

pub fn Trial.is_better(self) -> Bool { @misfit is some(misfit) and misfit < @fit.misfit }

pub fn Trial.finish(take self) -> Fit {
  if @is_better() { @accept() } else { @revert() }
}

pub fn Trial.accept(take self) -> Fit {
  proved require @is_better()
  claim result.misfit < old @fit.misfit and identical(result.cell, old @cell)
  claim identical(result.corrections, old @corrections)

  Trial { fit, cell, corrections, misfit: tried } = take self
  misfit = tried else panic("a better trial has a misfit")
  var next = take fit
  next.steps.push(Step { outcome: :accepted, damping: next.damping, cell, misfit, corrections })
  next.cell = cell
  next.corrections = corrections
  next.misfit = misfit
  next.damping = max(next.damping / damping_factor, least_damping)
  next
}

pub fn Trial.revert(take self) -> Fit {
  claim identical(result.cell, old @fit.cell) and identical(result.misfit, old @fit.misfit)
  claim identical(result.corrections, old @fit.corrections)

  Trial { fit, .. } = take self
  var next = take fit
  next.steps.push(Step {
    outcome: :reverted,
    damping: next.damping,
    cell: next.cell,
    misfit: next.misfit,
    corrections: next.corrections,
  })

  next.damping *= damping_factor
  next
}

// Where a fit stands: its cell, its corrections and their misfit.
pub type State = (Cell, Corrections, F64)

// Whether each accepted step lowered the misfit, and each reverted one changed nothing.
pub spec fn is_descent(start: State, steps: [Step]) -> Bool {
  every position, step in steps { follows(step, state_after(start, steps, position)) }
}

spec fn follows(step: Step, before: State) -> Bool {
  match step.outcome {
    :accepted => step.misfit < before.2
    :reverted => identical((step.cell, step.corrections, step.misfit), before)
  }
}

// Where a fit stands after the first `count` steps.
pub spec fn state_after(start: State, steps: [Step], count: Int) -> State {
  if steps.get(count - 1) is some(step) {
    (step.cell, step.corrections, step.misfit)
  } else {
    start
  }
}
