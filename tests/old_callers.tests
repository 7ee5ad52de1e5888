// What a program could write before there were corrections has to go on compiling.

import ../src/samples { cell_of, copper }
import ../unitcell { Cell, Failure, Line, Options, Refinement, Step, refine }

fn fitted_cell(lines: [Line]) -> Cell fails Failure {
  Options { max_steps, reject_outliers } = Options {}
  refine(:cubic, cell_of(:cubic), copper, lines, Options { max_steps, reject_outliers }).cell
}

fn blamed_line(failure: Failure) -> Size? {
  match failure {
    :zero_indices(at) | :bad_angle(at) | :bad_weight(at) | :out_of_reach(at) => at
    :bad_wavelength | :impossible_cell | :broken_ties | :undetermined | :not_converged => none
  }
}

test "a caller can list its failures, and match each case" {
  _ = fitted_cell([Line { h: 0, k: 0, l: 0, two_theta: 20.0 }]) catch failure {
    expect blamed_line(failure) == 0
    return
  }

  panic("the line should have been refused")
}

test "a caller can build a result of its own, which has no corrections" {
  cell = cell_of(:cubic)
  stub = Refinement {
    cell,
    errors: none,
    residuals: [],
    outliers: [],
    misfit: 1.0,
    starting_misfit: 1.0,
    steps: [Step { outcome: :reverted, damping: 1e-3, cell, misfit: 1.0 }],
  }

  expect stub.corrections.offset == 0.0 and stub.steps[0].corrections == stub.corrections
}
