// What several files of tests share. The model that they check against is in src/samples.tests.

import random
import ../src/samples { lines_of, radius }
import ../unitcell { Alignment, Cell, Corrections, Line, Options }

pub const keep_all = Options { reject_outliers: false }

// Each correction is refined from its value in `start`, or else held at its value in `held`.
pub fn alignment_of(
  refines_offset: Bool,
  refines_height: Bool,
  held: Corrections = Corrections {},
  start: Corrections = Corrections {},
) -> Alignment {
  Alignment(
    offset: if refines_offset { :refined(start.offset) } else { :held(held.offset) },
    height: if refines_height { :refined(start.height) } else { :held(held.height) },
    radius: radius,
  )
}

// Adds normal errors of this many degrees.
pub fn with_noise(lines: [Line], error: F64, edit rng: random.Rng) -> List<Line> {
  var noisy = copy lines
  for edit line in noisy { line.two_theta += error * rng.normal() }
  noisy
}

// Returns eight exact lines, none of which depends on c.
pub fn hk0_lines(cell: Cell) -> List<Line> {
  [1, 2, 3, 4].flat_map(h => lines_of(cell, [(h, 0, 0), (h, 1, 0)]))
}

// This cell is nearly flat. With these lines and this start, the damped steps crawl until they
// leap.
pub const valley_cell = Cell { a: 8.0, b: 24.0, c: 30.0, alpha: 97.0, beta: 130.0, gamma: 132.0 }
pub const valley_start = Cell { ..valley_cell, alpha: 94.0, beta: 128.0, gamma: 126.0 }

pub fn valley_lines() -> List<Line> {
  lines_of(valley_cell, [(1, 0, 0), (0, 1, 0), (0, 0, 1), (1, 1, 0)])
    + lines_of(valley_cell, [(0, 1, 1), (1, 0, 1), (1, 1, 1), (1, -1, 1)])
}
