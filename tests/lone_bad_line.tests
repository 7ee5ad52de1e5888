// A lone bad line is never kept, if the others plainly miss it. These patterns are short, so that
// one line can drag a fit far. What's right is worked out by refining without each line in turn.

import random
import ../src/samples {
  cell_of, choice_of, copper, exact_line, lines_of, misaligned, model_directions,
}
import ../unitcell { Alignment, Cell, Corrections, Line, Options, Parameter, Refinement, System }
import ./helpers { alignment_of, with_noise }

data Call {
  system: System,
  start: Cell,
  lines: List<Line>,
  alignment: Alignment = Alignment(),
  held: List<Parameter>,
}

fn Call.refine(self) -> Refinement {
  unitcell.refine(@system, @start, copper, @lines, alignment: @alignment, held: @held)
}

// Gives these lines a weight of 0, and keeps all the others.
fn Call.without(self, left_out: [Size]) -> Refinement {
  var lines = copy @lines
  for position in left_out { lines[position].weight = 0.0 }
  options = Options { reject_outliers: false }
  unitcell.refine(@system, @start, copper, lines, options, @alignment, @held)
}

// Whether the others fit 200 times better without this line than without any other one, and none of
// them is alone in fixing a parameter. Student's t is then well past its limit for any pattern.
fn Call.plainly_misses(self, bad: Size) -> Bool {
  least = @without([bad]).misfit catch _ { return false }
  for other in 0..@lines.size {
    if other == bad { continue }
    _ = @without([bad, other]) catch _ { return false }
    misfit = @without([other]).misfit catch _ { continue }
    if misfit < 200.0 * least { return false }
  }

  true
}

fn expect_rejected_if_plainly_missed(call: Call, bad: Size) {
  refined = call.refine() catch failure {
    expect failure is :zero_indices(_) | :out_of_reach(_) or not call.plainly_misses(bad)
    return
  }

  expect refined.outliers.has(bad) or not call.plainly_misses(bad)
  if refined.outliers == [bad] {
    expect refined == Refinement { ..call.without([bad]), outliers: [bad] }
  }
}

// Draws lines from a cell's lowest, with normal errors of 0.003°.
fn low_lines(cell: Cell, count: Size, edit rng: random.Rng) -> List<Line> {
  var all = List<Line>()
  for h in 0..=4 {
    for k in -3..=3 {
      for l in -3..=3 { all.push(exact_line(cell, h, k, l)) }
    }
  }

  all.retain(line => 0.0 < line.two_theta < 120.0)
  all.sort_by(line => line.two_theta)
  all.dedup_by(line => (1e6 * line.two_theta).round())
  var lines = rng.sample(all.first_items(count + rng.below(2 * count)), count)
  lines.sort_by(line => line.two_theta)
  with_noise(lines, 0.003, edit rng)
}

// Misreads a line by 0.1° to 5°, or gets one of its indices wrong.
fn slipped(line: Line, edit rng: random.Rng) -> Line {
  slip = [-2, -1, 1, 2][rng.below(4)]
  match rng.below(6) {
    0 => Line { ..line, h: line.h + slip }
    1 => Line { ..line, k: line.k + slip }
    2 => Line { ..line, l: line.l + slip }
    else => Line { ..line, two_theta: line.two_theta + F64(slip) * 0.1 * F64(25).pow(rng.float()) }
  }
}

test "a line that the others plainly miss is rejected, whatever is held or refined" (
  seed: Int,
  system: System,
) {
  (refines_offset, refines_height) = (each(false, true), each(false, true))
  needed = Corrections { offset: 0.1, height: -0.2 }
  alignment = alignment_of(refines_offset, refines_height, held: needed)

  var rng = random.new(seed)
  (truth, held) = (cell_of(system), choice_of(rng.below(64) & rng.below(64)))
  directions = model_directions(system, held)
  var start = truth
  for direction in directions { start += truth * direction * (0.04 * rng.float() - 0.02) }

  unknowns = directions.size + [refines_offset, refines_height].count(is_refined => is_refined)
  read = low_lines(truth, unknowns + rng.between(4, 7), edit rng)
  good = misaligned(read, truth, needed)
  for bad in [0, 1, rng.below(good.size)] {
    var lines = copy good
    lines[bad] = slipped(lines[bad], edit rng)
    expect_rejected_if_plainly_missed(Call { system, start, lines, alignment, held }, bad)
  }
}

test "any slip in one index of a short monoclinic pattern is caught, whichever parameter is held" {
  truth = cell_of(:monoclinic)
  indices = [(0, 2, 0), (1, 1, 0), (0, 2, 1), (1, 2, -1), (0, 4, 0), (1, 3, 0), (1, 4, -1)].list()
    + [(2, 2, -1), (1, 5, 0)]
  var rng = random.new(1)
  good = with_noise(lines_of(truth, indices), 0.003, edit rng)

  (held, bad) = (each(Parameter.all), each(0..good.size))
  for slip in [-2, -1, 1, 2] {
    for (h, k, l) in [(slip, 0, 0), (0, slip, 0), (0, 0, slip)] {
      var lines = copy good
      lines[bad] = Line { ..good[bad], h: good[bad].h + h, k: good[bad].k + k, l: good[bad].l + l }
      call = Call { system: :monoclinic, start: truth, lines, held: [held] }
      expect_rejected_if_plainly_missed(call, bad)
    }
  }
}
