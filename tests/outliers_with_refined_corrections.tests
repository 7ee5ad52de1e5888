// The search for outliers, when a correction is refined.

import random
import ../src/samples { cell_of, copper, exact_line, misaligned, noisy_lines, radius }
import ../unitcell { Alignment, Corrections, Line, refine }
import ./helpers { keep_all }

fn each_refining() -> Alignment {
  each(
    Alignment(offset: :refined(0.0)),
    Alignment(height: :refined(0.0), radius: radius),
    Alignment(offset: :refined(0.0), height: :refined(0.0), radius: radius),
  )
}

fn count_refined(alignment: Alignment) -> Int {
  [alignment.offset, alignment.height].count(one => one is :refined(_))
}

test "each refined correction takes one from the lines to spare" {
  alignment = each_refining()
  (spare_lines, rejected) = each((2, 0), (3, 1), (5, 1), (6, 2))
  truth = cell_of(:cubic)
  var lines = List.filled_by(
    1 + count_refined(alignment) + spare_lines,
    i => exact_line(truth, 1 + i, i % 2, 0),
  )

  // One more is bad than may be rejected, and each stands out from those after it.
  for position in 0..=rejected {
    lines[position + 1].two_theta += F64(0.002).powi(position) * 2.0
  }

  outliers = refine(:cubic, truth, copper, lines, alignment: alignment).outliers
  expect outliers == List.filled_by(rejected, i => Size(i + 1))
}

// These all have one Bragg angle, so any other line is alone in fixing a correction.
fn coincident_lines() -> List<Line> {
  truth = cell_of(:cubic)
  List.filled_by(10, i => {
    line = if i % 2 == 0 { exact_line(truth, 5, 1, 1) } else { exact_line(truth, 3, 3, 3) }
    Line { ..line, two_theta: line.two_theta + 0.001 * F64(i) }
  })
}

test "the only line that fixes the offset is kept, and doesn't stop others from being judged" {
  var lines = coincident_lines() + [exact_line(cell_of(:cubic), 1, 1, 1)]
  lines[10].two_theta += 0.1 * F64(each(0..10))
  lines[3].two_theta += 0.5
  free = Alignment(offset: :refined(0.0))
  expect refine(:cubic, cell_of(:cubic), copper, lines, alignment: free).outliers == [3]
}

test "when only two lines fix the offset and they disagree, both are kept" {
  truth = cell_of(:cubic)
  var lines = coincident_lines() + [exact_line(truth, 1, 1, 1), exact_line(truth, 2, 0, 0)]
  lines[each(10, 11)].two_theta += 2.0
  lines[3].two_theta += 0.5
  free = Alignment(offset: :refined(0.0))
  expect refine(:cubic, truth, copper, lines, alignment: free).outliers == [3]
}

// Student's t is also the root of what the line adds to the misfit, over the others' scatter, which
// needs no slopes. With 3 degrees of freedom, the limit is 10.869 for 6 lines and 11.453 for 7.
test "a line is judged by how much it adds to the misfit of a fit with the same corrections" (
  seed: Int,
) {
  alignment =
    each(each_refining(), Alignment(offset: :refined(0.0), height: :held(-24.0), radius: radius))
  truth = cell_of(:cubic)
  count = 4 + count_refined(alignment)
  limit = if count == 5 { 10.869 } else { 11.453 }
  var rng = random.new(seed)
  for _ in 0..10 {
    exact = rng.sample(List.filled_by(10, i => exact_line(truth, i + 1, 1, 0)), count + 1)
    var lines = misaligned(exact, truth, alignment.given())
    for edit line in lines { line.two_theta += 0.002 * rng.normal() }
    lines[count].two_theta += 0.1 * rng.normal()

    without = refine(:cubic, truth, copper, lines[..count], keep_all, alignment).misfit
    added = refine(:cubic, truth, copper, lines, keep_all, alignment).misfit - without
    t = (added / (without / 3.0)).sqrt()
    outliers = refine(:cubic, truth, copper, lines, alignment: alignment).outliers
    if t < 0.98 * limit { expect not outliers.has(count) }
    if t > 1.02 * limit { expect outliers.size == 1 }
  }
}

test "about one good pattern in a hundred loses a line" {
  set_time_limit(120s)
  truth = cell_of(:hexagonal)
  both = Alignment(offset: :refined(0.0), height: :refined(0.0), radius: radius)
  var alarms = 0
  for seed in 0..1000 {
    lines = misaligned(noisy_lines(truth, seed), truth, Corrections { offset: 0.2, height: -0.3 })
    if not refine(:hexagonal, truth, copper, lines, alignment: both).outliers.is_empty() {
      alarms += 1
    }
  }

  expect 3 <= alarms <= 22
}
