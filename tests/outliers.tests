import random
import ../src/samples { cell_of, copper, exact_line, exact_lines, is_near, noisy_lines }
import ../unitcell { Line, Options, System, refine }

const keep_all = Options { reject_outliers: false }

test "a bad line is rejected, and the result is the one for a weight of 0" {
  system = each(System.all)
  truth = cell_of(system)
  (bad, error) = (each(0, 17, 35), each(-0.2, 1.0, 60.0))
  var lines = noisy_lines(truth, 3)
  lines[bad].two_theta += error

  refined = refine(system, truth, copper, lines)
  expect refined.outliers == [bad]
  expect refined.residuals[bad] is some(residual) and residual.is_near(error, 0.05)

  lines[bad].weight = 0.0
  var without = refine(system, truth, copper, lines, keep_all)
  without.outliers = [bad]
  expect refined == without
}

test "bad lines that are off by the same amount don't hide one another" {
  system = each(System.all)
  var lines = noisy_lines(cell_of(system), 4)
  bad: List<Size> = [2, 9, 16, 23, 30, 33]
  for position in bad { lines[position].two_theta += 0.3 }
  expect refine(system, cell_of(system), copper, lines).outliers == bad
  expect refine(system, cell_of(system), copper, lines, keep_all).outliers.is_empty()
}

test "a heavy, high-angle line that drags the cell to itself is still the one rejected" {
  truth = cell_of(:cubic)
  var lines = noisy_lines(truth, 5).first_items(6).list()
  high = exact_line(truth, 10, 1, 1)
  lines.push(Line { ..high, two_theta: high.two_theta + 5.0, weight: 100.0 })
  expect refine(:cubic, truth, copper, lines).outliers == [6]
}

test "a line is judged by its own weight" {
  truth = cell_of(:orthorhombic)
  var lines = noisy_lines(truth, 6)
  lines[4] = Line { ..lines[4], two_theta: lines[4].two_theta + 0.5, weight: 1e-4 }
  expect refine(:orthorhombic, truth, copper, lines).outliers.is_empty()
}

test "a line that would send c to infinity is rejected" {
  truth = cell_of(:tetragonal)
  var lines =
    [1, 2, 3, 4].flat_map(h => [exact_line(truth, h, 0, 0), exact_line(truth, h, 0, 1)].list())
  lines.push(Line { ..exact_line(truth, 1, 0, 1), two_theta: 5.0, weight: 100.0 })
  expect refine(:tetragonal, truth, copper, lines, keep_all) fails :not_converged
  refined = refine(:tetragonal, truth, copper, lines)
  expect refined.outliers == [8] and is_near(refined.cell, truth, 1e-10)
}

test "when only two lines fix c and they disagree, both are kept, and their residuals show it" {
  truth = cell_of(:hexagonal)
  var lines =
    [1, 2, 3, 4].flat_map(h => [exact_line(truth, h, 0, 0), exact_line(truth, h, 1, 0)].list())
  lines.extend([exact_line(truth, 0, 0, 2), exact_line(truth, 0, 0, 4)])
  lines[each(8, 9)].two_theta += 0.5
  refined = refine(:hexagonal, truth, copper, lines)
  expect refined.outliers.is_empty()
  expect refined.residuals[8..].all(residual => residual is some(degrees) and degrees.abs() > 0.05)
}

test "the only line that fixes c is kept, and doesn't stop others from being judged" {
  truth = cell_of(:hexagonal)
  var lines =
    [1, 2, 3, 4].flat_map(h => [exact_line(truth, h, 0, 0), exact_line(truth, h, 1, 0)].list())
  lines.push(exact_line(truth, 1, 0, 2))
  for position in [3, 8] { lines[position].two_theta += 0.5 }
  expect refine(:hexagonal, truth, copper, lines).outliers == [3]
}

test "a calculated pattern loses no line to rounding" {
  system = each(System.all)
  var lines = exact_lines(cell_of(system))
  lines[7].two_theta += each(0.0, 1e-9)
  expect refine(system, system.tie(cell_of(system) * 1.01), copper, lines).outliers.is_empty()
}

test "about one good pattern in a hundred loses a line" {
  system = each(System.cubic, System.triclinic)
  truth = cell_of(system)
  var alarms = 0
  for seed in 0..1000 {
    if not refine(system, truth, copper, noisy_lines(truth, seed)).outliers.is_empty() {
      alarms += 1
    }
  }

  expect 3 <= alarms <= 22
}

test "a search that runs out of steps fails, and doesn't keep the bad line" {
  truth = cell_of(:triclinic)
  var lines = noisy_lines(truth, 0).last_items(14).list()
  lines[5].two_theta += 0.4
  expect refine(:triclinic, truth, copper, lines).outliers == [5]

  // Two steps are just enough to fit all the lines, but not to fit them without the bad one.
  hurried = Options { max_steps: 2 }
  expect refine(:triclinic, truth, copper, lines, Options { ..keep_all, max_steps: 2 }) succeeds
  expect refine(:triclinic, truth, copper, lines, hurried) fails :not_converged
}

test "a limit on steps can fail a call, but never changes what it returns" (
  seed: Int,
  system: System,
) {
  truth = cell_of(system)
  var rng = random.new(seed)
  for _ in 0..5 {
    var lines = rng.sample(noisy_lines(truth, rng.below(1000)), 14)
    lines[0].two_theta += [0.4, 4.0][rng.below(2)]
    unhurried = refine(system, truth, copper, lines) catch :undetermined { continue }
    for max_steps in 1..=6 {
      hurried = refine(system, truth, copper, lines, Options { max_steps }) catch :not_converged {
        continue
      }

      expect hurried == unhurried
    }
  }
}
