// The search for outliers, with nothing held and no corrections.

import random
import ../src/samples {
  cell_of, copper, exact_line, exact_lines, is_near, lines_of, noisy_lines, parameters,
}
import ../unitcell { Line, Options, System, refine }
import ./helpers { hk0_lines, keep_all, with_noise }

test "a bad line is rejected, and the result is the one for a weight of 0" {
  system = each(System.all)
  truth = cell_of(system)
  (bad, error) = (each(0, 17, 35), each(-0.2, 1.0, 60.0))
  var lines = noisy_lines(truth, 3)
  lines[bad].two_theta += error

  refined = refine(system, truth, copper, lines)
  expect refined.outliers == [bad]
  expect refined.residuals[bad] is some(residual) and residual.is_near(error, 0.05)

  lines[bad].weight = 0.0
  var without = refine(system, truth, copper, lines, keep_all)
  without.outliers = [bad]
  expect refined == without
}

test "bad lines that are off by the same amount don't hide one another" {
  system = each(System.all)
  var lines = noisy_lines(cell_of(system), 4)
  bad: List<Size> = [2, 9, 16, 23, 30, 33]
  for position in bad { lines[position].two_theta += 0.3 }
  expect refine(system, cell_of(system), copper, lines).outliers == bad
  expect refine(system, cell_of(system), copper, lines, keep_all).outliers.is_empty()
}

test "a heavy, high-angle line that drags the cell to itself is still the one rejected" {
  truth = cell_of(:cubic)
  var lines = noisy_lines(truth, 5).first_items(6).list()
  high = exact_line(truth, 10, 1, 1)
  lines.push(Line { ..high, two_theta: high.two_theta + 5.0, weight: 100.0 })
  expect refine(:cubic, truth, copper, lines).outliers == [6]
}

test "a good line that looks worst, while two bad ones drag the cell, is kept in the end" {
  truth = cell_of(:cubic)
  high = Line { ..exact_line(truth, 9, 1, 1), weight: 0.5 }
  bad = Line { ..high, two_theta: high.two_theta + 1.0 }
  lines = [high, bad, bad] + noisy_lines(truth, 5).first_items(12).list()

  dragged = refine(:cubic, truth, copper, lines, keep_all).residuals
  expect dragged[0] is some(good) and dragged[1] is some(wrong) and good.abs() > wrong.abs()
  expect refine(:cubic, truth, copper, lines).outliers == [1, 2]
}

test "one line is rejected for every three to spare, and no more" {
  (spare_lines, rejected) = each((2, 0), (3, 1), (5, 1), (6, 2), (8, 2), (9, 3), (11, 3), (12, 4))
  truth = cell_of(:cubic)
  var lines = exact_lines(truth).last_items(1 + spare_lines).list()

  // One more is bad than may be rejected, and each stands out from those after it.
  for position in 0..=rejected { lines[position].two_theta += F64(0.02).powi(position) * 20.0 }
  lines.extend([Line { ..lines[0], weight: 0.0 }; 3])
  expect refine(:cubic, truth, copper, lines).outliers == List.filled_by(rejected, i => Size(i))
}

test "a line that can't diffract in the cell that the others give is rejected" {
  truth = cell_of(:cubic)
  lines = noisy_lines(truth, 5) + [Line { h: 11, k: 0, l: 0, two_theta: 160.0 }]
  refined = refine(:cubic, System.cubic.tie(truth * 1.1), copper, lines)
  expect refined.outliers == [36] and refined.residuals[36] is none
  expect is_near(refined.cell, truth, 0.002)
}

test "a line is kept if the others have no best cell without it" {
  // Each h 0 1 line is just below its h 0 0, so only 1 0 2 keeps c from infinity.
  truth = cell_of(:tetragonal)
  var lines = [1, 2, 3].flat_map(h => {
    axial = exact_line(truth, h, 0, 0)
    [axial, Line { ..axial, l: 1, two_theta: axial.two_theta - 0.001 }].list()
  })

  expect refine(:tetragonal, truth, copper, lines, keep_all) fails :not_converged
  lines.push(Line { ..lines[0], l: 2, two_theta: lines[0].two_theta + 1.0 })
  expect refine(:tetragonal, truth, copper, lines)
    == refine(:tetragonal, truth, copper, lines, keep_all)
}

test "lines of weight 0 don't change how far out a line has to be" {
  truth = cell_of(:cubic)
  var lines = noisy_lines(truth, 3), verdicts = Set<List<Size>>()
  unweighted = List.filled(360, Line { ..lines[0], weight: 0.0 })
  for _ in 0..40 {
    lines[17].two_theta += 0.002
    outliers = refine(:cubic, truth, copper, lines).outliers
    expect refine(:cubic, truth, copper, lines + unweighted).outliers == outliers
    verdicts.add(outliers)
  }

  expect verdicts.keys() == [[], [17]]
}

// Tables give t = 10.215 for 3 degrees of freedom, at 1% shared among 5 lines. The other four have
// s = 0.02582°, so the limit is 10.215 s √(1 + 1/4) = 0.2949° from their mean.
test "one of five readings is rejected just where the tables of Student's t say" {
  (error, is_rejected) = each((0.294, false), (0.296, true))
  lines = [59.97, 59.99, 60.01, 60.03, 60.0 + each(error, -error)].map(two_theta => Line {
    h: 1,
    k: 0,
    l: 0,
    two_theta,
  })

  expect refine(:cubic, cell_of(:cubic), 8.0, lines).outliers == if is_rejected { [4] } else { [] }
}

test "a line has to be 0.000001° out to be rejected, and no more if the others are exact" {
  system = each(System.all)
  (error, is_rejected) = each((0.9e-6, false), (1.1e-6, true), (0.005, true))
  var lines = exact_lines(cell_of(system))
  lines[7].two_theta += each(error, -error)
  outliers = refine(system, cell_of(system), copper, lines).outliers
  expect outliers == if is_rejected { [7] } else { [] }
}

test "a line is judged by its own weight" {
  truth = cell_of(:orthorhombic)
  var lines = noisy_lines(truth, 6)
  lines[4] = Line { ..lines[4], two_theta: lines[4].two_theta + 0.5, weight: 1e-4 }
  expect refine(:orthorhombic, truth, copper, lines).outliers.is_empty()
}

test "a line that would send c to infinity is rejected" {
  truth = cell_of(:tetragonal)
  var lines =
    [1, 2, 3, 4].flat_map(h => [exact_line(truth, h, 0, 0), exact_line(truth, h, 0, 1)].list())
  lines.push(Line { ..exact_line(truth, 1, 0, 1), two_theta: 5.0, weight: 100.0 })
  expect refine(:tetragonal, truth, copper, lines, keep_all) fails :not_converged
  refined = refine(:tetragonal, truth, copper, lines)
  expect refined.outliers == [8] and is_near(refined.cell, truth, 1e-10)
}

test "when only two lines fix c and they disagree, both are kept, and their residuals show it" {
  truth = cell_of(:hexagonal)
  var lines = hk0_lines(truth)
  lines.extend([exact_line(truth, 0, 0, 2), exact_line(truth, 0, 0, 4)])
  lines[each(8, 9)].two_theta += 0.5
  refined = refine(:hexagonal, truth, copper, lines)
  expect refined.outliers.is_empty()
  expect refined.residuals[8..].all(residual => residual is some(degrees) and degrees.abs() > 0.05)
}

test "the only line that fixes c is kept, and doesn't stop others from being judged" {
  truth = cell_of(:hexagonal)
  var lines = hk0_lines(truth)
  lines.push(exact_line(truth, 1, 0, 2))
  for position in [3, 8] { lines[position].two_theta += 0.5 }
  expect refine(:hexagonal, truth, copper, lines).outliers == [3]
}

test "a calculated pattern loses no line to rounding" {
  system = each(System.all)
  var lines = exact_lines(cell_of(system))
  lines[7].two_theta += each(0.0, 1e-9)
  expect refine(system, system.tie(cell_of(system) * 1.01), copper, lines).outliers.is_empty()
}

test "about one good pattern in a hundred loses a line" {
  system = each(System.cubic, System.triclinic)
  truth = cell_of(system)
  var alarms = 0
  for seed in 0..1000 {
    if not refine(system, truth, copper, noisy_lines(truth, seed)).outliers.is_empty() {
      alarms += 1
    }
  }

  expect 3 <= alarms <= 22
}

test "a call that runs out of steps fails, and doesn't keep the bad line" {
  truth = cell_of(:triclinic)
  var lines = noisy_lines(truth, 0).last_items(14).list()
  lines[5].two_theta += 0.4
  expect refine(:triclinic, truth, copper, lines).outliers == [5]

  // Two steps are just enough to fit all the lines, but not to fit them without the bad one.
  few_steps = Options { max_steps: 2 }
  expect refine(:triclinic, truth, copper, lines, Options { ..keep_all, max_steps: 2 }) succeeds
  expect refine(:triclinic, truth, copper, lines, few_steps) fails :not_converged
}

test "a limit on steps can fail a call, but never changes what it returns" (
  seed: Int,
  system: System,
) {
  truth = cell_of(system)
  var rng = random.new(seed)
  for _ in 0..5 {
    var lines = rng.sample(noisy_lines(truth, rng.below(1000)), 14)
    lines[0].two_theta += [0.4, 4.0][rng.below(2)]
    unlimited = refine(system, truth, copper, lines) catch :undetermined { continue }
    for max_steps in 1..=6 {
      limited = refine(system, truth, copper, lines, Options { max_steps }) catch :not_converged {
        continue
      }

      expect limited == unlimited
    }
  }
}

test "a bad line is rejected even if its weight pins the cell to it" {
  truth = cell_of(:cubic)
  var lines = noisy_lines(truth, 3)
  lines[17] = Line { ..lines[17], two_theta: lines[17].two_theta + 1.0, weight: 1e12 }
  refined = refine(:cubic, truth, copper, lines)
  expect refined.outliers == [17] and is_near(refined.cell, truth, 0.002)
}

test "whatever the weights, a line that the others show to be far out is rejected" (
  seed: Int,
  system: System,
) {
  truth = cell_of(system)
  var rng = random.new(seed)
  for _ in 0..10 {
    // Some good lines are very heavy too, and as precise as their weights say.
    var lines = noisy_lines(truth, rng.below(1000))
    for _ in 0..rng.between(0, 3) {
      at = rng.below(lines.size)
      Line { h, k, l, .. } = lines[at]
      lines[at] = Line { ..exact_line(truth, h, k, l), weight: F64(10).pow(16.0 * rng.float()) }
    }

    bad = rng.below(lines.size)
    lines[bad].two_theta += 0.5 + 2.0 * rng.float()
    lines[bad].weight = F64(10).pow(16.0 * rng.float())
    refined = refine(system, truth, copper, lines)
    expect refined.outliers.has(bad)
    for i, parameter in parameters(truth) {
      expect parameters(refined.cell)[i].is_near(parameter, parameter * 0.002)
    }
  }
}

test "a bad line is rejected, though a fit that keeps it crawls until it runs out of steps" {
  truth = cell_of(:rhombohedral)
  lines = lines_of(truth, [
    (1, 0, 0),
    (1, 1, 0),
    (1, 1, 1),
    (1, -1, 0),
    (2, 1, 0),
    (2, 1, 1),
    (2, 2, 1),
  ]) + [Line { h: 1, k: 1, l: 1, two_theta: 100.0, weight: 1e4 }]
  expect refine(:rhombohedral, truth, copper, lines, keep_all) fails :not_converged
  refined = refine(:rhombohedral, truth, copper, lines)
  expect refined.outliers == [7] and is_near(refined.cell, truth, 1e-10)
}

test "two lines that alone fix c and disagree don't hide a bad line among the rest" {
  truth = cell_of(:hexagonal)
  var lines = hk0_lines(truth)
  lines.extend([exact_line(truth, 0, 0, 2), exact_line(truth, 0, 0, 4)])
  lines[9].two_theta += 2.0
  lines[3].two_theta += 0.5
  refined = refine(:hexagonal, truth, copper, lines)
  expect refined.outliers == [3] and refined.cell.a.is_near(truth.a, 1e-5)
}

test "the lines that can be checked are judged, whatever is wrong with those that can't" (
  seed: Int,
) {
  system = each(System.tetragonal, System.hexagonal, System.orthorhombic)
  truth = cell_of(system)
  var rng = random.new(seed), lines = List<Line>()
  for h in 1..=4 {
    for k in 0..=3 { lines.push(exact_line(truth, h, k, 0)) }
  }

  checkable = lines.size
  bad = rng.sample(List.filled_by(checkable, position => position), rng.between(1, 2))
  for position in bad { lines[position].two_theta += 0.3 + 2.0 * rng.float() }

  // Only one or two lines fix c, and each is out by anything up to 3°.
  for l in 2..2 + rng.between(1, 2) {
    line = exact_line(truth, rng.below(3), rng.below(3), l)
    lines.push(Line { ..line, two_theta: line.two_theta + 3.0 * rng.float().powi(3) })
  }

  outliers = refine(system, truth, copper, with_noise(lines, 0.01, edit rng)).outliers
  expect bad.all(position => outliers.has(position))
  expect outliers.all(position => position < checkable)
}

// Four readings of 1 0 0, whose mean has a standard error of 0.013°. At a wavelength of 8, a mean
// of 60° puts 2 0 0 at 180°.
fn readings_around(mean: F64) -> List<Line> {
  [-0.03, -0.01, 0.01, 0.03].map(error => Line { h: 1, k: 0, l: 0, two_theta: mean + error })
}

test "a good line near 180° is kept, though the others put it just out of reach" {
  // It puts 1 0 0 at 59.997°, which is only 3.3 standard errors from their mean.
  lines = readings_around(60.04) + [Line { h: 2, k: 0, l: 0, two_theta: 179.0 }]
  expect refine(:cubic, cell_of(:cubic), 8.0, lines).outliers.is_empty()
}

test "a bad line is rejected, though the others put it near 180°, where any angle seems possible" {
  // It puts 1 0 0 at 59.0°, which is 78 standard errors from their mean.
  lines = readings_around(59.999) + [Line { h: 2, k: 0, l: 0, two_theta: 160.0 }]
  expect refine(:cubic, cell_of(:cubic), 8.0, lines).outliers == [4]
}

test "a faint line that's read at almost 180° is allowed its own large error" {
  // The others put it at 171.1°, and its weight allows it an error of 2.6°.
  lines = readings_around(59.8) + [Line { h: 2, k: 0, l: 0, two_theta: 179.9, weight: 1e-4 }]
  expect refine(:cubic, cell_of(:cubic), 8.0, lines).outliers.is_empty()
}

// Student's t is also the root of what the line adds to the misfit, over the others' scatter. That
// needs no slopes, and holds at any angle. The limit for these five lines is 10.215.
test "at any angle, a line is judged by how much it adds to the misfit" (seed: Int) {
  var rng = random.new(seed)
  for _ in 0..50 {
    others = readings_around(60.0 + (2.0 * rng.float() - 1.0).powi(3))
    two_theta = 180.0 - F64(10).pow(3.5 * rng.float() - 2.0)
    weight = F64(10).pow(4.0 * rng.float() - 2.0)
    lines = others + [Line { h: 2, k: 0, l: 0, two_theta, weight }]

    without = refine(:cubic, cell_of(:cubic), 8.0, others, keep_all).misfit
    added = refine(:cubic, cell_of(:cubic), 8.0, lines, keep_all).misfit - without
    t = (added / (without / 3.0)).sqrt()
    outliers = refine(:cubic, cell_of(:cubic), 8.0, lines).outliers
    if t < 9.0 { expect outliers.is_empty() }
    if t > 11.5 { expect outliers == [4] }
  }
}

test "a bad line is found from the starting cell, if the fit that keeps it runs off" {
  truth = cell_of(:tetragonal)
  bad = Line { h: 2, k: 0, l: 0, two_theta: 80.0, weight: 100.0 }
  lines = [bad] + lines_of(truth, [(3, 2, 1), (3, 2, 2), (2, 0, 1), (2, 2, 2), (3, 1, 2)])
  expect refine(:tetragonal, truth, copper, lines, keep_all) fails :not_converged
  expect refine(:tetragonal, truth, copper, lines).outliers == [0]
}
