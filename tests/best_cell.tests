// If there's a best cell, it's found. These lines are exact, so the best cell is the true one.

import random
import ../src/samples { cell_of, copper, exact_line, exact_lines, is_near, lines_of }
import ../unitcell { Cell, Line, System, refine }
import ./helpers { keep_all, valley_cell, valley_lines, valley_start }

test "an oblique cell is found, though the first steps send b off toward infinity" {
  truth = Cell { a: 19.0, b: 24.0, c: 11.0, alpha: 129.0, beta: 169.0, gamma: 54.0 }
  start = Cell { ..truth, alpha: 126.0, beta: 166.0, gamma: 50.0 }
  lines = lines_of(truth, [(3, 0, -1), (1, 3, -3), (2, -1, 1), (3, -1, -1), (0, 3, 1)])
    + lines_of(truth, [(1, -2, 0), (3, -1, -2), (1, 1, 0), (3, 1, 0), (2, 2, 0)])
  refined = refine(:triclinic, start, copper, lines)
  expect refined.steps.any(step => step.cell.b > 1e5)
  expect is_near(refined.cell, truth, 1e-8) and refined.outliers.is_empty()
}

test "an oblique cell is found, though the steps crawl along a curved valley" {
  refined = refine(:triclinic, valley_start, copper, valley_lines())
  expect is_near(refined.cell, valley_cell, 1e-8) and 50 < refined.steps.size <= 55
}

test "a line that's pinned by a huge weight doesn't keep the rest from being fitted" {
  system = each(System.all)
  truth = cell_of(system)
  var lines = exact_lines(truth)
  lines[35].weight = each(1e10, 1e14)
  refined = refine(system, system.tie(truth * each(0.95, 1.01)), copper, lines, keep_all)
  expect is_near(refined.cell, truth, 1e-6)
}

test "the steps go on if the leap can't tell where the best cell is" {
  truth = cell_of(:tetragonal)
  faint = Line { ..exact_line(truth, 2, 0, 0), weight: 1e-20 }
  lines = [exact_line(truth, 1, 1, 3), faint, exact_line(truth, 0, 1, 2)]
  refined = refine(:tetragonal, Cell { ..truth, a: 7.0, b: 7.0, c: 4.0 }, copper, lines)
  expect is_near(refined.cell, truth, 1e-8) and refined.steps.size > 55
}

test "a triclinic cell that's nearly flat is found from a rough start" (seed: Int) {
  var rng = random.new(seed)
  for _ in 0..20 {
    (alpha, beta) = (60.0 + 60.0 * rng.float(), 168.0 + 7.0 * rng.float())
    gamma = 180.0 - alpha + (180.0 - beta) * (1.8 * rng.float() - 0.9)
    (a, b, c) = (10.0 + 20.0 * rng.float(), 10.0 + 20.0 * rng.float(), 10.0 + 20.0 * rng.float())
    truth = Cell { a, b, c, alpha, beta, gamma }
    start = Cell { ..truth, beta: beta - 6.0 * rng.float() }

    var lines = List<Line>()
    while lines.size < 12 {
      line = exact_line(truth, rng.between(-3, 3), rng.between(-3, 3), rng.between(-3, 3))
      if 0.0 < line.two_theta < 120.0 { lines.push(line) }
    }

    refined = refine(:triclinic, start, copper, lines, keep_all) catch failure {
      expect failure is :undetermined | :out_of_reach(_)
      continue
    }

    expect is_near(refined.cell, truth, 1e-6)
  }
}
