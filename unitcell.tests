import ./src/samples {
  cell_of, copper, exact_line, exact_lines, is_near, lines_of, model_angle, model_misfit,
  model_volume, noisy_lines, parameters,
}

test "what's reported belongs to the refined cell" (seed: Int, system: System) {
  lines = noisy_lines(cell_of(system), seed)
  start = system.tie(cell_of(system) * 1.01)
  refined = refine(system, start, copper, lines)
  kept =
    List.filled_by(lines.size, i => i).filter(i => not refined.outliers.has(i)).map(i => lines[i])
  expect refined.misfit.is_near(model_misfit(refined.cell, kept), 1e-12)
  expect refined.starting_misfit.is_near(model_misfit(start, kept), 1e-9)
  expect refined.volume().is_near(model_volume(refined.cell), 1e-10)
  expect refined.residuals.size == lines.size
  for position, line in lines {
    expected = line.two_theta - model_angle(refined.cell, line.h, line.k, line.l)
    expect refined.residuals[position] is some(residual) and residual.is_near(expected, 1e-12)
  }
}

test "repeated readings of one line give the textbook error of a mean" {
  lines = [59.9, 60.0, 60.1].map(two_theta => Line { h: 1, k: 0, l: 0, two_theta })
  refined = refine(:cubic, cell_of(:cubic), 8.0, lines)

  // At θ = 30°, a = λ. And σ(a) = a cot θ σ(θ), where σ(2θ) = 0.1° / √3.
  error = 8.0 * F64(0.05).to_radians()
  expect refined.cell.a.is_near(8.0, 1e-6)
  expect refined.errors is some(errors)
    and is_near(
      errors,
      Cell { a: error, b: error, c: error, alpha: 0.0, beta: 0.0, gamma: 0.0 },
      1e-8,
    )
}

test "one line to spare is enough for errors" {
  lines = [59.9, 60.1].map(two_theta => Line { h: 1, k: 0, l: 0, two_theta })
  refined = refine(:cubic, cell_of(:cubic), 8.0, lines)

  // The mean of two readings has an error of half their difference, so σ(θ) = 0.05°.
  error = 8.0 * F64(3).sqrt() * F64(0.05).to_radians()
  expect refined.errors is some(errors) and errors.a.is_near(error, 1e-8)
}

test "the estimated errors match how far refined cells really stray" {
  system = each(System.all)
  truth = cell_of(system)
  var strayed = truth * 0.0, estimated = truth * 0.0
  var volume_strayed = 0.0, volume_estimated = 0.0
  for seed in 0..400 {
    refined = refine(system, truth, copper, noisy_lines(truth, seed))
    errors = refined.errors else panic("there are lines to spare")
    strayed += (refined.cell - truth) * (refined.cell - truth)
    estimated += errors * errors
    volume_strayed += (refined.volume() - model_volume(truth)).powi(2)
    volume_estimated += (refined.volume_error else panic("the cell has errors")).powi(2)
  }

  // 400 runs measure a standard deviation to about 3.5%.
  for i, variance in parameters(estimated) {
    expect parameters(strayed)[i].sqrt().is_near(variance.sqrt(), 0.12 * variance.sqrt())
  }

  expect (volume_strayed / volume_estimated).sqrt().is_near(1.0, 0.12)
}

test "the unit of length and the scale of the weights make no difference" {
  (unit, scale) = (each(1e-10, 1e150), each(1e-99, 1e99))
  truth = cell_of(:triclinic)
  lines = noisy_lines(truth, 1)
  plain = refine(:triclinic, truth, copper, lines)

  units = Cell { a: unit, b: unit, c: unit, alpha: 1.0, beta: 1.0, gamma: 1.0 }
  reweighted = lines.map(line => Line { ..line, weight: line.weight * scale })
  scaled = refine(:triclinic, truth * units, copper * unit, reweighted)
  back = Cell { ..units, a: 1.0 / unit, b: 1.0 / unit, c: 1.0 / unit }
  expect is_near(scaled.cell * back, plain.cell, 1e-9)
  expect scaled.errors is some(errors)
    and plain.errors is some(expected)
    and is_near(errors * back, expected, 1e-9)
}

test "with no line to spare, there's a cell and no errors" {
  truth = cell_of(:hexagonal)
  lines = [exact_line(truth, 1, 1, 0), exact_line(truth, 0, 0, 2)]
  refined = refine(:hexagonal, Cell { ..truth, c: 7.0 }, copper, lines)
  expect is_near(refined.cell, truth, 1e-10) and refined.errors is none
  expect refined.volume().is_near(model_volume(truth), 1e-8) and refined.volume_error is none
}

test "a line of weight 0 gets a residual if it can, and changes nothing" {
  truth = cell_of(:tetragonal)
  lines = noisy_lines(truth, 2)
  stray = Line { h: 1, k: 0, l: 0, two_theta: 50.0, weight: 0.0 }
  refined = refine(:tetragonal, truth, copper, lines + [stray, Line { ..stray, h: 99 }])
  expect refined.residuals[36] is some(residual)
    and residual > 30.0
    and refined.residuals[37] is none
  expect Refinement { ..refined, residuals: copy refined.residuals[..36] }
    == refine(:tetragonal, truth, copper, lines)
}

const good_line = Line { h: 1, k: 0, l: 0, two_theta: 11.0 }

fn refine_with(line: Line) -> Refinement {
  refine(:cubic, cell_of(:cubic), copper, [good_line, line])
}

test "a line whose indices are all zero is refused, even with no weight" {
  expect refine_with(Line { ..good_line, h: 0, weight: each(1.0, 0.0) }) fails :zero_indices(1)
  expect "{Failure.zero_indices(1)}" == "lines[1] has the indices 0 0 0"
}

test "a line with a bad angle or weight, or that can't diffract, is refused" {
  for two_theta in [0.0, 0.9e-20, -11.0, 180.0, F64.nan(), F64.infinity()] {
    expect refine_with(Line { ..good_line, two_theta }) fails :bad_angle(1)
  }

  for weight in [-1.0, 1e-101, 1e101, F64.nan(), F64.infinity()] {
    expect refine_with(Line { ..good_line, weight }) fails :bad_weight(1)
  }

  expect refine_with(Line { ..good_line, h: 11 }) fails :out_of_reach(1)
}

test "the least and the greatest weight are allowed" {
  expect refine_with(Line { ..good_line, weight: each(1e-100, 1e100) }) succeeds
}

test "an angle so small that its misfit would vanish is refused" {
  // The best cell is half the size of this one.
  start = System.cubic.tie(cell_of(:cubic) * 1e120)
  line = Line { h: 1, k: 0, l: 0, two_theta: 2.0 * (copper / start.a).to_degrees(), weight: 1e-100 }
  expect refine(:cubic, start, copper, [line, line]) fails :bad_angle(0)
}

test "a bad wavelength or starting cell is refused" {
  cell = cell_of(:hexagonal)
  lines = exact_lines(cell)
  expect refine(
    :hexagonal,
    cell,
    each(0.0, -1.5, F64.nan(), F64.infinity()),
    lines,
  ) fails :bad_wavelength
  expect refine(:hexagonal, Cell { ..cell, c: 0.0 }, copper, lines) fails :impossible_cell
  expect refine(:hexagonal, Cell { ..cell, b: 9.4201 }, copper, lines) fails :broken_ties
  expect refine(:tetragonal, cell, copper, lines) fails :broken_ties
}

test "lines that leave a parameter open are refused" {
  system = each(System.all)
  cell = cell_of(system)
  expect refine(system, cell, copper, []) fails :undetermined
  expect refine(system, cell, copper, exact_lines(cell)
    .map(line => Line { ..line, weight: 0.0 })) fails :undetermined
  if system != :cubic {
    orders = [1, 2, 3, -1, -2, -3, 1].map(n => exact_line(cell, n, 0, n))
    expect refine(system, cell, copper, orders) fails :undetermined
  }
}

test "axial lines don't fix β, even at 90°, where its slopes are only rounding" {
  cell = Cell { ..cell_of(:monoclinic), beta: each(90.0, 118.4) }
  lines = [1, 2, 3].flat_map(n => lines_of(cell, [(n, 0, 0), (0, n, 0), (0, 0, n)]))
  expect refine(:monoclinic, cell, copper, lines) fails :undetermined
}

test "lines with h + k + l = 0 don't fix α, even near 120°, where rounding makes them seem to" {
  alpha = 119.98 + 0.001 * F64(each(0..20))
  cell = System.rhombohedral.tie(Cell { ..cell_of(:rhombohedral), alpha })
  lines = [(1, 0), (1, 1), (2, 0), (2, 1), (3, 1)].map(((h, k)) => exact_line(cell, h, k, -h - k))
  expect refine(:rhombohedral, cell, copper, lines) fails :undetermined
}

test "a parameter that's fixed 1e10 times more weakly than another is undetermined" {
  // The two lines are at one angle, so their slopes differ only by the root of their weights.
  truth = Cell { ..cell_of(:tetragonal), c: 6.61 }
  (strong, weak) = (exact_line(truth, 1, 0, 0), exact_line(truth, 0, 0, 1))
  start = Cell { ..truth, c: 6.6 }
  refined = refine(:tetragonal, start, copper, [strong, Line { ..weak, weight: 2e-20 }])
  expect is_near(refined.cell, truth, 1e-3)
  expect refine(:tetragonal, start, copper, [
    strong,
    Line { ..weak, weight: 0.5e-20 },
  ]) fails :undetermined
}

expect Options {} == Options { max_steps: 500, reject_outliers: true }

test "a fit that runs out of steps fails" {
  truth = cell_of(:cubic)
  start = System.cubic.tie(truth * 1.1)
  expect refine(:cubic, start, copper, exact_lines(truth), Options {
    max_steps: each(0, 1),
  }) fails :not_converged
}

test "lines that no cell fits best fail, rather than give a c that's running off to infinity" {
  // No c can put 1 0 1 at a lower angle than 1 0 0.
  lines = [Line { h: 1, k: 0, l: 0, two_theta: 14.0 }, Line { h: 1, k: 0, l: 1, two_theta: 13.0 }]
  expect refine(:tetragonal, cell_of(:tetragonal), copper, lines) fails :not_converged
}
