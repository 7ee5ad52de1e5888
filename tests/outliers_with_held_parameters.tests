// The search for outliers, when some of the cell's parameters are held.

import random
import ../src/samples {
  cell_of, choice_of, copper, exact_line, lines_of, model_directions, noisy_lines,
}
import ../unitcell { System, refine }
import ./helpers { hk0_lines, keep_all }

test "only the parameters that are still free take from the lines to spare" {
  (system, held) = (each(System.all), choice_of(each(1, 12, 42, 63)))
  (spare_lines, rejected) = each((2, 0), (3, 1), (5, 1), (6, 2))
  truth = cell_of(system)
  indices: List<(Int, Int, Int)> = [
    (1, 2, 3),
    (3, 1, -1),
    (2, -3, 1),
    (1, 0, 4),
    (4, 1, 2),
    (1, 4, -2),
  ] + [(2, 2, 1), (3, -2, 2), (1, -1, 3), (2, 3, -2), (3, 3, 1), (2, 1, -3)]
  count = model_directions(system, held).size + spare_lines
  var lines = lines_of(truth, indices[..count])

  // One more is bad than may be rejected, and each stands out from those after it.
  for position in 0..=rejected { lines[position].two_theta += F64(0.002).powi(position) * 2.0 }
  outliers = refine(system, truth, copper, lines, held: held).outliers
  expect outliers == List.filled_by(rejected, i => Size(i))
}

// Student's t is also the root of what the line adds to the misfit, over the others' scatter, which
// needs no slopes. With 3 degrees of freedom, these are its limits for 4 to 10 lines.
const limits = [9.465, 10.215, 10.869, 11.453, 11.984, 12.471, 12.924]

test "a line is judged by how much it adds to the misfit of a fit with the same parameters held" (
  seed: Int,
  system: System,
) {
  var rng = random.new(seed)
  (truth, held) = (cell_of(system), choice_of(rng.below(64)))
  count = model_directions(system, held).size + 3
  var lines = rng.sample(noisy_lines(truth, seed), count + 1)
  lines[count].two_theta += 0.3 * rng.normal()

  others = lines[..count]
  without = refine(system, truth, copper, others, keep_all, held: held) catch :undetermined {
    return
  }

  added = refine(system, truth, copper, lines, keep_all, held: held).misfit - without.misfit
  t = (added / (without.misfit / 3.0)).sqrt()
  outliers = refine(system, truth, copper, lines, held: held).outliers
  if t < 0.95 * limits[count - 3] { expect not outliers.has(count) }

  // If it and one other line are alone in fixing a parameter, both are kept.
  for other in others {
    rest = others.filter(line => line != other)
    _ = refine(system, truth, copper, rest, keep_all, held: held) catch :undetermined { return }
  }

  if t > 1.05 * limits[count - 3] { expect outliers.size == 1 }
}

test "the only line that depends on c can be checked once c is held" {
  system = each(System.hexagonal, System.monoclinic)
  truth = cell_of(system)
  var lines = hk0_lines(truth)
  lines.push(exact_line(truth, 1, 0, 2))
  lines[8].two_theta += 0.5
  expect refine(system, truth, copper, lines, held: [:beta]).outliers.is_empty()
  expect refine(system, truth, copper, lines, held: [:beta, :c]).outliers == [8]
}

test "the only line that fixes β is kept, and doesn't stop others from being judged" {
  truth = cell_of(:monoclinic)
  var lines = List.filled_by(8, k => exact_line(truth, 0, k + 1, 0)) + [exact_line(truth, 1, 0, 1)]
  for position in [3, 8] { lines[position].two_theta += 0.5 }
  expect refine(:monoclinic, truth, copper, lines, held: [:a, :b, :c]).outliers == [3]
}
