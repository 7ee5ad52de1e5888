import ./alignment { Alignment }
import ./cell { System }
import ./samples { cell_of, copper, exact_line, exact_lines, is_near, model_misfit, noisy_lines }
import ./line { Line }

fn best_for(system: System, guess: Cell, lines: [Line]) -> BestCell {
  pattern = Pattern { wavelength: copper, lines: copy lines }
  best_cell(pattern, Constraints { system }, system.tie(guess))
}

test "exact lines give back their cell, however far off its size was" {
  system = each(System.all)
  truth = cell_of(system)
  factor = each(0.9, 1.0, 3.0, 1e6)
  guess = Cell { ..truth, a: truth.a * factor, b: truth.b * factor, c: truth.c * factor }
  expect best_for(system, guess, exact_lines(truth)) is :found(cell, _)
    and is_near(cell, truth, 1e-10)
}

test "no nearby cell fits better, even with a line that's far out" (seed: Int, system: System) {
  var lines = noisy_lines(cell_of(system), seed)
  lines[seed.floor_mod(lines.size)].two_theta += 20.0
  lines.push(Line { h: 99, k: 0, l: 0, two_theta: 50.0, weight: 0.0 })
  :found(cell, _) = best_for(system, cell_of(system) * 1.02, lines) else panic("no cell was found")
  fitted = lines[..lines.size - 1]
  for direction in system.directions() {
    for nudge in [-1e-4, 1e-4] {
      expect model_misfit(cell + direction * nudge, fitted) > model_misfit(cell, fitted)
    }
  }
}

test "no cell puts 1 0 1 at a lower angle than 1 0 0" {
  lines = [Line { h: 1, k: 0, l: 0, two_theta: 14.0 }, Line { h: 1, k: 0, l: 1, two_theta: 13.0 }]
  expect best_for(:tetragonal, cell_of(:tetragonal), lines) is :no_such_cell
}

test "with a correction refined, one minimum that's no cell's doesn't rule out another" {
  lines = [
    Line { h: 1, k: 0, l: 0, two_theta: 14.0 },
    Line { h: 2, k: 0, l: 0, two_theta: 28.2 },
    Line { h: 1, k: 0, l: 1, two_theta: 13.0 },
  ]

  pattern = Pattern { wavelength: copper, lines, alignment: Alignment(offset: :refined(0.0)) }
  expect best_cell(pattern, Constraints { system: :tetragonal }, cell_of(:tetragonal)) is :unknown
}

test "a search that jams against a very faint line doesn't say that there's no cell" {
  truth = cell_of(:tetragonal)
  faint = Line { ..exact_line(truth, 2, 0, 0), weight: 1e-20 }
  lines = [exact_line(truth, 1, 1, 3), faint, exact_line(truth, 0, 1, 2)]
  expect best_for(:tetragonal, Cell { ..truth, a: 7.0, c: 4.0 }, lines) is :unknown
}
