import ./alignment { Alignment }
import ./cell { System }
import ./line { Line }
import ./samples { cell_of, copper, exact_line, lines_of, radius }

test "a line with very high indices doesn't hide one that fixes another parameter" {
  low = Line { h: 1, k: 0, l: 0, two_theta: 20.0 }
  high = Line { h: 0, k: 0, l: 1_000_000, two_theta: 20.0 }
  pattern = Pattern { wavelength: copper, lines: [low, high] }
  cell = Cell { ..cell_of(:tetragonal), c: 1e7 }
  tetragonal = Constraints { system: :tetragonal }
  expect can_determine(pattern, tetragonal, cell)
  expect not can_determine(pattern.without([1]), tetragonal, cell)
}

test "each refined correction needs one more line, and a line's repeats and its weight don't help" {
  system = each(System.all)
  (alignment, corrections) = each(
    (Alignment(offset: :held(1.0), height: :held(1.0), radius: radius), 0),
    (Alignment(offset: :refined(0.0)), 1),
    (Alignment(height: :refined(0.0), radius: radius), 1),
    (Alignment(offset: :refined(0.0), height: :refined(0.0), radius: radius), 2),
  )

  cell = cell_of(system)
  indices = [
    (1, 0, 0),
    (1, 1, 1),
    (0, 2, 1),
    (2, -1, 3),
    (3, 2, 0),
    (0, 0, 4),
    (4, 1, -2),
    (1, 5, 1),
  ]
  needed = lines_of(cell, indices[..system.directions().size + corrections])
  repeats =
    needed[1..].map(line => Line { ..exact_line(cell, -line.h, -line.k, -line.l), weight: 1e50 })
  pattern = Pattern { wavelength: copper, lines: needed + repeats, alignment }
  expect can_determine(pattern, Constraints { system }, cell)
  expect not can_determine(pattern.without([0]), Constraints { system }, cell)
}
