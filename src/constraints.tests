import ./cell { spread_along }
import ./samples { cell_of, choice_of, model_directions }

test "the directions are those of the parameters that are neither held nor tied to one that is" {
  (system, held) = (each(System.all), choice_of(each(0..64)))
  expect Constraints { system, held }.directions() == model_directions(system, held)
}

test "holding undoes just the moves that the directions leave out" {
  (system, held) = (each(System.all), choice_of(each(0..64)))
  constraints = Constraints { system, held }
  start = cell_of(system)
  moved = start + spread_along(constraints.directions(), [1.0; 6])
  expect constraints.hold(system.tie(start + 1.0), start) == moved
}

test "a repeat, or an angle that the system fixes, holds nothing more" {
  expect Constraints { system: :hexagonal, held: [:b, :gamma, :b, :a] }.directions()
    == Constraints { system: :hexagonal, held: [:a] }.directions()
}
