// Parameters of the cell that are held at their starting values.

import ../src/samples { cell_of, copper, noisy_lines }
import ../unitcell { Alignment, Line, Options, Parameter, System, refine }

test "with nothing to refine, one fitted line is enough, and no step is needed" {
  system = each(System.all)
  cell = cell_of(system)
  line = noisy_lines(cell, 1)[0]
  refined = refine(system, cell, copper, [line], Options { max_steps: 0 }, held: Parameter.all)
  expect refined.cell == cell and refined.errors == cell * 0.0 and refined.volume_error == 0.0

  unweighted = Line { ..line, weight: 0.0 }
  expect refine(system, cell, copper, [unweighted], held: Parameter.all) fails :undetermined
}

test "a held cell is returned even if its volume overflows and its misfit vanishes" {
  cell = System.cubic.tie(cell_of(:cubic) * 1e120)
  line = Line { h: 1, k: 0, l: 0, two_theta: 10.0, weight: 1e-100 }
  raised = Alignment(offset: :held(10.0))
  refined = refine(:cubic, cell, copper, [line], alignment: raised, held: [:a])
  expect refined.misfit == 0.0 and refined.volume() == F64.infinity()
  expect refined.volume_error == 0.0
}
