// Which of a cell's parameters a fit may move, given its system's ties and those that are held.

must only panic explicitly

import ./cell { Cell, System }

pub type Parameter = a | b | c | alpha | beta | gamma

internal fn Parameter.in_cell(self, cell: Cell) -> F64 {
  match self {
    :a => cell.a
    :b => cell.b
    :c => cell.c
    :alpha => cell.alpha
    :beta => cell.beta
    :gamma => cell.gamma
  }
}

// `held` is as the caller gave it, so it may have repeats, or angles that the system fixes anyway.
pub data Constraints { system: System, held: List<Parameter> = [] }

// The system's directions that move no held parameter. There's one for each free parameter.
pub fn Constraints.directions(self) -> List<Cell> {
  claim result.size == free_parameters(@system, @held) <= 6

  if @held.is_empty() { return @system.directions() }
  @system.directions().filter(direction => not @forbids(direction))
}

// The rest of the system's directions.
pub fn Constraints.held_directions(self) -> List<Cell> {
  if @held.is_empty() { return [] }
  @system.directions().filter(direction => @forbids(direction))
}

// How many of the free parameters are angles.
pub fn Constraints.free_angles(self) -> Size {
  @directions().count(direction => direction.alpha + direction.beta + direction.gamma > 0.0)
}

// Whether the held parameters may keep the reciprocal metric to a curved surface. If the system
// fixes the angles, to hold a length is just to hold its coefficients in the metric. If not, each
// parameter depends on several of them, and not linearly.
pub fn Constraints.is_curved(self) -> Bool {
  @system is :rhombohedral | :monoclinic | :triclinic
    and not @held.is_empty()
    and @system.directions().any(direction => @forbids(direction))
}

fn Constraints.forbids(self, direction: Cell) -> Bool {
  @held.any(parameter => parameter.in_cell(direction) != 0.0)
}

// What the claims mean by the number of a cell's parameters that are still refined. It's written
// apart from `directions`, so that it checks it.
pub spec fn free_parameters(system: System, held: [Parameter]) -> Int {
  (a, b, c) = (held.has(:a), held.has(:b), held.has(:c))
  (alpha, beta, gamma) = (held.has(:alpha), held.has(:beta), held.has(:gamma))
  match system {
    :cubic => one_unless(a or b or c)
    :tetragonal | :hexagonal => one_unless(a or b) + one_unless(c)
    :orthorhombic => one_unless(a) + one_unless(b) + one_unless(c)
    :rhombohedral => one_unless(a or b or c) + one_unless(alpha or beta or gamma)
    :monoclinic => one_unless(a) + one_unless(b) + one_unless(c) + one_unless(beta)
    :triclinic => one_unless(a)
      + one_unless(b)
      + one_unless(c)
      + one_unless(alpha)
      + one_unless(beta)
      + one_unless(gamma)
  }
}

spec fn one_unless(is_held: Bool) -> Int {
  if is_held { 0 } else { 1 }
}

// Whether each of these parameters is exactly the same in the two cells.
pub spec fn agree_on(held: [Parameter], cell: Cell, other: Cell) -> Bool {
  (cell.a == other.a or not held.has(:a))
    and (cell.b == other.b or not held.has(:b))
    and (cell.c == other.c or not held.has(:c))
    and (cell.alpha == other.alpha or not held.has(:alpha))
    and (cell.beta == other.beta or not held.has(:beta))
    and (cell.gamma == other.gamma or not held.has(:gamma))
}

// Returns the cell with each parameter that's held, or tied to one that is, as it is in `fixed`.
pub fn Constraints.hold(self, cell: Cell, fixed: Cell) -> Cell {
  Cell {
    a: if @holds(:a) { fixed.a } else { cell.a },
    b: if @holds(:b) { fixed.b } else { cell.b },
    c: if @holds(:c) { fixed.c } else { cell.c },
    alpha: if @holds(:alpha) { fixed.alpha } else { cell.alpha },
    beta: if @holds(:beta) { fixed.beta } else { cell.beta },
    gamma: if @holds(:gamma) { fixed.gamma } else { cell.gamma },
  }
}

fn Constraints.holds(self, parameter: Parameter) -> Bool {
  @held.any(named => source_of(@system, named) == source_of(@system, parameter))
}

// The parameter that a system's ties copy this one from.
table source_of(system: System, parameter: Parameter) -> Parameter {
  :cubic or :rhombohedral   | :b or :c        => :a
  :tetragonal or :hexagonal | :b              => :a
  :rhombohedral             | :beta or :gamma => :alpha
  _                         | _               => parameter
}
