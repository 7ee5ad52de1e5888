// The unit cell, and the ties that each crystal system puts on it.

must only panic explicitly

// Three lengths, in the wavelength's unit, and three angles, in degrees. The same six numbers also
// serve for a step from one cell to another, and for a cell's estimated errors.
pub data Cell { a: F64, b: F64, c: F64, alpha: F64, beta: F64, gamma: F64 }

pub Cell is vector

// Scales each parameter by its own factor.
pub fn Cell.times(self, factors: Cell) -> Cell {
  Cell {
    a: @a * factors.a,
    b: @b * factors.b,
    c: @c * factors.c,
    alpha: @alpha * factors.alpha,
    beta: @beta * factors.beta,
    gamma: @gamma * factors.gamma,
  }
}

// Whether these lengths and angles enclose a volume.
pub fn Cell.is_possible(self) -> Bool {
  is_length(@a)
    and is_length(@b)
    and is_length(@c)
    and @alpha < @beta + @gamma
    and @beta < @gamma + @alpha
    and @gamma < @alpha + @beta
    and @alpha + @beta + @gamma < 360.0
}

pub fn is_length(length: F64) -> Bool { length > 0.0 and length.is_finite() }

// A monoclinic cell has b as its unique axis. A trigonal cell is hexagonal or rhombohedral,
// according to the axes that it was indexed on.
pub type System =
  | cubic
  | tetragonal
  | orthorhombic
  | hexagonal
  | rhombohedral
  | monoclinic
  | triclinic

// Returns the cell with its tied parameters copied from the free ones, and its fixed angles set.
pub fn System.tie(self, cell: Cell) -> Cell {
  claim if result.is_possible() { has_symmetry(result, self) }
  claim if has_symmetry(cell, self) and cell.is_possible() { result == cell }

  Cell { a, c, alpha, .. } = cell
  match self {
    :cubic => Cell { a, b: a, c: a, alpha: 90.0, beta: 90.0, gamma: 90.0 }
    :tetragonal => Cell { a, b: a, c, alpha: 90.0, beta: 90.0, gamma: 90.0 }
    :orthorhombic => Cell { ..cell, alpha: 90.0, beta: 90.0, gamma: 90.0 }
    :hexagonal => Cell { a, b: a, c, alpha: 90.0, beta: 90.0, gamma: 120.0 }
    :rhombohedral => Cell { a, b: a, c: a, alpha, beta: alpha, gamma: alpha }
    :monoclinic => Cell { ..cell, alpha: 90.0, gamma: 90.0 }
    :triclinic => cell
  }
}

// What the claims mean by a system's ties. It's written apart from `tie`, so that it checks it.
pub spec fn has_symmetry(cell: Cell, system: System) -> Bool {
  match system {
    :cubic => cell.a == cell.b == cell.c and cell.alpha == cell.beta == cell.gamma == 90.0
    :tetragonal => cell.a == cell.b and cell.alpha == cell.beta == cell.gamma == 90.0
    :orthorhombic => cell.alpha == cell.beta == cell.gamma == 90.0
    :hexagonal => cell.a == cell.b and cell.alpha == cell.beta == 90.0 and cell.gamma == 120.0
    :rhombohedral => cell.a == cell.b == cell.c and cell.alpha == cell.beta == cell.gamma
    :monoclinic => cell.alpha == cell.gamma == 90.0
    :triclinic => true
  }
}

pub const zero = Cell { a: 0.0, b: 0.0, c: 0.0, alpha: 0.0, beta: 0.0, gamma: 0.0 }
const along_a = Cell { ..zero, a: 1.0 }
const along_b = Cell { ..zero, b: 1.0 }
const along_c = Cell { ..zero, c: 1.0 }
const along_alpha = Cell { ..zero, alpha: 1.0 }
const along_beta = Cell { ..zero, beta: 1.0 }
const along_gamma = Cell { ..zero, gamma: 1.0 }

// The ways in which a cell may move, one for each free parameter. Each has a 1 for the parameters
// that move together, and a 0 for the rest.
pub fn System.directions(self) -> List<Cell> {
  claim 1 <= result.size <= 6

  match self {
    :cubic => [along_a + along_b + along_c]
    :tetragonal | :hexagonal => [along_a + along_b, along_c]
    :orthorhombic => [along_a, along_b, along_c]
    :rhombohedral => [along_a + along_b + along_c, along_alpha + along_beta + along_gamma]
    :monoclinic => [along_a, along_b, along_c, along_beta]
    :triclinic => [along_a, along_b, along_c, along_alpha, along_beta, along_gamma]
  }
}

// Spreads an amount for each free parameter over the parameters that move with it.
pub fn System.spread(self, amounts: [F64]) -> Cell {
  require amounts.size >= 6

  spread_along(@directions(), amounts)
}

pub fn spread_along(directions: [Cell], amounts: [F64]) -> Cell {
  require amounts.size >= directions.size

  var total = zero
  for position, direction in directions { total += direction * amounts[position] }
  total
}
