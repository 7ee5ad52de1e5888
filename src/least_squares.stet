// A linear least-squares problem, reduced to a triangle by Givens rotations as its equations
// arrive. Unlike the normal equations, that doesn't square the rounding error, so an unknown that's
// weakly determined can still be told from one that isn't determined at all.

must only panic explicitly

// A pivot that's this small, beside the longest column, is put down to rounding.
const negligible_pivot = 1e-10

// A cell has no more than six free parameters, and there are two corrections.
pub type Unknowns = Int where 0 <= it <= 8

// A number for each unknown. Those past the problem's own count of them are zero.
pub type Row = [F64; 8]

pub const zeros: Row = [0.0; 8]

// The problem is to bring `triangle` × x closest to `targets`. The triangle is the upper one.
pub type Problem {
  pub readonly unknowns: Unknowns,
  triangle: [Row; 8] = [zeros; 8],
  targets: Row = zeros,
}

pub fn Problem.new(unknowns: Unknowns) -> Problem { Problem { unknowns } }

// Adds the equation coefficients · x = target.
pub fn Problem.add(edit self, coefficients: Row, target: F64) {
  var row = coefficients, rest = target
  for i in 0..@unknowns {
    if row[i] == 0.0 { continue }
    length = @triangle[i][i].hypot(row[i])
    (cosine, sine) = (@triangle[i][i] / length, row[i] / length)
    for j in i..@unknowns {
      upper = @triangle[i][j]
      @triangle[i][j] = cosine * upper + sine * row[j]
      row[j] = cosine * row[j] - sine * upper
    }

    upper = @targets[i]
    @targets[i] = cosine * upper + sine * rest
    rest = cosine * rest - sine * upper
  }
}

// Whether the equations fix every unknown. The answers below mean nothing if they don't. If every
// column could be mere rounding, `unit` says how long a real one would be.
pub fn Problem.is_determined(self, unit: F64 = 0.0) -> Bool {
  var longest = unit
  for j in 0..@unknowns { longest = max(longest, @column_length(j)) }
  every j in 0..@unknowns { @triangle[j][j] > longest * negligible_pivot }
}

// The logarithm of the triangle's determinant, which grows as the equations fix the unknowns more
// firmly. The determinant itself could overflow.
pub fn Problem.log_determinant(self) -> F64 {
  var total = 0.0
  for j in 0..@unknowns { total += @triangle[j][j].ln() }
  total
}

// Returns Marquardt's step, which solves (AᵀA + damping × diag(AᵀA)) x = Aᵀb.
pub fn Problem.solve(self, damping: F64) -> Row {
  var damped = copy self
  for j in 0..@unknowns {
    var restraint = zeros
    restraint[j] = damping.sqrt() * @column_length(j)
    damped.add(restraint, 0.0)
  }

  var x = damped.targets
  for i in reverse 0..@unknowns {
    for j in i + 1..@unknowns { x[i] -= damped.triangle[i][j] * x[j] }
    x[i] /= damped.triangle[i][i]
  }

  x
}

// How far the undamped solution lowers the sum of squares from what it is at x = 0.
pub fn Problem.gain(self) -> F64 { dot(@targets, @targets) }

// Returns the variance of coefficients · x, if each equation's target has a variance of 1.
pub fn Problem.variance(self, coefficients: Row) -> F64 {
  var y = coefficients
  for i in 0..@unknowns {
    for j in 0..i { y[i] -= @triangle[j][i] * y[j] }
    y[i] /= @triangle[i][i]
  }

  dot(y, y)
}

fn Problem.column_length(self, column: Int) -> F64 {
  require 0 <= column < 8

  var length = 0.0
  for i in 0..=column { length = length.hypot(@triangle[i][column]) }
  length
}

pub fn scaled(row: Row, factor: F64) -> Row {
  var product = row
  for edit number in product { number *= factor }
  product
}

pub fn dot<n>(left: [F64; n], right: [F64; n]) -> F64 {
  var total = 0.0
  for i in 0..n { total += left[i] * right[i] }
  total
}
