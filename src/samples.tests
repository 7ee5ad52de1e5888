// Cells and lines for tests, worked out without the package's own formulas.

import math { pi }
import random
import ./alignment { Corrections }
import ./cell { Cell, System }
import ./constraints { Parameter }
import ./line { Line }

// The wavelength of Cu Kα1, in ångströms.
pub const copper = 1.5405929

pub table cell_of(system: System) -> Cell {
  :cubic        => Cell { a: 8.08, b: 8.08, c: 8.08, alpha: 90.0, beta: 90.0, gamma: 90.0 }
  :tetragonal   => Cell { a: 6.61, b: 6.61, c: 5.98, alpha: 90.0, beta: 90.0, gamma: 90.0 }
  :orthorhombic => Cell { a: 8.88, b: 5.46, c: 7.15, alpha: 90.0, beta: 90.0, gamma: 90.0 }
  :hexagonal    => Cell { a: 9.42, b: 9.42, c: 6.88, alpha: 90.0, beta: 90.0, gamma: 120.0 }
  :rhombohedral => Cell { a: 7.38, b: 7.38, c: 7.38, alpha: 56.1, beta: 56.1, gamma: 56.1 }
  :monoclinic   => Cell { a: 5.68, b: 15.2, c: 6.52, alpha: 90.0, beta: 118.4, gamma: 90.0 }
  :triclinic    => Cell { a: 7.12, b: 7.85, c: 5.57, alpha: 89.9, beta: 101.1, gamma: 106.0 }
}

// Lays the cell's axes out in space, and takes the planes' spacing from their cross products.
pub fn model_angle(cell: Cell, h: Int, k: Int, l: Int) -> F64 {
  (alpha, beta, gamma) = (cell.alpha.to_radians(), cell.beta.to_radians(), cell.gamma.to_radians())
  a = Arrow { x: cell.a, y: 0.0, z: 0.0 }
  b = Arrow { x: gamma.cos(), y: gamma.sin(), z: 0.0 } * cell.b
  (x, y) = (beta.cos(), (alpha.cos() - beta.cos() * gamma.cos()) / gamma.sin())
  c = Arrow { x, y, z: (1.0 - x * x - y * y).sqrt() } * cell.c

  normal = cross(b, c) * F64(h) + cross(c, a) * F64(k) + cross(a, b) * F64(l)
  spacing = a.x * b.y * c.z / normal.x.hypot(normal.y).hypot(normal.z)
  2.0 * (copper / (2.0 * spacing)).asin().to_degrees()
}

// The textbook's formula, in cosines.
pub fn model_volume(cell: Cell) -> F64 {
  (x, y, z) =
    (cell.alpha.to_radians().cos(), cell.beta.to_radians().cos(), cell.gamma.to_radians().cos())
  cell.a * cell.b * cell.c * (1.0 - x * x - y * y - z * z + 2.0 * x * y * z).sqrt()
}

data Arrow { x: F64, y: F64, z: F64 }
Arrow is vector

fn cross(u: Arrow, v: Arrow) -> Arrow {
  Arrow { x: u.y * v.z - u.z * v.y, y: u.z * v.x - u.x * v.z, z: u.x * v.y - u.y * v.x }
}

pub fn exact_line(cell: Cell, h: Int, k: Int, l: Int) -> Line {
  Line { h, k, l, two_theta: model_angle(cell, h, k, l) }
}

pub fn lines_of(cell: Cell, indices: [(Int, Int, Int)]) -> List<Line> {
  indices.map(((h, k, l)) => exact_line(cell, h, k, l))
}

// Returns 36 lines, at exactly the angles that the cell gives them.
pub fn exact_lines(cell: Cell) -> List<Line> {
  var lines = List<Line>()
  for h in 0..3 {
    for k in [-2, 0, 1, 3] {
      for l in [-1, 1, 2] { lines.push(exact_line(cell, h, k, l)) }
    }
  }

  lines
}

// Returns those lines with uneven weights, and normal errors of 0.01° for a weight of 1.
pub fn noisy_lines(cell: Cell, seed: Int) -> List<Line> {
  var rng = random.new(seed), lines = exact_lines(cell)
  for edit line in lines {
    line.weight = 0.25 + 3.0 * rng.float()
    line.two_theta += 0.01 * rng.normal() / line.weight.sqrt()
  }

  lines
}

// The goniometer's radius, in millimeters.
pub const radius = 240.0

// How far the corrections move a line of this cell, in degrees.
pub fn model_shift(cell: Cell, corrections: Corrections, line: Line) -> F64 {
  theta = (model_angle(cell, line.h, line.k, line.l) / 2.0).to_radians()
  corrections.offset + (360.0 / pi) * (corrections.height / radius) * theta.cos()
}

// Returns a cell's lines as a diffractometer that needs these corrections would read them.
pub fn misaligned(lines: [Line], cell: Cell, corrections: Corrections) -> List<Line> {
  lines.map(line => Line {
    ..line,
    two_theta: line.two_theta + model_shift(cell, corrections, line),
  })
}

pub fn model_corrected_misfit(cell: Cell, corrections: Corrections, lines: [Line]) -> F64 {
  lines.sum(line => {
    calculated = model_angle(cell, line.h, line.k, line.l) + model_shift(cell, corrections, line)
    line.weight * (line.two_theta - calculated).powi(2)
  })
}

pub fn model_misfit(cell: Cell, lines: [Line]) -> F64 {
  lines.sum(
    line => line.weight * (line.two_theta - model_angle(cell, line.h, line.k, line.l)).powi(2)
  )
}

pub fn parameters(cell: Cell) -> [F64; 6] {
  [cell.a, cell.b, cell.c, cell.alpha, cell.beta, cell.gamma]
}

pub fn is_near(cell: Cell, other: Cell, tolerance: F64) -> Bool {
  parameters(cell - other).all(difference => difference.abs() <= tolerance)
}

// One of the 64 ways to choose parameters to hold.
pub fn choice_of(bits: Int) -> List<Parameter> {
  Parameter.all.filter(parameter => (bits >> Int(parameter)) & 1 == 1)
}

// The groups of parameters that are still refined. Those in a group move as one.
fn model_free_groups(system: System, held: [Parameter]) -> List<List<Parameter>> {
  groups: List<List<Parameter>> = match system {
    :cubic => [[:a, :b, :c]]
    :tetragonal | :hexagonal => [[:a, :b], [:c]]
    :orthorhombic => [[:a], [:b], [:c]]
    :rhombohedral => [[:a, :b, :c], [:alpha, :beta, :gamma]]
    :monoclinic => [[:a], [:b], [:c], [:beta]]
    :triclinic => [[:a], [:b], [:c], [:alpha], [:beta], [:gamma]]
  }

  groups.filter(group => not group.any(parameter => held.has(parameter)))
}

// Each of those groups, as a cell with a 1 for its members and a 0 for the rest.
pub fn model_directions(system: System, held: [Parameter]) -> List<Cell> {
  model_free_groups(system, held).map(group => {
    marks = Parameter.all.map(parameter => if group.has(parameter) { 1.0 } else { 0.0 })
    Cell { a: marks[0], b: marks[1], c: marks[2], alpha: marks[3], beta: marks[4], gamma: marks[5] }
  })
}
