// Which unknown each column of a row stands for.

must only panic explicitly

import math { pi }
import ./alignment { Alignment, Corrections, theta_of }
import ./cell { Cell, spread_along }
import ./constraints { Constraints }
import ./geometry { Sloped, slope_along }
import ./least_squares { Row, Unknowns, zeros }

// First comes a relative change in the cell along each of `directions`. Then come the offset, in
// radians, and the height, in radii, if they're refined. Those units make all the slopes alike in
// size, whatever the unit of length.
pub type Columns { pub readonly directions: List<Cell>, alignment: Alignment }
  claim @directions.size <= 6

pub fn Columns.new(constraints: Constraints, alignment: Alignment) -> Columns {
  Columns { directions: constraints.directions(), alignment }
}

pub fn Columns.count(self) -> Unknowns { @directions.size + @alignment.unknowns() }

fn Columns.offset_column(self) -> Size? {
  if @alignment.offset is :refined(_) { @directions.size } else { none }
}

fn Columns.height_column(self) -> Size? {
  if @alignment.height is :refined(_) { @count() - 1 } else { none }
}

// Returns the slopes of a quantity that depends on the cell alone, times `scale`.
pub fn Columns.cell_slopes(self, quantity: Sloped, scale: F64 = 1.0) -> Row {
  var slopes = zeros
  for i, direction in @directions { slopes[i] = scale * slope_along(direction, quantity) }
  slopes
}

// Sets the slopes of a line's calculated 2θ, times `scale`, for the corrections that are refined.
pub fn Columns.put_correction_slopes(self, edit slopes: Row, bragg: F64, scale: F64) {
  if @offset_column() is some(i) { slopes[i] = scale * (180.0 / pi) }
  if @height_column() is some(i) { slopes[i] = scale * (360.0 / pi) * theta_of(bragg).cos() }
}

// Picks the cell's relative change out of an amount for each unknown.
pub fn Columns.cell_part(self, amounts: Row) -> Cell { spread_along(@directions, amounts) }

// Picks out the corrections' change, in their own units. One that's held gets 0.
pub fn Columns.corrections_part(self, amounts: Row) -> Corrections {
  Corrections {
    offset: if @offset_column() is some(i) { amounts[i].to_degrees() } else { 0.0 },
    height: if @height_column() is some(i) { amounts[i] * @alignment.radius } else { 0.0 },
  }
}
