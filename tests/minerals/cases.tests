// How the owner's worked cases in this folder are written. Each number is right to its last digit,
// give or take one.

import ../../unitcell { Line }

pub const wavelength = 1.5406

pub fn measured(rows: [(Int, Int, Int, F64)]) -> List<Line> {
  rows.map(((h, k, l, two_theta)) => Line { h, k, l, two_theta })
}

// Whether a number rounds to the one that's written, give or take one in the last digit.
pub fn reads(value: F64?, written: Str) -> Bool {
  expected = written.to_float() else panic("a case's number is misspelled")
  decimals = written.cut('.').1 else panic("a case's number has decimals")
  value is some(number) and number.is_near(expected, 1.5 / F64(10).pow(F64(decimals.size)))
}
