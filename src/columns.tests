import ./cell { System, zero }
import ./samples { choice_of, model_directions, radius }

test "the refined corrections' columns follow those of the parameters that are still free" {
  (system, held) = (each(System.all), choice_of(each(0, 1, 12, 63)))
  (alignment, count, expected) = each(
    (Alignment(offset: :refined(0.0)), 1, Corrections { offset: 180.0 / pi }),
    (Alignment(height: :refined(0.0), radius: radius), 1, Corrections { height: radius }),
    (
      Alignment(offset: :refined(0.0), height: :refined(0.0), radius: radius),
      2,
      Corrections { offset: 180.0 / pi, height: radius },
    ),
  )

  // At 2θ = 120°, a radian of offset and a radius of height each move a line by a radian.
  columns = Columns(Constraints { system, held }, alignment)
  var row = zeros
  columns.put_correction_slopes(edit row, 120.0, pi / 180.0)

  first = model_directions(system, held).size
  expect columns.count() == first + count
  for i, slope in row {
    expect slope.is_near(if first <= i < first + count { 1.0 } else { 0.0 }, 1e-14)
  }

  corrections = columns.corrections_part(row)
  expect columns.cell_part(row) == zero
  expect corrections.offset.is_near(expected.offset, 1e-12)
  expect corrections.height.is_near(expected.height, 1e-12)
}
