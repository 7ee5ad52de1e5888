fn each_treatment(value: F64) -> Treatment { each(Treatment.held(value), Treatment.refined(value)) }

test "a correction that's left out is 0" {
  expect Alignment() == aligned and aligned.given() == Corrections { offset: 0.0, height: 0.0 }
  expect Alignment(offset: :held(0.1), radius: 240.0).given() == Corrections { offset: 0.1 }
  expect Alignment(height: :held(0.2), radius: 240.0).given() == Corrections { height: 0.2 }
}

test "an offset has to lie from -10° to 10°" {
  expect Alignment(offset: each_treatment(each(10.0, -10.0))) succeeds
  bad = each(10.5, -10.000001, F64.nan(), F64.infinity())
  expect Alignment(offset: each_treatment(bad)) fails :bad_offset
}

test "a radius has to be positive and finite, and only a height needs one" {
  radius = each(0.0, -240.0, F64.nan(), F64.infinity())
  expect Alignment(height: each_treatment(0.1), radius: radius) fails :bad_radius
  expect Alignment(radius: radius) fails :bad_radius
  expect Alignment(height: :held(0.0)) fails :bad_radius
}

test "a height is at most a tenth of the radius, either way" {
  expect Alignment(height: each_treatment(each(-24.0, 24.0)), radius: 240.0) succeeds
  bad = each(-25.0, 24.000001, F64.nan(), F64.infinity())
  expect Alignment(height: each_treatment(bad), radius: 240.0) fails :bad_height
}

test "the offset is checked first, then the radius, and then the height" {
  expect Alignment(offset: :held(11.0), height: :held(30.0), radius: -240.0) fails :bad_offset
  expect Alignment(offset: :held(1.0), height: :held(30.0), radius: -240.0) fails :bad_radius
  expect Alignment(offset: :held(1.0), height: :held(30.0), radius: 240.0) fails :bad_height
}

test "a refusal says which of the three is wrong" {
  expect "{BadAlignment.bad_offset}" == "the zero offset has to be from -10 to 10 degrees"
  expect "{BadAlignment.bad_radius}".starts_with("the goniometer's radius")
  expect "{BadAlignment.bad_height}".starts_with("the specimen's height")
}

test "a specimen that's too high moves a line up by (360/π) × (s/R) × cos θ" {
  shift = Alignment(radius: 360.0).shift(Corrections { offset: 0.25, height: pi })
  expect shift.residual(121.0, 120.0).is_near(0.25, 1e-13)
  rise = shift.residual(121.0, 119.999) - shift.residual(121.0, 120.001)
  expect shift.stretch(120.0).is_near(rise / 0.002, 1e-9)
}
