// How far the diffractometer is out of alignment, and what that does to a line's angle.

must only panic explicitly

import math { pi }
import ./cell { is_length }

const most_offset = 10.0

// The zero offset, in degrees of 2θ, and how far the specimen is too high, in the radius's unit.
// The same two numbers also serve for a step, and for estimated errors.
pub data Corrections { offset: F64 = 0.0, height: F64 = 0.0 }

pub Corrections is vector

// Whether a fit is to hold a correction at this value, or refine it from there.
pub type Treatment = held(F64) | refined(F64)

pub fn Treatment.value(self) -> F64 {
  match self {
    :held(value) | :refined(value) => value
  }
}

// These aren't cases of `Failure`, where they'd break a caller's match that names every case.
pub type BadAlignment = bad_offset | bad_radius | bad_height

BadAlignment is Shown {
  fn text(self) -> Text {
    match self {
      :bad_offset => "the zero offset has to be from -{most_offset} to {most_offset} degrees"
      :bad_radius => "the goniometer's radius has to be positive and finite, and a height needs one"
      :bad_height => "the specimen's height can't be more than a tenth of the radius, either way"
    }
  }
}

// The corrections that a caller asks for. One that's left out is held at 0.
pub type Alignment {
  pub readonly offset: Treatment = :held(0.0),
  pub readonly height: Treatment = :held(0.0),
  // While the height is 0, any radius will do.
  pub readonly radius: F64 = 1.0,
}
  claim -10.0 <= @offset.value() <= 10.0
  claim 0.0 < @radius < F64.infinity()
  claim @height.value().abs() <= @radius / 10.0

pub const aligned = Alignment {}

pub fn Alignment.new(
  offset: Treatment? = none,
  height: Treatment? = none,
  radius: F64? = none,
) -> Alignment fails BadAlignment {
  spec has_bad_offset = offset is some(given) and not -10.0 <= given.value() <= 10.0
  spec has_bad_radius = if radius is some(given) {
    not 0.0 < given < F64.infinity()
  } else {
    height is not none
  }

  spec has_bad_height =
    height is some(given) and radius is some(size) and not given.value().abs() <= size / 10.0

  claim fails == (has_bad_offset or has_bad_radius or has_bad_height)
  claim if fails :bad_offset { has_bad_offset }
  claim if fails :bad_radius { has_bad_radius }
  claim if fails :bad_height { has_bad_height }
  claim if succeeds { identical(result.offset, offset else :held(0.0)) }
  claim if succeeds { identical(result.height, height else :held(0.0)) }
  claim if succeeds and radius is some(given) { identical(result.radius, given) }

  if offset is some(given) and not given.value().abs() <= most_offset { fail :bad_offset }
  if radius is some(given) and not is_length(given) { fail :bad_radius }
  if height is some(given) {
    limit = (radius else fail :bad_radius) / 10.0
    if not given.value().abs() <= limit { fail :bad_height }
  }

  Alignment {
    offset: offset else aligned.offset,
    height: height else aligned.height,
    radius: radius else aligned.radius,
  }
}

// The corrections that a fit starts from.
pub fn Alignment.given(self) -> Corrections {
  Corrections { offset: @offset.value(), height: @height.value() }
}

// Whether each correction that's held is exactly at its value.
pub spec fn keeps_held(corrections: Corrections, alignment: Alignment) -> Bool {
  (if alignment.offset is :held(value) { identical(corrections.offset, value) } else { true })
    and (if alignment.height is :held(value) { identical(corrections.height, value) } else { true })
}

// Returns the corrections with each one that's held put back at its value.
internal fn Alignment.hold(self, corrections: Corrections) -> Corrections {
  Corrections {
    offset: if @offset is :held(value) { value } else { corrections.offset },
    height: if @height is :held(value) { value } else { corrections.height },
  }
}

// How many corrections are refined.
internal fn Alignment.unknowns(self) -> Int {
  claim 0 <= result <= 2

  (if @offset is :refined(_) { 1 } else { 0 }) + (if @height is :refined(_) { 1 } else { 0 })
}

// The corrections in degrees. They move a line from its Bragg 2θ by offset + lift × cos θ.
internal data Shift { offset: F64, lift: F64 }

internal fn Alignment.shift(self, corrections: Corrections) -> Shift {
  Shift { offset: corrections.offset, lift: corrections.height / @radius * (360.0 / pi) }
}

// Returns a measured 2θ less the shift of a line that has this Bragg 2θ.
internal fn Shift.removed_from(self, measured: F64, bragg: F64) -> F64 {
  if @lift == 0.0 { return measured - @offset }
  measured - @offset - @lift * theta_of(bragg).cos()
}

// Returns a measured 2θ less the calculated one. The shift comes off first, since a small Bragg
// angle would be lost in rounding if it were added to a large shift.
internal fn Shift.residual(self, measured: F64, bragg: F64) -> F64 {
  @removed_from(measured, bragg) - bragg
}

// How far the calculated angle moves for each degree that the Bragg 2θ does.
internal fn Shift.stretch(self, bragg: F64) -> F64 {
  if @lift == 0.0 { return 1.0 }
  1.0 - @lift * theta_of(bragg).sin() * (pi / 360.0)
}

// Converts 2θ in degrees to θ in radians.
pub fn theta_of(two_theta: F64) -> F64 { two_theta * (pi / 360.0) }
