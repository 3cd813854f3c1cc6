// Fractions, and arithmetic that survives very large and very small numbers.

import vectors { Vec3, vec3 }
import ./problems { fraction_is_far_off }

pub type Fraction = F64 where 0.0 <= it <= 1.0

// Takes a figure that's from 0 to 1 but for rounding, and puts it in that range.
pub fn to_fraction(figure: F64) -> Fraction {
  if not (-1e-12 <= figure <= 1.0 + 1e-12) { fraction_is_far_off() }
  figure.clamp(0.0, 1.0)
}

// Divides one part of a vector by the largest, which gives at most 1 either way.
pub fn ratio(part: F64, largest: F64) -> F64 {
  spec is_usable = largest > 0.0 and largest.is_finite()
  claim if is_usable and part.abs() <= largest { result.abs() <= 1.0 }
  claim if is_usable and part.abs() == largest { result.abs() == 1.0 }

  prove if is_usable and part == largest { part / largest == 1.0 }
  part / largest
}

// At this scale the sphere is flat to the last digit. Far below it, squares round to 0.
pub const tiny = 1e-100

// Returns a vector's length, even if its parts are too small to square.
pub fn fine_length(v: Vec3<F64>) -> F64 {
  claim (result == 0.0) == (v.x == 0.0 and v.y == 0.0 and v.z == 0.0)

  length = v.length()
  if length >= tiny { return length }
  largest = v.max_abs_component()
  if largest == 0.0 { return 0.0 }
  largest * vec3(ratio(v.x, largest), ratio(v.y, largest), ratio(v.z, largest)).length()
}
