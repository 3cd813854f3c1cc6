// Points on the unit circle, as a cosine and a sine.

import math { tau }
import ./problems { math_is_inaccurate }

pub spec fn is_on_circle(cosine: F64, sine: F64) -> Bool {
  cosine.abs() <= 1.001
    and sine.abs() <= 1.001
    and (cosine * cosine + sine * sine - 1.0).abs() <= 1e-6
}

pub fn cosine_and_sine(angle: F64) -> (F64, F64) {
  claim never panics except [math_is_inaccurate]
  claim is_on_circle(result.0, result.1)
  claim (result.0 * result.0 + result.1 * result.1 - 1.0).abs() <= 1e-12

  checked(angle.cos(), angle.sin())
}

// This is slower, and takes any finite angle.
pub fn cosine_and_sine_full_range(angle: F64) -> (F64, F64) {
  claim never panics except [math_is_inaccurate]
  claim is_on_circle(result.0, result.1)

  checked(angle.cos_full_range(), angle.sin_full_range())
}

// The prover can't follow `cos` and `sin`, so this is where the proofs learn about them.
fn checked(cosine: F64, sine: F64) -> (F64, F64) {
  claim is_on_circle(result.0, result.1)

  if not (cosine * cosine + sine * sine).is_near(1.0, 1e-12) { math_is_inaccurate() }
  (cosine, sine)
}

pub proof fn scaled_circle(radius: F64, cosine: F64, sine: F64) {
  require radius.abs() <= 1.001, is_on_circle(cosine, sine)

  spec x = radius * cosine
  spec y = radius * sine
  claim x.abs() <= 1.01 and y.abs() <= 1.01
  claim (x * x + y * y - radius * radius).abs() <= 2e-6
}
