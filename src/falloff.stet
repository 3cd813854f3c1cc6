// The mathematics that every cluster shares.
//
// A draw is a unit vector whose parts are either along the cluster's center or across it.
// Its *miss* is the sum of the squares of the parts across, so it's 0 at the center and 1 at the
// farthest. Every cluster's density is proportional to exp(-rate * miss), and only the numbers of
// parts differ.

import random { Rng }
import ./circle { is_on_circle }
import ./problems { FitProblem }

// With t as the angle from the center, the miss is sin(t)^2 for an axis, cos(t)^2 in a girdle, and
// sin(t / 2)^2 for a rotation's quaternion or a direction. A direction has only three parts, but
// over even draws its miss is spread like that of two parts out of four.
pub table Falloff | across: Int | along: Int {
  direction       | 2           | 2
  axis            | 2           | 1
  girdle          | 1           | 2
  rotation        | 3           | 1
}

// At this concentration draws are 1e-15 radians apart, which is as fine as a direction resolves.
pub const max_concentration = 1e30

// A preference is from 0 to 1, and rounding alone can leave about 1e-16 of one.
pub const min_preference = 1e-12

// This is the miss of about 1e-14 radians, which is near what rounding alone can cause.
const min_miss = 1e-28

// What a fit and its report both find first. `miss` is the observations' mean miss, and
// `preference` is how clearly they single out their center.
pub data Estimate<T> { center: T, miss: F64, preference: F64 }

// The weaker the preference, the more rounding moves the center, and that adds to the misses.
pub fn has_no_spread(miss: F64, preference: F64) -> Bool { miss * preference <= min_miss }

// Returns the mean of exp(-rate * miss) over even draws, which scales a density to add up to 1.
pub fn Falloff.mean_height(self, rate: F64) -> F64 {
  kummer_of_negative(F64(@across) / 2.0, F64(@across + @along) / 2.0, rate)
}

// Draws a unit vector, and returns its lengths across the center and along it. This is exact
// rejection sampling, from Kent, Ganeiber and Mardia, "A New Unified Approach for the Simulation of
// a Wide Class of Directional Distributions" (2018).
pub fn Falloff.draw_lengths(self, rate: F64, edit rng: Rng) -> (F64, F64) {
  claim is_on_circle(result.0, result.1)

  loop {
    if @try_lengths(rate, edit rng) is some(lengths) { return lengths }
  }
}

// Returns none if this try is rejected.
fn Falloff.try_lengths(self, rate: F64, edit rng: Rng) -> (F64, F64)? {
  claim if result is some((across, along)) { is_on_circle(across, along) }

  parts = F64(@across + @along)

  // Any positive width gives the right distribution. With this one, over 40% of tries are kept.
  width = F64(@along) + F64(@across) / (1.0 + 2.0 * rate / parts)
  across = chi_squared(@across, edit rng) / (1.0 + 2.0 * rate / width)
  (miss, hit) = try shares_of_sum(across, chi_squared(@along, edit rng))
  ratio = (width + 2.0 * rate * miss) / parts
  if not rng.chance((parts / 2.0 * (1.0 - ratio + ratio.ln())).exp()) { return none }
  (miss.sqrt(), hit.sqrt())
}

// Returns none if the sum is too near 0, or too large, to divide by. The chance that a try's
// squared length is either is under 1e-40.
fn shares_of_sum(a: F64, b: F64) -> (F64, F64)? {
  claim if result is some((p, q)) {
    0.0 <= p <= 1.0001 and 0.0 <= q <= 1.0001 and (p + q - 1.0).abs() <= 1e-12
  }

  if not (0.0 <= a <= 1e6 and 0.0 <= b <= 1e6 and a + b >= 1e-50) { return none }
  (a / (a + b), b / (a + b))
}

fn chi_squared(degrees: Int, edit rng: Rng) -> F64 {
  var total = 0.0
  for _ in 0..degrees { total += rng.normal().powi(2) }
  total
}

// Returns the mean miss of draws at this rate.
fn Falloff.mean_miss(self, rate: F64) -> F64 {
  a = F64(@across) / 2.0
  b = F64(@across + @along) / 2.0
  a / b * kummer_of_negative(a + 1.0, b + 1.0, rate) / @mean_height(rate)
}

// Returns the rate that makes observations with this mean miss likeliest, which is the one whose
// draws have the same mean.
pub fn Falloff.fit_rate(self, miss: F64, preference: F64) -> F64 fails FitProblem {
  claim if miss * preference <= 1e-28 { fails FitProblem.no_spread } else { succeeds }
  claim if succeeds { 0.0 <= result <= 1e30 }

  if has_no_spread(miss, preference) { fail :no_spread }

  // The mean falls as the rate rises. Halving a range of bit patterns finds any size of rate to its
  // last digit in 64 steps.
  var low = F64.bits(0.0), high = F64.bits(10.0 / min_miss)
  while low + 1 < high {
    decreases high - low

    middle = low + (high - low) / 2
    if @mean_miss(F64.from_bits(middle)) > miss { low = middle } else { high = middle }
  }

  F64.from_bits(low)
}

// From here on, the part that the asymptotic series leaves out is below rounding.
const asymptotic_from = 60.0

// Returns Kummer's function M(a, b, -x), for 0 < a < b <= 3 and x >= 0. See DLMF 13.2.39 and
// 13.7.2.
fn kummer_of_negative(a: F64, b: F64, x: F64) -> F64 {
  if x < asymptotic_from {
    return (-x).exp() * series(200, n => (b - a + n) / (b + n) * x / (n + 1.0))
  }

  leading = b.gamma() / (b - a).gamma() * x.pow(-a)
  leading * series(40, n => (a + n) * (a - b + 1.0 + n) / (n + 1.0) / x)
}

// Adds up a series that starts at 1, where `ratio(n)` is term n + 1 over term n.
fn series(max_terms: Size, ratio: fn(F64) -> F64) -> F64 {
  var term = 1.0, total = 1.0
  for n in 0..max_terms {
    term *= ratio(F64(n))
    if total + term == total { break }
    total += term
  }

  total
}
