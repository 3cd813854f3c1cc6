// The mathematics that every cluster shares.
//
// A draw is a unit vector whose parts are either along the cluster's center or across it.
// Its *miss* is the sum of the squares of the parts across, so it's 0 at the center and 1 at the
// farthest. Every cluster's density is proportional to exp(-rate * miss), and only the numbers of
// parts differ.

import ./problems { FitProblem }

// For a direction, the miss is sin(angle / 2)^2, which is spread like that of two parts out of
// four.
pub table Falloff | across: Int | along: Int {
  direction       | 2           | 2
}

// A preference is from 0 to 1, and rounding alone can leave about 1e-16 of one.
pub const min_preference = 1e-12

// This is the miss of about 1e-14 radians, which is near what rounding alone can cause.
const min_miss = 1e-28

// Returns the mean miss of draws at this rate.
fn Falloff.mean_miss(self, rate: F64) -> F64 {
  a = F64(@across) / 2.0
  b = F64(@across + @along) / 2.0
  a / b * kummer_of_negative(a + 1.0, b + 1.0, rate) / kummer_of_negative(a, b, rate)
}

// Returns the rate that makes observations with this mean miss likeliest, which is the one whose
// draws have the same mean. `preference` is how clearly the observations single out their center.
pub fn Falloff.fit_rate(self, mean_miss: F64, preference: F64) -> F64 fails FitProblem {
  // The weaker the preference, the more rounding moves the center, and that adds to the misses.
  if mean_miss * preference <= min_miss { fail :no_spread }

  // The mean falls as the rate rises. Halving a range of bit patterns finds any size of rate to its
  // last digit in 64 steps.
  var low = F64.bits(0.0), high = F64.bits(10.0 / min_miss)
  while low + 1 < high {
    decreases high - low

    middle = low + (high - low) / 2
    if @mean_miss(F64.from_bits(middle)) > mean_miss { low = middle } else { high = middle }
  }

  F64.from_bits(low)
}

// From here on, the part that the asymptotic series leaves out is below rounding.
const asymptotic_from = 60.0

// Returns Kummer's function M(a, b, -x), for 0 < a < b <= 3 and x >= 0. See DLMF 13.2.39 and
// 13.7.2.
fn kummer_of_negative(a: F64, b: F64, x: F64) -> F64 {
  if x < asymptotic_from {
    return (-x).exp() * series(200, n => (b - a + n) / (b + n) * x / (n + 1.0))
  }

  leading = b.gamma() / (b - a).gamma() * x.pow(-a)
  leading * series(40, n => (a + n) * (a - b + 1.0 + n) / (n + 1.0) / x)
}

// Adds up a series that starts at 1, where `ratio(n)` is term n + 1 over term n.
fn series(max_terms: Size, ratio: fn(F64) -> F64) -> F64 {
  var term = 1.0, total = 1.0
  for n in 0..max_terms {
    term *= ratio(F64(n))
    if total + term == total { break }
    total += term
  }

  total
}
