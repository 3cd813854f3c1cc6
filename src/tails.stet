// The chi-squared and F distributions, as far as reports need them.

import math { pi }
import ./problems { math_is_inaccurate }

// Returns the chance that a chi-squared variable exceeds `statistic`. See Abramowitz and Stegun,
// 26.4.4.
pub fn chi_squared_tail(degrees: u8, statistic: F64) -> F64 {
  require degrees % 2 == 1

  claim 0.0 <= result <= 1.0

  var tail = (statistic / 2.0).sqrt().erfc()
  var term = (2.0 * statistic / pi).sqrt() * (-statistic / 2.0).exp()
  for i in 0..Int(degrees) / 2 {
    tail += term
    term *= statistic / F64(2 * i + 3)
  }

  // For a tiny statistic, rounding can carry the sum just past 1.
  if not (0.0 <= tail <= 1.0 + 1e-12) { math_is_inaccurate() }
  min(tail, 1.0)
}

// Returns the value that an F variable with 3 and `degrees` degrees of freedom stays under, with
// probability `level`. `degrees` is at least 3.
pub fn f_quantile(degrees: F64, level: F64) -> F64 {
  // Settling one bit at a time finds a value of any size. No level under 1 gives over 1e11.
  var found: u64 = 0
  for bit in reverse 0..63 {
    trial = found | (u64(1) << bit)
    value = F64.from_bits(trial)
    if value < 1e12 and is_under_beta_quantile(1.5, degrees / 2.0, 3.0 * value / degrees, level) {
      found = trial
    }
  }

  F64.from_bits(found)
}

// Returns whether a beta variable is under odds / (1 + odds) with less than `level` probability.
fn is_under_beta_quantile(a: F64, b: F64, odds: F64, level: F64) -> Bool {
  log_beta = a.ln_gamma() + b.ln_gamma() - (a + b).ln_gamma()
  height = (a * odds.ln() - (a + b) * odds.log1p() - log_beta).exp()

  // The nearer tail converges quickly, and keeps the digits of a level near 0 or 1.
  if odds < (a + 1.0) / (b + 1.0) {
    height * beta_fraction(a, b, odds / (1.0 + odds)) < level
  } else {
    height * beta_fraction(b, a, 1.0 / (1.0 + odds)) > 1.0 - level
  }
}

// When one of its parameters is 1.5, the continued fraction has converged by this depth.
const fraction_depth = 40

// Returns the regularized incomplete beta function at x, divided by x^a (1 - x)^b / B(a, b). See
// DLMF 8.17.22.
fn beta_fraction(a: F64, b: F64, x: F64) -> F64 {
  var rest = 1.0
  for step in reverse 0..fraction_depth {
    m = F64(step)
    odd = -(a + m) * (a + b + m) * x / ((a + 2.0 * m) * (a + 2.0 * m + 1.0))
    even = (m + 1.0) * (b - m - 1.0) * x / ((a + 2.0 * m + 1.0) * (a + 2.0 * m + 2.0))
    rest = 1.0 + odd / (1.0 + even / rest)
  }

  1.0 / (a * rest)
}
