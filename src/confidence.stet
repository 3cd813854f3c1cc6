// The mathematics that every report shares.
//
// A report starts from its fit's Estimate, which settles its center, whether it fails, and whether
// there's any spread. So it never contradicts the fit. But rounding can swamp an Estimate's tiny
// miss or preference, so the margin takes those two from the report's strengths.

import math { pi }
import ./falloff { Estimate, Falloff, has_no_spread }
import ./numbers { to_fraction }
import ./problems { InputProblem, fraction_is_far_off, math_is_inaccurate }
import ./tails { chi_squared_tail, f_quantile }

pub const default_level = 0.95

// A margin this wide leaves out no axis, and one of twice this leaves out no direction or rotation.
pub const widest_angle = pi / 2.0

pub fn check_level(level: F64) fails InputProblem {
  if not (0.0 < level < 1.0) { fail :level_out_of_range }
}

// Returns `miss`, or 0 for observations that their fit refuses as having no spread.
pub fn miss_beyond_rounding<T>(miss: F64, fit: Estimate<T>) -> F64 {
  claim 0.0 <= result <= 1.0
  claim if has_no_spread(fit.miss, fit.preference) { result == 0.0 }
  claim if result == 0.0 and identical(miss, fit.miss) { has_no_spread(fit.miss, fit.preference) }

  if not (0.0 < fit.preference <= 1.01) { fraction_is_far_off() }
  if has_no_spread(fit.miss, fit.preference) { 0.0 } else { to_fraction(miss) }
}

// Returns the chance that even scatter would give a mean this long. This is Rayleigh's test, for
// vectors of 3 parts.
pub fn chance_of_strength(count: Size, strength: F64) -> F64 {
  chi_squared_tail(3, 3.0 * F64(count) * strength * strength)
}

// Returns the chance that even scatter would give strengths this unequal. This is Bingham's test,
// for vectors of n parts. See Mardia and Jupp, "Directional Statistics" (2000), 10.7.1.
pub fn chance_of_strengths<n>(count: Size, strengths: [F64; n]) -> F64 {
  // The scatter matrix is symmetric, and its diagonal adds up to 1, so this many entries are free.
  degrees = n * (n + 1) / 2 - 1

  // Under even scatter each strength is near 1 / n, and this scale makes the statistic chi-squared.
  scale = F64(n * (n + 2)) / 2.0
  unevenness = math.sum_of(strengths, strength => (strength - 1.0 / F64(n)).powi(2))
  chi_squared_tail(u8(degrees), scale * F64(count) * unevenness)
}

// Returns the margin for axes, or half of it for directions and rotations.
pub fn margin_angle(falloff: Falloff, count: Size, level: F64, miss: F64, preference: F64) -> F64 {
  claim 0.0 <= result <= pi / 2.0
  claim if count == 1 or count == 2 and falloff is :girdle {
    result == pi / 2.0
  } else if count > 0 and miss == 0.0 {
    result == 0.0
  }

  // One observation fixes a center, and two fix a plane. Only the rest say anything of the spread.
  spare = count - if falloff is :girdle { 2 } else { 1 }
  if spare <= 0 { return widest_angle }
  if miss == 0.0 { return 0.0 }

  squared_sine = widening(falloff, F64(spare), level) * miss / preference
  if squared_sine >= 1.0 { return widest_angle }
  angle = squared_sine.sqrt().asin()
  if not (0.0 <= angle <= pi / 2.0) { math_is_inaccurate() }
  angle
}

// Importers prove these claims again, and inside a whole report that takes too long.
pub fn doubled(angle: F64) -> F64 {
  claim if 0.0 <= angle <= pi / 2.0 { 0.0 <= result <= pi }
  claim if angle == 0.0 { result == 0.0 } else if angle == pi / 2.0 { result == pi }

  angle + angle
}

// Returns the README's g. Subtracting 1 from a power would lose the digits of a large sample.
fn widening(falloff: Falloff, spare: F64, level: F64) -> F64 {
  surprise = -(-level).log1p()
  match falloff {
    :direction | :axis => (surprise / spare).expm1()
    :girdle => (2.0 * surprise / spare).expm1()
    :rotation => f_quantile(3.0 * spare, level) / spare
  }
}
