// The mathematics that every report shares.

import math { pi }
import ./falloff { Falloff }
import ./problems { InputProblem, math_is_inaccurate }
import ./tails { f_quantile }

pub const default_level = 0.95

// A margin this wide leaves out no axis, and one of twice this leaves out no direction or rotation.
pub const widest_angle = pi / 2.0

pub fn check_level(level: F64) fails InputProblem {
  if not (0.0 < level < 1.0) { fail :level_out_of_range }
}

// Returns the margin for axes, or half of it for directions and rotations. `mean_miss` is 0 for
// observations that have no spread, and `preference` is how clearly they single out their center.
pub fn margin_angle(
  kind: Falloff,
  count: Size,
  level: F64,
  mean_miss: F64,
  preference: F64,
) -> F64 {
  claim 0.0 <= result <= pi / 2.0
  claim if count == 1 or count == 2 and kind is :girdle {
    result == pi / 2.0
  } else if count > 0 and mean_miss == 0.0 {
    result == 0.0
  }

  // One observation fixes a center, and two fix a plane. Only the rest say anything of the spread.
  spare = count - if kind is :girdle { 2 } else { 1 }
  if spare <= 0 { return widest_angle }
  if mean_miss == 0.0 { return 0.0 }

  squared_sine = widening(kind, F64(spare), level) * mean_miss / preference
  if squared_sine >= 1.0 { return widest_angle }
  angle = squared_sine.sqrt().asin()
  if not (0.0 <= angle <= pi / 2.0) { math_is_inaccurate() }
  angle
}

// Importers prove these claims again, and inside a whole report that takes too long.
pub fn doubled(angle: F64) -> F64 {
  claim if 0.0 <= angle <= pi / 2.0 { 0.0 <= result <= pi }
  claim if angle == 0.0 { result == 0.0 } else if angle == pi / 2.0 { result == pi }

  angle + angle
}

// Returns the README's g. Subtracting 1 from a power would lose the digits of a large sample.
fn widening(kind: Falloff, spare: F64, level: F64) -> F64 {
  surprise = -(-level).log1p()
  match kind {
    :direction | :axis => (surprise / spare).expm1()
    :girdle => (2.0 * surprise / spare).expm1()
    :rotation => f_quantile(3.0 * spare, level) / spare
  }
}
