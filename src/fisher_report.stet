// Says how far to trust a fit of directions.

part of fisher

import math { pi }
import ./confidence {
  chance_of_strength, check_level, default_level, doubled, margin_angle, miss_beyond_rounding,
}
import ./direction { Direction }
import ./numbers { to_fraction }
import ./problems {
  FitProblem, InputProblem, fraction_is_far_off, length_is_far_off, math_is_inaccurate,
}
import ./region { Region }

pub type DirectionReport {
  pub readonly count: Size,
  pub readonly center: Direction,
  // This is the length of the observations' mean.
  pub readonly strength: F64,
  // This is the chance that even scatter would look this orderly.
  pub readonly chance: F64,
  // The true center is within this angle of `center`, at the level that was asked for. It
  // assumes round scatter, and is too narrow for a streak.
  pub readonly margin: F64,
  // This is the cone of confidence.
  pub readonly cone: Region,
  // This is (count - 1) / (count - count * strength), or none if the observations have no spread.
  pub readonly precision: F64?,
}
  claim 0.0 <= @strength <= 1.0 and 0.0 <= @chance <= 1.0 and 0.0 <= @margin <= pi
  claim @cone.has_limits(@center, 0.0, @margin)
  claim if @precision is some(figure) { figure >= 0.0 }

// Says how far to trust `Fisher.fit`. Observations with no spread get a report too.
pub fn Fisher.report(observations: [Direction], level: F64 = default_level) -> DirectionReport
    fails InputProblem | FitProblem {
  claim never panics except [fraction_is_far_off, length_is_far_off, math_is_inaccurate]
  claim terminates
  claim if not (0.0 < level < 1.0) {
    fails InputProblem.level_out_of_range
  } else if Fisher.fit(observations) returns fitted {
    succeeds
      and identical(result.center, fitted.center())
      and (observations.size == 1 or result.precision is not none)
  } else if Fisher.fit(observations) fails :no_spread {
    succeeds and result.precision is none and (observations.size == 1 or result.margin == 0.0)
  } else if observations.is_empty() {
    fails FitProblem.no_observations
  } else {
    fails FitProblem.no_preferred_direction
  }

  claim if succeeds { result.count == observations.size }
  claim if succeeds and observations.size == 1 { result.margin == pi }

  // Identical readings are their own center.
  claim if 0.0 < level < 1.0 and are_copies(observations) {
    succeeds and result.center == observations[0]
  }

  check_level(level)
  fit = estimate(observations)
  count = observations.size

  // This miss has all its digits already, and twice it is 1 - preference. The strength is that
  // preference again, but exactly 1 for observations with no spread.
  miss = miss_beyond_rounding(fit.miss, fit)
  strength = to_fraction(fit.preference / (fit.preference + 2.0 * miss))
  margin = doubled(margin_angle(:direction, count, level, miss, strength))
  DirectionReport {
    count,
    center: fit.center,
    strength,
    chance: chance_of_strength(count, strength),
    margin,
    cone: Region.cone(fit.center, margin),
    precision: precision_of(count, miss),
  }
}

fn precision_of(count: Size, miss: F64) -> F64? {
  claim (result is none) == (count < 2 or miss == 0.0)
  claim if result is some(figure) and 0.0 <= miss <= 1.0 { figure >= 0.0 }

  if count < 2 or miss == 0.0 { return none }
  F64(count - 1) / F64(count) / (2.0 * miss)
}
