// Says how far to trust a fit of axes.

part of watson

import math { pi }
import ./axis { Axis }
import ./confidence {
  chance_of_strengths, check_level, default_level, margin_angle, miss_beyond_rounding, widest_angle,
}
import ./falloff { Falloff }
import ./problems {
  FitProblem, InputProblem, fraction_is_far_off, length_is_far_off, math_is_inaccurate,
}
import ./scatter { find_strengths, fine_miss, fine_preference }

pub type AxisReport {
  pub readonly count: Size,
  pub readonly center: Axis,
  // These are the eigenvalues of the observations' mean outer product, largest first.
  pub readonly strengths: [F64; 3],
  // This is the chance that even scatter would look this orderly.
  pub readonly chance: F64,
  // The true center is within this angle of `center`, at the level that was asked for. It
  // assumes round scatter, and is too narrow for a streak.
  pub readonly margin: F64,
}
  claim every strength in @strengths { 0.0 <= strength <= 1.0 }
  claim 0.0 <= @chance <= 1.0 and 0.0 <= @margin <= pi / 2.0

// Says how far to trust `Watson.fit_cluster`. Observations with no spread get a report too.
pub fn Watson.report_cluster(observations: [Axis], level: F64 = default_level) -> AxisReport
    fails InputProblem | FitProblem {
  claim never panics except [fraction_is_far_off, length_is_far_off, math_is_inaccurate]
  claim terminates
  claim if not (0.0 < level < 1.0) {
    fails InputProblem.level_out_of_range
  } else if Watson.fit_cluster(observations) returns fitted {
    succeeds and identical(result.center, fitted.center)
  } else if Watson.fit_cluster(observations) fails :no_spread {
    succeeds and (observations.size == 1 or result.margin == 0.0)
  } else if observations.is_empty() {
    fails FitProblem.no_observations
  } else {
    fails FitProblem.no_preferred_direction
  }

  claim if succeeds { result.count == observations.size }
  claim if succeeds and observations.size == 1 { result.margin == pi / 2.0 }

  // Identical readings are their own center.
  claim if 0.0 < level < 1.0 and are_copies(observations) {
    succeeds and result.center == observations[0]
  }

  report_on(observations, :axis, level)
}

spec fn are_copies(axes: [Axis]) -> Bool {
  axes.size > 0 and every axis in axes { axis == axes[0] }
}

// Says how far to trust `Watson.fit_girdle`. Observations that lie in one plane get a report too.
pub fn Watson.report_girdle(observations: [Axis], level: F64 = default_level) -> AxisReport
    fails InputProblem | FitProblem {
  claim never panics except [fraction_is_far_off, length_is_far_off, math_is_inaccurate]
  claim terminates
  claim if not (0.0 < level < 1.0) {
    fails InputProblem.level_out_of_range
  } else if Watson.fit_girdle(observations) returns fitted {
    succeeds and identical(result.center, fitted.center)
  } else if Watson.fit_girdle(observations) fails :no_spread {
    succeeds and (are_repeats_of_two(observations) or result.margin == 0.0)
  } else if observations.is_empty() {
    fails FitProblem.no_observations
  } else {
    fails FitProblem.no_preferred_direction
  }

  claim if succeeds { result.count == observations.size }

  // Any two axes lie in a plane, so it takes a third to say anything of the margin.
  claim if succeeds and not has_three_distinct(observations) { result.margin == pi / 2.0 }

  report_on(observations, :girdle, level)
}

fn report_on(observations: [Axis], falloff: Falloff, level: F64) -> AxisReport
    fails InputProblem | FitProblem {
  check_level(level)
  fit = estimate(observations, falloff)
  count = observations.size
  strengths = find_strengths(observations, parts_of)

  // The fit's miss and preference decide whether there's any spread. The margin takes both again
  // from the strengths, which keep the digits of a narrow fan.
  miss = miss_beyond_rounding(fine_miss(strengths, falloff), fit)
  margin = if falloff is :girdle and is_two_axes(observations) {
    widest_angle
  } else {
    margin_angle(falloff, count, level, miss, fine_preference(strengths, falloff))
  }

  chance = chance_of_strengths(count, strengths)
  AxisReport { count, center: fit.center, strengths, chance, margin }
}
