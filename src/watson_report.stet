// Says how far to trust a fit of axes.

part of watson

import math { pi }
import ./axis { Axis }
import ./confidence { check_level, default_level, margin_angle }
import ./falloff { Falloff, has_no_spread }
import ./problems {
  FitProblem, InputProblem, fraction_is_far_off, length_is_far_off, math_is_inaccurate,
}
import ./scatter { find_strengths, fine_miss, fine_preference }
import ./tails { chi_squared_tail }

pub type AxisReport {
  pub readonly count: Size,
  pub readonly center: Axis,
  // These are the eigenvalues of the observations' mean outer product, largest first.
  pub readonly strengths: [F64; 3],
  // This is the chance that even scatter would look this orderly.
  pub readonly chance: F64,
  // The true center is within this angle of `center`, at the level that was asked for. It
  // assumes round scatter, and is too narrow for a streak.
  pub readonly margin: F64,
}
  claim every strength in @strengths { 0.0 <= strength <= 1.0 }
  claim 0.0 <= @chance <= 1.0 and 0.0 <= @margin <= pi / 2.0

// Says how far to trust `Watson.fit_cluster`. Observations with no spread get a report too.
pub fn Watson.report_cluster(observations: [Axis], level: F64 = default_level) -> AxisReport
    fails InputProblem | FitProblem {
  claim never panics except [fraction_is_far_off, length_is_far_off, math_is_inaccurate]
  claim terminates
  claim if not (0.0 < level < 1.0) {
    fails InputProblem.level_out_of_range
  } else if Watson.fit_cluster(observations) returns fitted {
    succeeds and identical(result.center, fitted.center)
  } else if Watson.fit_cluster(observations) fails :no_spread {
    succeeds and (observations.size == 1 or result.margin == 0.0)
  } else if observations.is_empty() {
    fails FitProblem.no_observations
  } else {
    fails FitProblem.no_preferred_direction
  }

  claim if succeeds { result.count == observations.size }
  claim if succeeds and observations.size == 1 { result.margin == pi / 2.0 }

  // Identical readings are their own center.
  claim if 0.0 < level < 1.0 and are_copies(observations) {
    succeeds and result.center == observations[0]
  }

  report_on(observations, :axis, level)
}

spec fn are_copies(axes: [Axis]) -> Bool {
  axes.size > 0 and every axis in axes { axis == axes[0] }
}

// Says how far to trust `Watson.fit_girdle`. Observations that lie in one plane get a report too.
pub fn Watson.report_girdle(observations: [Axis], level: F64 = default_level) -> AxisReport
    fails InputProblem | FitProblem {
  claim never panics except [fraction_is_far_off, length_is_far_off, math_is_inaccurate]
  claim terminates
  claim if not (0.0 < level < 1.0) {
    fails InputProblem.level_out_of_range
  } else if Watson.fit_girdle(observations) returns fitted {
    succeeds and identical(result.center, fitted.center)
  } else if Watson.fit_girdle(observations) fails :no_spread {
    succeeds
      and (observations.size <= 2 or are_repeats_of_two(observations) or result.margin == 0.0)
  } else if observations.is_empty() {
    fails FitProblem.no_observations
  } else {
    fails FitProblem.no_preferred_direction
  }

  claim if succeeds { result.count == observations.size }
  claim if succeeds and observations.size <= 2 { result.margin == pi / 2.0 }

  // Any two axes lie in a plane, so it takes a third to say anything of the margin.
  claim if succeeds and not has_three_distinct(observations) { result.margin == pi / 2.0 }

  report_on(observations, :girdle, level)
}

spec fn has_three_distinct(axes: [Axis]) -> Bool {
  any a in axes, b in axes, c in axes {
    are_distinct(a, b) and are_distinct(a, c) and are_distinct(b, c)
  }
}

spec fn are_repeats_of_two(axes: [Axis]) -> Bool {
  any a in axes, b in axes {
    every axis in axes { not are_distinct(a, axis) or not are_distinct(b, axis) }
  }
}

// Whether the sine of the angle between them is over 1e-12.
spec fn are_distinct(a: Axis, b: Axis) -> Bool {
  a.direction.vector().cross(b.direction.vector()).length_squared() > 1e-24
}

fn report_on(observations: [Axis], falloff: Falloff, level: F64) -> AxisReport
    fails InputProblem | FitProblem {
  check_level(level)
  (center, preference) = fit_center(observations, falloff)
  count = observations.size
  strengths = find_strengths(observations, parts_of)
  miss = if has_no_spread(mean_miss(observations, center, falloff), preference) {
    0.0
  } else {
    fine_miss(strengths, falloff)
  }

  // Repeats of the two axes that fix a plane say no more of its margin than those two do.
  informative = if falloff is :girdle and is_two_axes(observations) { min(count, 2) } else { count }
  unevenness = math.sum_of(strengths, strength => (strength - 1.0 / 3.0).powi(2))
  AxisReport {
    count,
    center,
    strengths,
    chance: chi_squared_tail(5, 7.5 * F64(count) * unevenness),
    margin: margin_angle(falloff, informative, level, miss, fine_preference(strengths, falloff)),
  }
}

// This is the miss of 1e-12 radians, which is thousands of rounding errors.
const max_repeat_miss = 1e-24

fn is_repeat(axis: Axis, of: Axis) -> Bool {
  claim result == not are_distinct(of, axis)

  miss_of(axis, of, :axis) <= max_repeat_miss
}

// Whether every observation repeats one of two. A repeat of a repeat needn't be a repeat, so those
// two are chosen by their parts, and not by the order that they came in.
fn is_two_axes(observations: [Axis]) -> Bool {
  claim if not has_three_distinct(observations) { result }
  claim if result { observations.is_empty() or are_repeats_of_two(observations) }

  first = least_where(observations, _ => true) else return true
  second = least_where(observations, seen => not is_repeat(seen, first)) else return true
  observations.all(seen => is_repeat(seen, first) or is_repeat(seen, second))
}

// Of the axes that count, returns the one with the least x, then y, then z.
fn least_where(axes: [Axis], counts: pure fn(Axis) -> Bool) -> Axis? {
  claim if result is some(least) {
    counts(least) and any axis in axes { identical(axis, least) }
  } else {
    every axis in axes { not counts(axis) }
  }

  var least: Axis? = none
  for axis in axes {
    if least is some(best) and parts_of(best) <= parts_of(axis) { continue }
    if counts(axis) { least = axis }
  }

  least
}
