// Says how far to trust a fit of rotations.

part of rotation_fisher

import math { pi }
import ./confidence {
  chance_of_strengths, check_level, default_level, doubled, margin_angle, miss_beyond_rounding,
}
import ./problems {
  FitProblem, InputProblem, fraction_is_far_off, length_is_far_off, math_is_inaccurate,
}
import ./rotation { Rotation }
import ./scatter { find_strengths, fine_miss, fine_preference }

pub type RotationReport {
  pub readonly count: Size,
  pub readonly center: Rotation,
  // These are the eigenvalues of the quaternions' mean outer product, largest first.
  pub readonly strengths: [F64; 4],
  // This is the chance that even scatter would look this orderly.
  pub readonly chance: F64,
  // The true center is within this angle of `center`, at the level that was asked for. It
  // assumes round scatter, and is too narrow for a wobble about one hinge.
  pub readonly margin: F64,
}
  claim every strength in @strengths { 0.0 <= strength <= 1.0 }
  claim 0.0 <= @chance <= 1.0 and 0.0 <= @margin <= pi

// Says how far to trust `RotationFisher.fit`. Observations with no spread get a report too.
pub fn RotationFisher.report(observations: [Rotation], level: F64 = default_level) -> RotationReport
    fails InputProblem | FitProblem {
  claim never panics except [fraction_is_far_off, length_is_far_off, math_is_inaccurate]
  claim terminates
  claim if not (0.0 < level < 1.0) {
    fails InputProblem.level_out_of_range
  } else if RotationFisher.fit(observations) returns fitted {
    succeeds and identical(result.center, fitted.center)
  } else if RotationFisher.fit(observations) fails :no_spread {
    succeeds and (observations.size == 1 or result.margin == 0.0)
  } else if observations.is_empty() {
    fails FitProblem.no_observations
  } else {
    fails FitProblem.no_preferred_direction
  }

  claim if succeeds { result.count == observations.size }
  claim if succeeds and observations.size == 1 { result.margin == pi }

  // Identical readings are their own center.
  claim if 0.0 < level < 1.0 and are_copies(observations) {
    succeeds and result.center == observations[0]
  }

  check_level(level)
  fit = estimate(observations)
  count = observations.size
  strengths = find_strengths(observations, parts_of)
  miss = miss_beyond_rounding(fine_miss(strengths, :rotation), fit)
  preference = fine_preference(strengths, :rotation)
  margin = doubled(margin_angle(:rotation, count, level, miss, preference))
  chance = chance_of_strengths(count, strengths)
  RotationReport { count, center: fit.center, strengths, chance, margin }
}

// A quaternion and its negative are copies.
spec fn are_copies(turns: [Rotation]) -> Bool {
  first = turns.first() else return false
  every turn in turns {
    turn == first
      or turn.w == -first.w and turn.x == -first.x and turn.y == -first.y and turn.z == -first.z
  }
}
