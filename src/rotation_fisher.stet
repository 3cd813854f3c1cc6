// The isotropic matrix Fisher distribution, a bell curve for rotations.

part rotation_report

import math { pi }
import random { Rng }
import ./direction { Direction }
import ./falloff { Estimate, Falloff, max_concentration }
import ./problems { FitProblem, InputProblem, length_is_far_off, math_is_inaccurate }
import ./rotation { Rotation, from_half_angle, rescale }
import ./scatter { find_center }

// The density is proportional to exp(concentration * cos(angle from the center)).
pub type RotationFisher {
  pub readonly center: Rotation,
  pub readonly concentration: F64,
  log_peak: F64,
}

// A large concentration spreads draws by about 1 / sqrt(concentration) radians about each axis.
pub fn RotationFisher.new(center: Rotation, concentration: F64) -> RotationFisher
    fails InputProblem {
  claim succeeds == (0.0 <= concentration <= 1e30)
  claim if succeeds {
    identical(result.center, center) and result.concentration == concentration
  }

  if not (0.0 <= concentration <= max_concentration) { fail :concentration_out_of_range }
  build(center, concentration)
}

// Returns the distribution in which all rotations are equally likely.
pub fn RotationFisher.even() -> RotationFisher { build(Rotation.identity(), 0.0) }

// As cos(angle) is 1 - 2 * miss, the falloff's rate is twice the concentration.
fn build(center: Rotation, concentration: F64) -> RotationFisher {
  mean_height = Falloff.rotation.mean_height(2.0 * concentration)
  RotationFisher { center, concentration, log_peak: -(8.0 * pi * pi * mean_height).ln() }
}

// Returns the probability per cubic radian. All rotations together fill 8 * pi^2 of those.
pub fn RotationFisher.density(self, turn: Rotation) -> F64 { @log_density(turn).exp() }

// Returns the density's natural logarithm, even where the density is too small for an F64.
pub fn RotationFisher.log_density(self, turn: Rotation) -> F64 {
  @log_peak - 2.0 * @concentration * miss_of(turn, @center)
}

fn miss_of(turn: Rotation, center: Rotation) -> F64 {
  between = center.inverse().then(turn)
  between.x * between.x + between.y * between.y + between.z * between.z
}

pub fn RotationFisher.draw(self, edit rng: Rng) -> Rotation {
  claim never panics except [math_is_inaccurate]

  (sine, cosine) = Falloff.rotation.draw_lengths(2.0 * @concentration, edit rng)
  @center.then(from_half_angle(draw_direction(edit rng), cosine, sine))
}

// This is Region.sphere's draw, without the work of checking that it's inside.
fn draw_direction(edit rng: Rng) -> Direction {
  height = 2.0 * rng.float() - 1.0
  Direction.plus_z().tilted(height, (1.0 - height * height).sqrt(), rng.float())
}

pub fn RotationFisher.draws(self, edit rng: Rng, count: Size) -> List<Rotation> {
  claim never panics except [math_is_inaccurate]
  claim result.size == count

  List.filled_by(count, _ => @draw(edit rng))
}

// Returns the cluster that makes the observations likeliest.
pub fn RotationFisher.fit(observations: [Rotation]) -> RotationFisher fails FitProblem {
  claim never panics except [length_is_far_off]
  claim terminates
  claim (fails FitProblem.no_observations) == observations.is_empty()
  claim if succeeds { 0.0 <= result.concentration <= 1e30 }

  fit = estimate(observations)
  build(fit.center, Falloff.rotation.fit_rate(fit.miss, fit.preference) / 2.0)
}

fn estimate(observations: [Rotation]) -> Estimate<Rotation> fails FitProblem {
  (center, preference) = fit_center(observations)
  total = math.sum_of(observations, seen => miss_of(seen, center))
  Estimate { center, miss: total / F64(observations.size), preference }
}

fn fit_center(observations: [Rotation]) -> (Rotation, F64) fails FitProblem {
  first = observations.first() else fail :no_observations

  // Rounding would move the eigenvector of copies off them.
  negative = [-first.w, -first.x, -first.y, -first.z]
  if observations.all(seen => seen == first or parts_of(seen) == negative) { return (first, 1.0) }

  found = find_center(observations, :rotation, parts_of)
  [w, x, y, z] = found.line
  (rescale(w, x, y, z), found.preference)
}

fn parts_of(turn: Rotation) -> [F64; 4] { [turn.w, turn.x, turn.y, turn.z] }
