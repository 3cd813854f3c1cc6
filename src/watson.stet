// The Watson distribution, a bell curve for headless axes.

part two_axes, watson_report

import math { pi }
import random { Rng }
import vectors { vec3 }
import ./axis { Axis }
import ./circle { is_on_circle }
import ./direction { Direction, normalize }
import ./falloff { Estimate, Falloff, max_concentration }
import ./problems { FitProblem, InputProblem, length_is_far_off, math_is_inaccurate }
import ./scatter { find_center }

// The density is proportional to exp(concentration * cos(angle from the center)^2).
pub type Watson { pub readonly center: Axis, pub readonly concentration: F64, log_peak: F64 }

// A positive concentration gathers axes around `center`. A negative one gathers them in a girdle,
// along the plane at right angles to it. A large one spreads draws by about
// 1 / sqrt(2 * |concentration|) radians each way.
pub fn Watson.new(center: Axis, concentration: F64) -> Watson fails InputProblem {
  claim succeeds == (-1e30 <= concentration <= 1e30)
  claim if succeeds {
    identical(result.center, center) and result.concentration == concentration
  }

  if not (concentration.abs() <= max_concentration) { fail :concentration_out_of_range }
  build(center, concentration)
}

// Returns the distribution in which all axes are equally likely.
pub fn Watson.even() -> Watson { build(Axis.along(Direction.plus_z()), 0.0) }

fn build(center: Axis, concentration: F64) -> Watson {
  mean_height = falloff_for(concentration).mean_height(concentration.abs())
  Watson { center, concentration, log_peak: -(2.0 * pi * mean_height).ln() }
}

// Only this reads a concentration's sign. All else tells a cluster from a girdle by its Falloff.
fn falloff_for(concentration: F64) -> Falloff {
  if concentration < 0.0 { :girdle } else { :axis }
}

// Returns the probability per steradian. Each axis counts once, so they cover 2 * pi in all.
pub fn Watson.density(self, axis: Axis) -> F64 { @log_density(axis).exp() }

// Returns the density's natural logarithm, even where the density is too small for an F64.
pub fn Watson.log_density(self, axis: Axis) -> F64 {
  @log_peak - @concentration.abs() * miss_of(axis, @center, falloff_for(@concentration))
}

// Returns the squared sine of an axis's angle from a cluster's center, or from a girdle's plane.
fn miss_of(axis: Axis, center: Axis, falloff: Falloff) -> F64 {
  (from, to) = (center.direction.vector(), axis.direction.vector())
  if falloff is :girdle { from.dot(to).powi(2) } else { from.cross(to).length_squared() }
}

pub fn Watson.draw(self, edit rng: Rng) -> Axis {
  claim never panics except [math_is_inaccurate]

  falloff = falloff_for(@concentration)
  (across, along) = falloff.draw_lengths(@concentration.abs(), edit rng)

  // What's across a girdle is along its pole.
  (cosine, sine) = if falloff is :girdle { (across, along) } else { (along, across) }
  prove is_on_circle(cosine, sine)
  Axis.along(@center.direction.tilted(cosine, sine, rng.float()))
}

pub fn Watson.draws(self, edit rng: Rng, count: Size) -> List<Axis> {
  claim never panics except [math_is_inaccurate]
  claim result.size == count

  List.filled_by(count, _ => @draw(edit rng))
}

// Returns the cluster that makes the observations likeliest. Its concentration is positive.
pub fn Watson.fit_cluster(observations: [Axis]) -> Watson fails FitProblem {
  claim never panics except [length_is_far_off]
  claim terminates
  claim (fails FitProblem.no_observations) == observations.is_empty()
  claim if succeeds { 0.0 <= result.concentration <= 1e30 }

  fit = estimate(observations, :axis)
  build(fit.center, Falloff.axis.fit_rate(fit.miss, fit.preference))
}

// Returns the girdle that makes the observations likeliest. Its center is the pole of their plane,
// and its concentration is negative.
pub fn Watson.fit_girdle(observations: [Axis]) -> Watson fails FitProblem {
  claim never panics except [length_is_far_off]
  claim terminates
  claim (fails FitProblem.no_observations) == observations.is_empty()
  claim if succeeds { -1e30 <= result.concentration <= 0.0 }

  fit = estimate(observations, :girdle)
  build(fit.center, -Falloff.girdle.fit_rate(fit.miss, fit.preference))
}

fn estimate(observations: [Axis], falloff: Falloff) -> Estimate<Axis> fails FitProblem {
  (center, preference) = fit_center(observations, falloff)
  total = math.sum_of(observations, seen => miss_of(seen, center, falloff))
  Estimate { center, miss: total / F64(observations.size), preference }
}

fn fit_center(observations: [Axis], falloff: Falloff) -> (Axis, F64) fails FitProblem {
  first = observations.first() else fail :no_observations

  // Rounding would move the eigenvector of copies off them. As a girdle, they cancel out.
  if falloff is not :girdle and observations.all(seen => seen == first) { return (first, 1.0) }

  found = find_center(observations, falloff, parts_of)
  [x, y, z] = found.line
  (Axis.along(normalize(vec3(x, y, z))), found.preference)
}

fn parts_of(axis: Axis) -> [F64; 3] { [axis.direction.x, axis.direction.y, axis.direction.z] }
