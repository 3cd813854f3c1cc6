// The Watson distribution, a bell curve for headless axes.

part watson_report

import math { pi }
import random { Rng }
import vectors { vec3 }
import ./axis { Axis }
import ./circle { is_on_circle }
import ./direction { Direction, normalize }
import ./falloff { Falloff, max_concentration }
import ./problems { FitProblem, InputProblem, length_is_far_off, math_is_inaccurate }
import ./scatter { End, find_center }

// The density is proportional to exp(concentration * cos(angle from the center)^2).
pub type Watson { pub readonly center: Axis, pub readonly concentration: F64, log_peak: F64 }

// A positive concentration gathers axes around `center`. A negative one gathers them in a girdle,
// along the plane at right angles to it. A large one spreads draws by about
// 1 / sqrt(2 * |concentration|) radians each way.
pub fn Watson.new(center: Axis, concentration: F64) -> Watson fails InputProblem {
  claim succeeds == (-1e30 <= concentration <= 1e30)
  claim if succeeds {
    identical(result.center, center) and result.concentration == concentration
  }

  if not (concentration.abs() <= max_concentration) { fail :concentration_out_of_range }
  build(center, concentration)
}

// Returns the distribution in which all axes are equally likely.
pub fn Watson.even() -> Watson { build(Axis.along(Direction.plus_z()), 0.0) }

fn build(center: Axis, concentration: F64) -> Watson {
  mean_height = falloff_for(concentration).mean_height(concentration.abs())
  Watson { center, concentration, log_peak: -(2.0 * pi * mean_height).ln() }
}

fn falloff_for(concentration: F64) -> Falloff {
  if concentration < 0.0 { :girdle } else { :axis }
}

// Returns the probability per steradian. Each axis counts once, so they cover 2 * pi in all.
pub fn Watson.density(self, axis: Axis) -> F64 { @log_density(axis).exp() }

// Returns the density's natural logarithm, even where the density is too small for an F64.
pub fn Watson.log_density(self, axis: Axis) -> F64 {
  miss = if @concentration < 0.0 { girdle_miss(@center, axis) } else { axis_miss(@center, axis) }
  @log_peak - @concentration.abs() * miss
}

fn axis_miss(center: Axis, axis: Axis) -> F64 {
  center.direction.vector().cross(axis.direction.vector()).length_squared()
}

fn girdle_miss(pole: Axis, axis: Axis) -> F64 {
  pole.direction.vector().dot(axis.direction.vector()).powi(2)
}

pub fn Watson.draw(self, edit rng: Rng) -> Axis {
  claim never panics except [math_is_inaccurate]

  (across, along) = falloff_for(@concentration).draw_lengths(@concentration.abs(), edit rng)
  (cosine, sine) = if @concentration < 0.0 { (across, along) } else { (along, across) }
  prove is_on_circle(cosine, sine)
  Axis.along(@center.direction.tilted(cosine, sine, rng.float()))
}

pub fn Watson.draws(self, edit rng: Rng, count: Size) -> List<Axis> {
  claim never panics except [math_is_inaccurate]
  claim result.size == count

  List.filled_by(count, _ => @draw(edit rng))
}

// Returns the cluster that makes the observations likeliest. Its concentration is positive.
pub fn Watson.fit_cluster(observations: [Axis]) -> Watson fails FitProblem {
  claim never panics except [length_is_far_off]
  claim terminates
  claim (fails FitProblem.no_observations) == observations.is_empty()
  claim if succeeds { 0.0 <= result.concentration <= 1e30 }

  (center, preference) = fit_center(observations, :nearest)
  build(center, Falloff.axis.fit_rate(mean_miss(observations, center, :nearest), preference))
}

// Returns the girdle that makes the observations likeliest. Its center is the pole of their plane,
// and its concentration is negative.
pub fn Watson.fit_girdle(observations: [Axis]) -> Watson fails FitProblem {
  claim never panics except [length_is_far_off]
  claim terminates
  claim (fails FitProblem.no_observations) == observations.is_empty()
  claim if succeeds { -1e30 <= result.concentration <= 0.0 }

  (pole, preference) = fit_center(observations, :farthest)
  build(pole, -Falloff.girdle.fit_rate(mean_miss(observations, pole, :farthest), preference))
}

fn fit_center(observations: [Axis], end: End) -> (Axis, F64) fails FitProblem {
  first = observations.first() else fail :no_observations

  // Rounding would move the eigenvector of copies off them.
  if end is :nearest and observations.all(seen => seen == first) { return (first, 1.0) }

  found = find_center(observations, end, parts_of)
  [x, y, z] = found.line
  (Axis.along(normalize(vec3(x, y, z))), found.preference)
}

fn parts_of(axis: Axis) -> [F64; 3] { [axis.direction.x, axis.direction.y, axis.direction.z] }

fn mean_miss(observations: [Axis], center: Axis, end: End) -> F64 {
  total = match end {
    :nearest => math.sum_of(observations, seen => axis_miss(center, seen))
    :farthest => math.sum_of(observations, seen => girdle_miss(center, seen))
  }

  total / F64(observations.size)
}
