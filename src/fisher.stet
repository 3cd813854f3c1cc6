// The von Mises-Fisher distribution, a bell curve for spheres.

part fisher_report

import math { ExactSum, pi }
import random { Rng }
import vectors { Vec3, vec3 }
import ./direction { Direction, normalize }
import ./falloff { Estimate, Falloff, max_concentration, min_preference }
import ./numbers { Fraction }
import ./problems { FitProblem, InputProblem, length_is_far_off, math_is_inaccurate }
import ./region { Region, is_balanced }

// The density is proportional to exp(concentration * cos(angle from the center)) inside `cone`, and
// is 0 outside it.
pub type Fisher { pub readonly cone: Region, pub readonly concentration: F64 }
  claim 0.0 <= @concentration <= 1e30

// A concentration of 0 is even, and a large one spreads draws by about 1 / sqrt(concentration)
// radians each way. No draw is more than `max_angle` from the center.
pub fn Fisher.new(center: Direction, concentration: F64, max_angle: F64 = pi) -> Fisher
    fails InputProblem {
  claim never panics except [math_is_inaccurate]
  claim succeeds == (0.0 <= concentration <= 1e30 and 0.0 <= max_angle <= pi + 1e-12)
  claim if succeeds { result.cone.has_limits(center, 0.0, min(max_angle, pi)) }
  claim if succeeds { result.concentration == concentration }

  if not (0.0 <= concentration <= max_concentration) { fail :concentration_out_of_range }
  Fisher { cone: Region.cone(center, max_angle), concentration }
}

pub fn Fisher.center(self) -> Direction { @cone.center }

// Returns how far the density's logarithm falls from the center to the cone's edge. It falls in a
// straight line with the depth that `Region.at` takes.
fn Fisher.fall(self) -> F64 {
  claim 0.0 <= result <= 3e30

  @concentration * @cone.solid_angle() / (2.0 * pi)
}

// Below this fall, the density is even to within rounding.
const negligible_fall = 1e-17

// Returns the probability per steradian.
pub fn Fisher.density(self, direction: Direction) -> F64 { @log_density(direction).exp() }

// Returns the density's natural logarithm, even where the density doesn't fit in an F64.
pub fn Fisher.log_density(self, direction: Direction) -> F64 {
  if not @cone.contains(direction) { return -F64.infinity() }

  fall = @fall()
  mean_height = if fall < negligible_fall { 1.0 } else { -(-fall).expm1() / fall }

  // Half the squared chord is 1 - cos(angle), and keeps its digits in a tight cluster.
  drop = @concentration * (direction.vector() - @center().vector()).length_squared() / 2.0
  -drop - mean_height.ln() - @cone.log_solid_angle()
}

// Turns two evenly spread numbers of your own into a draw. `depth` is the fraction of all draws
// that are nearer to the center, and `turn` is the fraction of a circle around it.
pub fn Fisher.at(self, depth: Fraction, turn: Fraction) -> Direction {
  claim never panics except [math_is_inaccurate]
  claim @cone.contains(result)

  @cone.at(@depth_in_cone(depth), turn)
}

// Turns a fraction of the draws into the fraction of the cone's area that holds them.
fn Fisher.depth_in_cone(self, depth: Fraction) -> Fraction {
  // A depth of 1 is the edge, which rounding would make the formula miss after a steep fall.
  fall = @fall()
  if fall < negligible_fall or depth == 1.0 { return depth }

  // Near a depth of 1, rounding can carry this past the edge.
  drop = min(fall_for_loss(depth * loss_from_fall(fall)), fall)
  drop / fall
}

// Returns the fraction of a density that's lost when its logarithm falls this far.
fn loss_from_fall(fall: F64) -> F64 {
  claim 0.0 <= result <= 1.0

  loss = -(-fall).expm1()
  if not (0.0 <= loss <= 1.0) { math_is_inaccurate() }
  loss
}

fn fall_for_loss(loss: F64) -> F64 {
  claim result >= 0.0

  fall = -(-loss).log1p()
  if not (fall >= 0.0) { math_is_inaccurate() }
  fall
}

pub fn Fisher.draw(self, edit rng: Rng) -> Direction {
  claim never panics except [math_is_inaccurate]
  claim @cone.contains(result)

  depth = rng.float()
  @at(depth, rng.float())
}

pub fn Fisher.draws(self, edit rng: Rng, count: Size) -> List<Direction> {
  claim never panics except [math_is_inaccurate]
  claim result.size == count
  claim every direction in result { @cone.contains(direction) }

  List.filled_by(count, _ => @draw(edit rng))
}

// Returns pairs of a fresh draw and its twin, which is that draw turned half a circle about the
// center. With an odd count, the last draw has no twin.
pub fn Fisher.balanced_draws(self, edit rng: Rng, count: Size) -> List<Direction> {
  claim never panics except [math_is_inaccurate]
  claim result.size == count
  claim every direction in result { @cone.contains(direction) }
  claim is_balanced(@center(), result)

  @cone.balanced_draws_by(edit rng, count, depth => @depth_in_cone(depth))
}

// Returns the cluster that makes the observations likeliest, over the whole sphere.
pub fn Fisher.fit(observations: [Direction]) -> Fisher fails FitProblem {
  claim never panics except [length_is_far_off, math_is_inaccurate]
  claim terminates

  // The limits are written out, so that changing the code's constants breaks the proof.
  spec average = mean_vector(observations)
  spec preference = if are_copies(observations) { 1.0 } else { average.length() }
  spec middle = if are_copies(observations) { observations[0] } else { direction_of(average) }
  claim if observations.is_empty() {
    fails FitProblem.no_observations
  } else if preference <= 1e-12 {
    fails FitProblem.no_preferred_direction
  } else if mean_miss(observations, middle) * preference <= 1e-28 {
    fails FitProblem.no_spread
  } else {
    succeeds and result.cone.has_limits(middle, 0.0, pi)
  }

  fit = estimate(observations)
  rate = Falloff.direction.fit_rate(fit.miss, fit.preference)
  Fisher { cone: Region.sphere_around(fit.center), concentration: rate / 2.0 }
}

spec fn are_copies(observations: [Direction]) -> Bool {
  observations.size > 0 and every seen in observations { seen == observations[0] }
}

// Without `inline`, the mean's loop is merged into this, and takes a sixth more instructions.
inline fn estimate(observations: [Direction]) -> Estimate<Direction> fails FitProblem {
  (center, preference) = fit_center(observations)
  Estimate { center, miss: mean_miss(observations, center), preference }
}

// Returns the direction of the observations' mean, and its length, which is their preference.
fn fit_center(observations: [Direction]) -> (Direction, F64) fails FitProblem {
  first = observations.first() else fail :no_observations

  // Rounding would move the mean of copies off them.
  if observations.all(seen => seen == first) { return (first, 1.0) }

  mean = mean_vector(observations)
  preference = mean.length()
  if preference <= min_preference { fail :no_preferred_direction }
  (direction_of(mean), preference)
}

fn direction_of(mean: Vec3<F64>) -> Direction { normalize(mean / mean.length()) }

// This is also (1 - the mean's length) / 2, but that loses a tight cluster's digits.
fn mean_miss(observations: [Direction], center: Direction) -> F64 {
  chords = math.sum_of(observations, seen => (seen.vector() - center.vector()).length_squared())
  chords / 4.0 / F64(observations.size)
}

// The sums are exact, so observations cancel out whatever their order and number.
fn mean_vector(observations: [Direction]) -> Vec3<F64> {
  var x = ExactSum.new(), y = ExactSum.new(), z = ExactSum.new()
  for seen in observations {
    x.add(seen.x)
    y.add(seen.y)
    z.add(seen.z)
  }

  vec3(x.value(), y.value(), z.value()) / F64(observations.size)
}
