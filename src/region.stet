// Even draws over the sphere, inside a cone or along a band.

import math { pi }
import random { Rng }
import ./circle { cosine_and_sine, is_on_circle }
import ./direction { Direction, are_twins }
import ./numbers { Fraction, tiny }
import ./problems { InputProblem, math_is_inaccurate }

// Angles between directions are only good to about 1e-15, so in a thinner band, rounding would
// decide which draws are inside.
const min_band_width = 1e-12

// An edge that was worked out, such as pi * 13 / 13, can round to just past a pole. Up to this far
// past, it's taken to be at the pole.
const max_overshoot = 1e-12

// When rounding puts a draw just outside its region, it's moved toward the middle depth by the
// first of these fractions that brings it in.
const pulls = [0.0, 1e-15, 1e-13, 1e-11, 1e-9, 1e-7, 1e-5, 1e-3, 1e-2, 1e-1, 0.5]

// The directions whose angle from `center` is from `min_angle` to `max_angle`, including both.
pub type Region {
  pub readonly center: Direction,
  pub readonly min_angle: F64,
  pub readonly max_angle: F64,
  shares: Shares,
  // This is the draw of last resort, for a cone that's narrower than a rounding error. A band never
  // needs it, but has one so that its draws are proved to be inside too.
  member: Direction,
}
  claim @min_angle <= @center.angle_to(@member) <= @max_angle

// The fractions of the sphere's area that are nearer to the center than a region, within it, and
// beyond it. They add up to 1, but each is kept, since a subtraction would lose a small one.
type Shares { nearer: F64, within: F64, beyond: F64 }
  claim @nearer >= 0.0 and @within >= 0.0 and @beyond >= 0.0
  claim (@nearer + @within + @beyond - 1.0).abs() <= 1e-9

fn Shares.of_cone(max_angle: F64) -> Shares {
  (cosine, sine) = cosine_and_sine(max_angle / 2.0)
  Shares { nearer: 0.0, within: sine * sine, beyond: cosine * cosine }
}

fn Shares.of_band(min_angle: F64, max_angle: F64) -> Shares {
  (inner_cosine, inner_sine) = cosine_and_sine(min_angle / 2.0)
  (outer_cosine, outer_sine) = cosine_and_sine(max_angle / 2.0)
  middle_sine = inner_sine * outer_cosine + inner_cosine * outer_sine
  (nearer, beyond) = (inner_sine * inner_sine, outer_cosine * outer_cosine)
  within = middle_sine * ((max_angle - min_angle) / 2.0).sin()
  if not (within > 0.0 and (nearer + within + beyond).is_near(1.0, 1e-12)) { math_is_inaccurate() }
  Shares { nearer, within, beyond }
}

// Returns the whole sphere, with +z as its center.
pub fn Region.sphere() -> Region { Region.sphere_around(Direction.plus_z()) }

internal fn Region.sphere_around(center: Direction) -> Region {
  Region { center, min_angle: 0.0, max_angle: pi, shares: Shares.of_cone(pi), member: center }
}

// Returns the directions within `max_angle` of `center`, so pi / 2 gives a hemisphere.
pub fn Region.cone(center: Direction, max_angle: F64) -> Region fails InputProblem {
  claim never panics except [math_is_inaccurate]
  claim succeeds == (0.0 <= max_angle <= pi + 1e-12)
  claim if succeeds { result.has_limits(center, 0.0, min(max_angle, pi)) }

  outer = outer_edge(max_angle)
  Region { center, min_angle: 0.0, max_angle: outer, shares: Shares.of_cone(outer), member: center }
}

// Returns the directions between two angles from `pole`. Its equator is at pi / 2.
pub fn Region.band(pole: Direction, min_angle: F64, max_angle: F64) -> Region fails InputProblem {
  claim never panics except [math_is_inaccurate]
  claim succeeds
    == (-1e-12 <= min_angle <= pi
      and 0.0 <= max_angle <= pi + 1e-12
      and min(max_angle, pi) - max(min_angle, 0.0) >= 1e-12)
  claim if succeeds {
    result.has_limits(pole, max(min_angle, 0.0), min(max_angle, pi))
  }

  (inner, outer) = (inner_edge(min_angle), outer_edge(max_angle))
  if outer - inner < min_band_width { fail :band_too_thin }

  (cosine, sine) = cosine_and_sine((inner + outer) / 2.0)
  member = pole.tilted(cosine, sine, 0.0)

  // The middle is 5e-13 radians or more from each edge, which is hundreds of rounding errors.
  if not (inner <= pole.angle_to(member) <= outer) { math_is_inaccurate() }
  Region {
    center: pole,
    min_angle: inner,
    max_angle: outer,
    shares: Shares.of_band(inner, outer),
    member,
  }
}

fn inner_edge(angle: F64) -> F64 fails InputProblem {
  if not (-max_overshoot <= angle <= pi) { fail :angle_out_of_range }
  max(angle, 0.0)
}

fn outer_edge(angle: F64) -> F64 fails InputProblem {
  if not (0.0 <= angle <= pi + max_overshoot) { fail :angle_out_of_range }
  min(angle, pi)
}

pub spec fn Region.has_limits(self, center: Direction, min_angle: F64, max_angle: F64) -> Bool {
  identical(@center, center)
    and identical(@min_angle, min_angle)
    and identical(@max_angle, max_angle)
}

pub fn Region.contains(self, direction: Direction) -> Bool {
  claim result == (@min_angle <= @center.angle_to(direction) <= @max_angle)

  @min_angle <= @center.angle_to(direction) <= @max_angle
}

// Returns the region's area on the unit sphere, in steradians.
pub fn Region.solid_angle(self) -> F64 {
  claim 0.0 <= result <= 12.6

  4.0 * pi * @shares.within
}

// Returns the area's natural logarithm, even where the area is too small for an F64.
internal fn Region.log_solid_angle(self) -> F64 {
  // Only a cone can be this narrow, and it's a flat disk.
  if @max_angle < tiny { pi.ln() + 2.0 * @max_angle.ln() } else { @solid_angle().ln() }
}

// Returns the probability per steradian. It's infinite inside a cone that has no area.
pub fn Region.density(self, direction: Direction) -> F64 {
  if @contains(direction) { 1.0 / @solid_angle() } else { 0.0 }
}

// Turns two evenly spread numbers of your own into a draw. `depth` is the fraction of the region
// that's nearer to the center, and `turn` is the fraction of a circle around it.
pub fn Region.at(self, depth: Fraction, turn: Fraction) -> Direction {
  claim never panics except [math_is_inaccurate]
  claim @contains(result)

  single = @pull_inside(depth, turn, draw => if @contains(draw) { draw } else { none })
  if single is some(inside) { return inside }
  @member
}

// Tries the draw at this depth and turn, and then at each of the `pulls`, and returns the first
// thing that `accept` makes of one. In a band, the last pull leaves hundreds of rounding errors to
// each edge, so only a cone that's narrower than one gets none.
inline fn Region.pull_inside<T>(
  self,
  depth: Fraction,
  turn: Fraction,
  accept: pure fn(Direction) -> T?,
) -> T? {
  for pull in pulls {
    (cosine, sine) = @shares.angle_at(depth + (0.5 - depth) * pull)
    prove is_on_circle(cosine, sine)
    if accept(@center.tilted(cosine, sine, turn)) is some(accepted) { return accepted }
  }

  none
}

// Returns the cosine and sine of the angle from the center at this depth.
fn Shares.angle_at(self, depth: F64) -> (F64, F64) {
  claim if 0.0 <= depth <= 1.0 { is_on_circle(result.0, result.1) }

  // These are the squared sine and cosine of half that angle.
  nearer = @nearer + depth * @within
  beyond = @beyond + (1.0 - depth) * @within
  (cosine, sine) = (beyond - nearer, 2.0 * (nearer * beyond).sqrt())

  prove @nearer <= 1.01 and @within <= 1.01 and @beyond <= 1.01
  prove if 0.0 <= depth <= 1.0 { is_on_circle(cosine, sine) } by { doubled_angle(nearer, beyond) }
  (cosine, sine)
}

proof fn doubled_angle(nearer: F64, beyond: F64) {
  require nearer >= 0.0, beyond >= 0.0, (nearer + beyond - 1.0).abs() <= 1e-8

  claim is_on_circle(beyond - nearer, 2.0 * (nearer * beyond).sqrt())
}

pub fn Region.draw(self, edit rng: Rng) -> Direction {
  claim never panics except [math_is_inaccurate]
  claim @contains(result)

  depth = rng.float()
  @at(depth, rng.float())
}

pub fn Region.draws(self, edit rng: Rng, count: Size) -> List<Direction> {
  claim never panics except [math_is_inaccurate]
  claim result.size == count
  claim every direction in result { @contains(direction) }

  List.filled_by(count, _ => @draw(edit rng))
}

// Returns pairs of a fresh draw and its twin, which is that draw turned half a circle about the
// center. With an odd count, the last draw has no twin.
pub fn Region.balanced_draws(self, edit rng: Rng, count: Size) -> List<Direction> {
  claim never panics except [math_is_inaccurate]
  claim result.size == count
  claim every direction in result { @contains(direction) }
  claim is_balanced(@center, result)

  @balanced_draws_by(edit rng, count, depth => depth)
}

// `depth_for` turns an evenly spread number into each pair's depth in this region.
internal fn Region.balanced_draws_by(
  self,
  edit rng: Rng,
  count: Size,
  depth_for: pure fn(Fraction) -> Fraction,
) -> List<Direction> {
  claim result.size == count
  claim every direction in result { @contains(direction) }
  claim is_balanced(@center, result)

  var draws = List<Direction>()
  draws.reserve(count)
  while draws.size < count {
    invariant draws.size == count or draws.size < count and draws.size % 2 == 0
    invariant is_balanced(@center, draws)

    depth = depth_for(rng.float())
    (draw, twin) = @pair_at(depth, rng.float())
    draws.push(draw)
    if draws.size < count { draws.push(twin) }
  }

  draws
}

// Whether the second, fourth, sixth and so on are each the twin of the draw before.
pub spec fn is_balanced(center: Direction, draws: [Direction]) -> Bool {
  every i in 1..draws.size {
    if i % 2 == 1 { are_twins(center, draws[i - 1], draws[i]) }
  }
}

// Like `at`, with the draw's twin. If rounding puts either outside, both are moved, since moving
// just one could part them.
fn Region.pair_at(self, depth: Fraction, turn: Fraction) -> (Direction, Direction) {
  claim never panics except [math_is_inaccurate]
  claim @contains(result.0) and @contains(result.1)
  claim are_twins(@center, result.0, result.1)

  pair = @pull_inside(depth, turn, draw => {
    twin = draw.twin_about(@center)
    if @contains(draw) and @contains(twin) { (draw, twin) } else { none }
  })

  if pair is some(inside) { return inside }

  // Only a cone gets this far, and its `member` is its center, so this is the same last resort as
  // in `at`. It has to be named as the center, since a band's `member` isn't its own twin.
  if not @contains(@center) { math_is_inaccurate() }
  (@center, @center)
}
