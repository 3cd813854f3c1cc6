// Even draws over the sphere, inside a cone or along a band.

import math { pi }
import random { Rng }
import ./direction { Direction }
import ./problems { InputProblem }

pub type Fraction = F64 where 0.0 <= it <= 1.0

// Angles between directions are only good to about 1e-15, so in a thinner band, rounding would
// decide which draws are inside.
const min_band_width = 1e-12

// When rounding puts a draw just outside its region, it's moved toward the middle depth by the
// first of these fractions that brings it in.
const pulls = [0.0, 1e-15, 1e-13, 1e-11, 1e-9, 1e-7, 1e-5, 1e-3, 1e-2, 1e-1, 0.5]

// The directions whose angle from `center` is from `min_angle` to `max_angle`, including both.
pub type Region {
  pub readonly center: Direction,
  pub readonly min_angle: F64,
  pub readonly max_angle: F64,
  shares: Shares,
  // This is the draw of last resort, for a cone that's narrower than a rounding error.
  member: Direction,
} where min_angle <= center.angle_to(member) <= max_angle

// The fractions of the sphere's area that are nearer to the center than a region, within it, and
// beyond it. They add up to 1, but each is kept, since a subtraction would lose a small one.
type Shares { nearer: F64, within: F64, beyond: F64 }

fn Shares.of_cone(max_angle: F64) -> Shares {
  (cosine, sine) = ((max_angle / 2.0).cos(), (max_angle / 2.0).sin())
  Shares { nearer: 0.0, within: sine * sine, beyond: cosine * cosine }
}

fn Shares.of_band(min_angle: F64, max_angle: F64) -> Shares {
  (inner_sine, inner_cosine) = ((min_angle / 2.0).sin(), (min_angle / 2.0).cos())
  (outer_sine, outer_cosine) = ((max_angle / 2.0).sin(), (max_angle / 2.0).cos())
  middle_sine = inner_sine * outer_cosine + inner_cosine * outer_sine
  Shares {
    nearer: inner_sine * inner_sine,
    within: middle_sine * ((max_angle - min_angle) / 2.0).sin(),
    beyond: outer_cosine * outer_cosine,
  }
}

// Returns the whole sphere, with +z as its center.
pub fn Region.sphere() -> Region { Region.sphere_around(Direction.plus_z()) }

internal fn Region.sphere_around(center: Direction) -> Region {
  Region { center, min_angle: 0.0, max_angle: pi, shares: Shares.of_cone(pi), member: center }
}

// Returns the directions within `max_angle` of `center`, so pi / 2 gives a hemisphere.
pub fn Region.cone(center: Direction, max_angle: F64) -> Region fails InputProblem {
  claim succeeds == (0.0 <= max_angle <= pi)
  claim if succeeds { result.has_limits(center, 0.0, max_angle) }

  if not (0.0 <= max_angle <= pi) { fail :angle_out_of_range }
  Region { center, min_angle: 0.0, max_angle, shares: Shares.of_cone(max_angle), member: center }
}

// Returns the directions between two angles from `pole`. Its equator is at pi / 2.
pub fn Region.band(pole: Direction, min_angle: F64, max_angle: F64) -> Region fails InputProblem {
  claim succeeds
    == (0.0 <= min_angle <= pi and 0.0 <= max_angle <= pi and max_angle - min_angle >= 1e-12)
  claim if succeeds { result.has_limits(pole, min_angle, max_angle) }

  if not (0.0 <= min_angle <= pi and 0.0 <= max_angle <= pi) { fail :angle_out_of_range }
  if max_angle - min_angle < min_band_width { fail :band_too_thin }

  middle = (min_angle + max_angle) / 2.0
  member = pole.tilted(middle.cos(), middle.sin(), 0.0)
  Region {
    center: pole,
    min_angle,
    max_angle,
    shares: Shares.of_band(min_angle, max_angle),
    member,
  }
}

pub spec fn Region.has_limits(self, center: Direction, min_angle: F64, max_angle: F64) -> Bool {
  identical(@center, center)
    and identical(@min_angle, min_angle)
    and identical(@max_angle, max_angle)
}

pub fn Region.contains(self, direction: Direction) -> Bool {
  claim result == (@min_angle <= @center.angle_to(direction) <= @max_angle)

  @min_angle <= @center.angle_to(direction) <= @max_angle
}

// Returns the region's area on the unit sphere, in steradians.
pub fn Region.solid_angle(self) -> F64 { 4.0 * pi * @shares.within }

// Returns the probability per steradian. It's infinite inside a cone that has no area.
pub fn Region.density(self, direction: Direction) -> F64 {
  if @contains(direction) { 1.0 / @solid_angle() } else { 0.0 }
}

// Turns two evenly spread numbers of your own into a draw. `depth` is the fraction of the region
// that's nearer to the center, and `turn` is the fraction of a circle around it.
pub fn Region.at(self, depth: Fraction, turn: Fraction) -> Direction {
  claim @contains(result)

  for pull in pulls {
    direction = @at_before_rounding_check(depth + (0.5 - depth) * pull, turn)
    if @contains(direction) { return direction }
  }

  @member
}

fn Region.at_before_rounding_check(self, depth: F64, turn: F64) -> Direction {
  // These are the squared sine and cosine of half the angle from the center.
  nearer = @shares.nearer + depth * @shares.within
  beyond = @shares.beyond + (1.0 - depth) * @shares.within
  @center.tilted(beyond - nearer, 2.0 * (nearer * beyond).sqrt(), turn)
}

pub fn Region.draw(self, edit rng: Rng) -> Direction {
  claim @contains(result)

  depth = rng.float()
  @at(depth, rng.float())
}

pub fn Region.draws(self, edit rng: Rng, count: Size) -> List<Direction> {
  claim result.size == count
  claim every direction in result { @contains(direction) }

  List.filled_by(count, _ => @draw(edit rng))
}
