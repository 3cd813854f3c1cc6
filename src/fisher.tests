import ./checks {
  Part, azimuth, circle_length, every_other, follows, goes_evenly_around, is_in_pairs, share_where,
  tiny_angle,
}

test "the density is the textbook's" {
  concentration = each(1e-9, 0.5, 3.0, 200.0)
  angle = each(0.0, 0.1, 2.0, pi)
  density = Fisher(Direction.plus_z(), concentration).density(Direction.from_angles(angle, 1.0))
  expected = concentration * (concentration * angle.cos()).exp() / (4.0 * pi * concentration.sinh())
  expect (density / expected).is_near(1.0, 1e-12)
}

test "the logarithm of a vanishing density is still known" {
  up = Direction.plus_z()
  expect Fisher(up, 1e6).density(up.opposite()) == 0.0
  expect Fisher(up, 1e6).log_density(up.opposite()).is_near((1e6 / (2.0 * pi)).ln() - 2e6, 1e-8)
}

test "the logarithm of a density that's too large for an F64 is still known" {
  up = Direction.plus_z()
  expect Fisher(up, 1.0, 1e-170).log_density(up).is_near(781.734201732126, 1e-12)
}

test "in a cone of any tiny angle, the density is that of a flat disk" (seed: u32) {
  var rng = random.new(seed)
  center = Region.sphere().draw(edit rng)
  angle = tiny_angle(edit rng)
  log_area = pi.ln() + 2.0 * angle.ln()
  expect Fisher(center, rng.float(), angle).log_density(center).is_near(-log_area, 1e-12)
}

// Returns whether the draws' angles from the center follow the cluster's density.
fn Fisher.is_followed_by(self, draws: [Direction]) -> Bool {
  upright = Fisher(Direction.plus_z(), @concentration, @cone.max_angle)
  reach = min(@cone.max_angle, 8.0 / @concentration.sqrt())
  follows(draws.map(draw => @center().angle_to(draw)), 0.0, reach, angle => {
    upright.density(Direction.from_angles(angle, 0.0) catch _ { panic("it's finite") })
      * circle_length(angle)
  })
}

test "draws follow the density, with or without a cone" {
  concentration = each(0.0, 1e-300, 0.7, 10.0, 1e4, 1e20)
  max_angle = each(pi, 0.4, 1e-10)
  var rng = random.new(4)
  cluster = Fisher(Direction(-1.0, 4.0, -8.0), concentration, max_angle)
  expect cluster.is_followed_by(cluster.draws(edit rng, 3000))
}

test "draws go evenly around the center, at every distance" {
  concentration = each(0.0, 3.0, 1e18)
  max_angle = each(pi, 0.4)
  center = each(Direction.plus_z(), Direction(-1.0, 4.0, -8.0))
  var rng = random.new(16)
  draws = Fisher(center, concentration, max_angle).draws(edit rng, 4000)
  expect goes_evenly_around(center.vector(), draws.map(draw => draw.vector()))
}

test "a depth is a fraction of the draws, and a turn is a fraction of a circle" (seed: u32) {
  var rng = random.new(seed)
  center = Region.sphere().draw(edit rng)
  (depth, turn) = (rng.float(), rng.float())
  for concentration in [1e-30, 1e-9, 1e-3, 3.0, 1e4] {
    for max_angle in [0.4, pi] {
      cluster = Fisher(center, concentration, max_angle)
      draw = cluster.at(depth, turn)
      nearer = (concentration * (center.dot(draw) - 1.0)).expm1()
      expect (nearer / (concentration * (max_angle.cos() - 1.0)).expm1()).is_near(depth, 1e-11)

      start = azimuth(center.vector(), cluster.at(0.5, 0.0).vector())
      excess = azimuth(center.vector(), draw.vector()) - start - 2.0 * pi * turn
      expect (excess / 2.0).sin().is_near(0.0, 1e-8)
    }
  }
}

test "each draw takes its depth and its turn straight from the generator" (seed: u32) {
  var rng = random.new(seed), numbers = random.new(seed)
  cluster = Fisher(Direction(-1.0, 4.0, -8.0), 3.0)
  draws = cluster.draws(edit rng, 3) + [cluster.draw(edit rng)]
  expect draws == List.filled_by(4, _ => cluster.at(numbers.float(), numbers.float()))
}

test "the ends of the range give the center and the cone's edge" {
  concentration = each(0.0, 5e-324, 1e-16, 1.0, 18.15, 800.0, max_concentration)
  max_angle = each(0.0, 1e-7, 1.0, pi)
  center = Direction(1.0, 2.0, 3.0)
  cluster = Fisher(center, concentration, max_angle)
  expect center.angle_to(cluster.at(0.0, 0.3)) <= 1e-15
  expect max_angle - 1e-7 * max_angle <= center.angle_to(cluster.at(1.0, 0.3)) <= max_angle
}

test "depths go outward from the center to the very edge, however steep the fall" (seed: u32) {
  var rng = random.new(seed)
  center = Region.sphere().draw(edit rng)
  for max_angle in [pi, 0.01 + 3.0 * rng.float()] {
    // The density at the edge is from about that at the center to less than any F64.
    fall = F64.pow(10.0, 4.0 * rng.float() - 1.0)
    cluster = Fisher(center, fall / (1.0 - max_angle.cos()), max_angle)
    depths: List<Fraction> = [0.0, 0.5, 1.0 - 1e-9, 1.0 - F64.epsilon() / 2.0, 1.0]
    angles = depths.map(depth => center.angle_to(cluster.at(depth, rng.float())))
    expect angles[0] <= 1e-15 and angles[4].is_near(max_angle, 1e-13)
    expect every i in 1..angles.size { angles[i - 1] <= angles[i] + 1e-13 }
  }
}

test "any cluster that's accepted draws inside its cone" (seed: u32, size: F64, count: u8) {
  var rng = random.new(seed)
  center = Region.sphere().draw(edit rng)
  max_angle = pi * rng.float().powi(20)
  cluster = Fisher(center, size.abs(), max_angle) catch _ { return }
  draws = cluster.draws(edit rng, count)
  expect draws.size == count
  expect draws.all(draw => center.angle_to(draw) <= max_angle and cluster.density(draw) > 0.0)
}

test "a cluster's balanced draws have its spread, and their mean is its center" {
  (concentration, max_angle, near, share) = each((20.0, pi, 0.3, 0.591), (5.0, 0.5, 0.25, 0.314))
  var rng = random.new(each(0..3))
  center = Direction(1.0, 2.0, 2.0)
  draws = Fisher(center, concentration, max_angle).balanced_draws(edit rng, 20_000)
  expect share_where(draws, draw => center.angle_to(draw) <= near).is_near(share, 0.025)
  expect Fisher.fit(draws).center().angle_to(center) <= 1e-12
}

test "fresh draws follow the density, and so do twins" {
  concentration = each(0.0, 0.7, 1e4, 1e20)
  max_angle = each(pi, 0.4, 1e-10)
  var rng = random.new(23)
  center = Direction(-1.0, 4.0, -8.0)
  cluster = Fisher(center, concentration, max_angle)
  both = cluster.balanced_draws(edit rng, 6000)
  for draws in [every_other(both, 0), every_other(both, 1)] {
    expect goes_evenly_around(center.vector(), draws.map(draw => draw.vector()))
    expect cluster.is_followed_by(draws)
  }
}

test "each pair starts with the generator's next ordinary draw" (seed: u32) {
  var rng = random.new(seed), ordinary = random.new(seed)
  cluster = Fisher(Direction(-1.0, 4.0, -8.0), 3.0, 2.0)
  for count in [0, 6, 3, 2] {
    fresh = every_other(cluster.balanced_draws(edit rng, count), 0)
    expect fresh == cluster.draws(edit ordinary, fresh.size)
  }
}

test "any cluster draws pairs inside its cone" (seed: u32, count: u8) {
  var rng = random.new(seed)
  center = Region.sphere().draw(edit rng)
  for concentration in [0.0, F64.pow(1e30, rng.float()), max_concentration] {
    max_angle = pi * rng.float().powi(20)
    cluster = Fisher(center, concentration, max_angle)
    draws = cluster.balanced_draws(edit rng, count)
    expect draws.size == count and is_in_pairs(center.vector(), draws.map(draw => draw.vector()))
    expect draws.all(draw => center.angle_to(draw) <= max_angle and cluster.density(draw) > 0.0)
  }
}

test "there's no density outside the cone" {
  expect Fisher(Direction.plus_z(), 1.0, 1.0).density(Direction(1.0, 0.0, 0.0)) == 0.0
}

test "bad settings are refused" {
  bad = each(-1.0, 2e30, F64.infinity(), F64.nan())
  expect Fisher(Direction.plus_z(), bad) fails :concentration_out_of_range
  expect Fisher(Direction.plus_z(), 1.0, bad) fails :angle_out_of_range
}

test "a cluster's cone whose angle rounded to just over pi is the whole sphere" {
  var rng = random.new(25), again = random.new(25)
  center = Direction(2.0, -3.0, 6.0)
  cluster = Fisher(center, 2.0, pi * 13.0 / 13.0)
  expect cluster.cone.max_angle == pi
  expect cluster.draws(edit rng, 100) == Fisher(center, 2.0, pi).draws(edit again, 100)
}

expect Fisher(Direction.plus_z(), 2.0, each(pi + 1e-11, -1e-16, 180.0)) fails :angle_out_of_range

test "a fit recovers the cluster that was drawn from" {
  concentration = each(2.0, 50.0, 1e8, 1e24)
  var rng = random.new(5)
  center = Direction(-1.0, 4.0, -8.0)
  fitted = Fisher.fit(Fisher(center, concentration).draws(edit rng, 4000))
  expect fitted.center().angle_to(center) < 0.08 / concentration.sqrt()
  expect (fitted.concentration / concentration).is_near(1.0, 0.08)
}

test "no nearby cluster is likelier than the fitted one" (seed: u32, extra: u8) {
  var rng = random.new(seed)
  source = Fisher(Region.sphere().draw(edit rng), 1e4 * rng.float().powi(8))
  observations = source.draws(edit rng, 2 + Int(extra))
  fitted = Fisher.fit(observations)
  best = math.sum_of(observations, seen => fitted.log_density(seen))

  nudge = min(0.01 / fitted.concentration.sqrt(), 1.0)
  moved = Region.cone(fitted.center(), nudge).at(1.0, rng.float())
  for rival in [
    Fisher(fitted.center(), fitted.concentration * 1.01),
    Fisher(fitted.center(), fitted.concentration * 0.99),
    Fisher(moved, fitted.concentration),
  ] {
    expect math.sum_of(observations, seen => rival.log_density(seen)) < best
  }
}

test "no cluster anywhere is likelier than the fit of odd directions" (
  rows: List<[Part; 3]>,
  seed: u32,
) {
  var rng = random.new(seed)
  observations = rows
    .filter(row => row != [0, 0, 0])
    .map(row => Direction(F64(row[0]), F64(row[1]), F64(row[2])))

  // If they cancel out, nothing is likelier than an even spread.
  fitted = Fisher.fit(observations) catch problem {
    if problem is not :no_preferred_direction {
      expect observations.all(seen => seen == observations[0])
      return
    }

    Fisher(Direction.plus_z(), 0.0)
  }

  best = math.sum_of(observations, seen => fitted.log_density(seen))
  for center in Region.sphere().draws(edit rng, 10) + [fitted.center()] {
    rival = Fisher(center, 30.0 * rng.float().powi(4))
    expect math.sum_of(observations, seen => rival.log_density(seen)) <= best + 1e-9
  }
}

test "directions and their opposites cancel out, in any order" (seed: u32, extra: u8) {
  var rng = random.new(seed)
  half = Fisher(Direction.plus_z(), 5.0).draws(edit rng, 1 + Int(extra))
  var observations = half + half.map(seen => seen.opposite())
  expect Fisher.fit(observations) fails :no_preferred_direction
  rng.shuffle(edit observations)
  expect Fisher.fit(observations) fails :no_preferred_direction
}

test "the spokes of a wheel cancel out despite rounding, unless they lean" {
  count = each(2, 3, 7, 360)
  expect Fisher.fit(spokes(count, pi / 2.0)) fails :no_preferred_direction

  leaning = Fisher.fit(spokes(count, pi / 2.0 - 1e-9))
  expect leaning.center().angle_to(Direction.plus_z()) < 1e-6
  expect leaning.concentration.is_near(3e-9, 1e-13)
}

test "directions get a fit for any mean longer than 1e-12, and none for a shorter one" {
  count = each(2, 3, 360)
  expect Fisher.fit(spokes(count, pi / 2.0 - 0.99e-12)) fails :no_preferred_direction
  expect Fisher.fit(spokes(count, pi / 2.0 - 1.01e-12)).concentration.is_near(3.03e-12, 1e-14)
}

test "directions have a spread once it's well over 1e-14 radians" {
  expect Fisher.fit(spokes(3, 5e-15)) fails :no_spread

  angle = 4e-14
  expect (Fisher.fit(spokes(3, angle)).concentration * angle * angle).is_near(2.0, 1e-9)
}

test "the mean keeps a small part among large ones that cancel" {
  (large, small) =
    (Direction(1.0, 2.0, 3.0), each(Direction(1e-20, 1e-20, 1.0), Direction(1.0, 0.0, 1e-20)))
  expect mean_vector([large, small, large.opposite()]) == small.vector() / 3.0
}

fn spokes(count: Size, polar: F64) -> List<Direction> {
  List.filled_by(count, i => Direction.from_angles(polar, 2.0 * pi * F64(i) / F64(count)))
}

test "copies of one direction have no spread" (seed: u32, extra: u8) {
  var rng = random.new(seed)
  expect Fisher.fit(List.filled(1 + Int(extra), Region.sphere().draw(edit rng))) fails :no_spread
}

expect Fisher.fit([]) fails :no_observations
