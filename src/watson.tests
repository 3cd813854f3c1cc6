import ./checks { Part, azimuth, circle_length, follows, goes_evenly_around, has_repeats, is_even }
import ./samples { moved }

fn at_angle(angle: F64) -> Axis {
  Axis.along(Direction.from_angles(angle, 0.0) catch _ { panic("the angle is finite") })
}

test "even axes don't bunch along any line" {
  var rng = random.new(6)
  draws = Watson.even().draws(edit rng, 4000)
  for line in [Direction(1.0, 0.0, 0.0), Direction.plus_z(), Direction(2.0, -3.0, 6.0)] {
    expect is_even(draws.map(draw => draw.direction.dot(line).abs()), 0.0, 1.0)
  }

  expect Watson.even().density(draws[0]).is_near(1.0 / (2.0 * pi), 1e-16)
}

test "the density has the textbook's shape" {
  concentration = each(-40.0, -1.0, -1e-9, 1e-9, 0.5, 100.0)
  cluster = Watson(at_angle(0.0), concentration)
  rise = cluster.log_density(at_angle(0.7)) - cluster.log_density(at_angle(pi / 2.0))
  expect rise.is_near(concentration * F64.cos(0.7).powi(2), 1e-12)
}

test "the peak density is right, up to the largest concentration" {
  // These logarithms were worked out separately to 60 digits.
  (concentration, expected) = each(
    (-1e30, 32.82168156613658),
    (-26.0, -0.08804655976280423),
    (-0.3, -1.7417987564045652),
    (0.3, -1.6419508055605416),
    (26.0, 2.0931087578414433),
    (40.0, 2.5312324087546543),
    (60.0, 2.941100132720425),
    (1e30, 67.93282290397197),
  )
  peak = if concentration < 0.0 { Axis(1.0, 0.0, 0.0) } else { at_angle(0.0) }
  expect Watson(at_angle(0.0), concentration).log_density(peak).is_near(expected, 1e-13)
}

test "the logarithm of a vanishing density is still known" {
  concentration = each(-1e6, 1e6)
  (pole, equator) = (at_angle(0.0), Axis(1.0, 0.0, 0.0))
  cluster = Watson(pole, concentration)
  expect (cluster.log_density(pole) - cluster.log_density(equator)).is_near(concentration, 1e-8)
}

test "draws follow the density, in a cluster or a girdle" {
  concentration = each(-1e18, -61.0, -59.0, -2.0, 0.0, 1.0, 6.0, 59.0, 61.0, 1e18)
  var rng = random.new(7)
  center = Axis(7.0, -4.0, 0.1)
  angles = Watson(center, concentration).draws(edit rng, 4000).map(draw => center.angle_to(draw))

  upright = Watson(at_angle(0.0), concentration)
  reach = min(pi / 2.0, 6.0 / concentration.abs().sqrt())
  low = if concentration < 0.0 { pi / 2.0 - reach } else { 0.0 }
  expect follows(
    angles,
    low,
    low + reach,
    angle => upright.density(at_angle(angle)) * circle_length(angle),
  )
}

test "draws go evenly around the center, at every distance" {
  concentration = each(-1e18, -5.0, 0.0, 5.0, 1e18)
  center = each(Direction.plus_z(), Direction(7.0, -4.0, 0.1))
  var rng = random.new(17)
  draws = Watson(Axis.along(center), concentration).draws(edit rng, 4000)
  near_ends = draws.map(draw => draw.direction.vector() * center.dot(draw.direction).sign())
  expect goes_evenly_around(center.vector(), near_ends)
  expect not has_repeats(near_ends[..300].map(end => azimuth(center.vector(), end)))
}

test "any concentration that's accepted can be drawn from" (
  seed: u32,
  concentration: F64,
  count: u8,
) {
  var rng = random.new(seed)
  cluster = Watson(Watson.even().draw(edit rng), concentration) catch _ { return }
  draws = cluster.draws(edit rng, count)
  expect draws.size == count
  expect draws.all(draw => cluster.log_density(draw).is_finite())
}

test "both ends of an axis give the same draws from one seed" {
  var rng = random.new(99), again = random.new(99)
  draws = Watson(Axis(1.0, 0.0, 0.0), 20.0).draws(edit rng, 100)
  expect draws[0].angle_to(Axis(-0.967713, 0.245649, 0.056454)) < 1e-6
  expect Watson(Axis(-1.0, 0.0, 0.0), 20.0).draws(edit again, 100) == draws
}

test "the concentration has limits at both ends" {
  var rng = random.new(8)
  up = at_angle(0.0)
  expect Watson(up, max_concentration).draw(edit rng).angle_to(up) < 1e-14
  expect Watson(up, -max_concentration).draw(edit rng).direction.z < 1e-14
  expect Watson(up, each(-2e30, 2e30, F64.nan())) fails :concentration_out_of_range
}

fn fit(observations: [Axis], is_girdle: Bool) -> Watson {
  if is_girdle { Watson.fit_girdle(observations) } else { Watson.fit_cluster(observations) }
}

test "a fit recovers the cluster or girdle that was drawn from" {
  concentration = each(-1e22, -300.0, -5.0, 5.0, 300.0, 1e22)
  var rng = random.new(9)

  // Around this center, about half of the draws are stored by their other end.
  center = Axis(7.0, -4.0, 0.0)
  fitted = fit(Watson(center, concentration).draws(edit rng, 4000), concentration < 0.0)
  expect fitted.center.angle_to(center) < 0.08 / concentration.abs().sqrt()
  expect (fitted.concentration / concentration).is_near(1.0, 0.1)
}

test "nothing nearby is likelier than the fit" (seed: u32, extra: u8, is_girdle: Bool) {
  var rng = random.new(seed)
  source = Watson(Watson.even().draw(edit rng), 1e3 * (2.0 * rng.float() - 1.0).powi(7))
  observations = source.draws(edit rng, 3 + Int(extra))
  fitted = fit(observations, is_girdle)
  best = math.sum_of(observations, seen => fitted.log_density(seen))

  nudge = 0.01 / fitted.concentration.abs().sqrt()
  for rival in [
    Watson(fitted.center, fitted.concentration * 1.01),
    Watson(fitted.center, fitted.concentration * 0.99),
    Watson(moved(fitted.center, nudge, edit rng), fitted.concentration),
  ] {
    expect math.sum_of(observations, seen => rival.log_density(seen)) < best
  }
}

test "nothing anywhere is likelier than the fit of odd axes" (
  rows: List<[Part; 3]>,
  seed: u32,
  is_girdle: Bool,
) {
  var rng = random.new(seed)
  odd = rows.filter(row => row != [0, 0, 0]).map(row => Axis(F64(row[0]), F64(row[1]), F64(row[2])))

  // Three random axes break any tie, so the fit has to succeed.
  observations = odd + Watson.even().draws(edit rng, 3)
  fitted = fit(observations, is_girdle)
  best = math.sum_of(observations, seen => fitted.log_density(seen))
  for center in Watson.even().draws(edit rng, 10) + [fitted.center] {
    rival = Watson(center, fitted.concentration * 2.0 * rng.float())
    expect math.sum_of(observations, seen => rival.log_density(seen)) <= best + 1e-9
  }
}

test "axes at right angles cancel out" (seed: u32) {
  var rng = random.new(seed)
  first = Watson.even().draw(edit rng)
  second = Axis.along(first.direction.tilted(0.0, 1.0, 0.1))
  third = Axis.along(first.direction.tilted(0.0, 1.0, 0.35))
  expect Watson.fit_cluster([first, second]) fails :no_preferred_direction
  expect Watson.fit_cluster([first, second, third]) fails :no_preferred_direction
  expect Watson.fit_girdle([first, second, third]) fails :no_preferred_direction
}

// Returns three axes that are spaced equally around `center`, at this angle from it.
fn tripod(center: Axis, angle: F64) -> List<Axis> {
  up = center.direction.vector()
  first = up.unit_perpendicular() else panic("a center has unit length")
  List.filled_by(3, i => {
    around = 2.0 * pi * F64(i) / 3.0
    v = up * angle.cos() + (first * around.cos() + up.cross(first) * around.sin()) * angle.sin()
    Axis(v.x, v.y, v.z)
  })
}

// Returns axes whose eigenvalue along `center` is above the other two by `gap`.
fn leaning(center: Axis, gap: F64) -> List<Axis> {
  tripod(center, ((1.0 + 2.0 * gap) / 3.0).sqrt().acos())
}

test "axes get a fit for any preference over 1e-12, and none below it" (
  seed: u32,
  is_girdle: Bool,
) {
  var rng = random.new(seed)
  center = Watson.even().draw(edit rng)
  sign = if is_girdle { -1.0 } else { 1.0 }
  expect fit(leaning(center, sign * 0.99e-12), is_girdle) fails :no_preferred_direction

  for gap in [1.01e-12, 1e-10, 1e-7, 1e-4, 1e-3] {
    fitted = fit(leaning(center, sign * gap), is_girdle)
    expect fitted.center.angle_to(center) < 1e-14 / gap

    // For a small concentration k, the mean of cos(angle)^2 is 1 / 3 + 4 * k / 45.
    expect (fitted.concentration / (7.5 * sign * gap)).is_near(1.0, 0.01)
    expect fit(leaning(center, sign * gap), not is_girdle) fails :no_preferred_direction
  }
}

test "two axes just short of a right angle cluster between them" {
  half = (pi / 2.0 - each(1e-11, 1e-8, 1e-5)) / 2.0
  fitted = Watson.fit_cluster([at_angle(0.3 - half), at_angle(0.3 + half)])
  expect fitted.center.angle_to(at_angle(0.3)) < 1e-4
}

test "axes have a spread once it's well over 1e-14 radians" (seed: u32) {
  var rng = random.new(seed)
  center = Watson.even().draw(edit rng)
  expect Watson.fit_cluster(tripod(center, 5e-15)) fails :no_spread
  expect Watson.fit_girdle(tripod(center, pi / 2.0 - 5e-15)) fails :no_spread

  angle = 4e-14
  cluster = Watson.fit_cluster(tripod(center, angle))
  expect (cluster.concentration * angle * angle).is_near(1.0, 0.05)
  girdle = Watson.fit_girdle(tripod(center, pi / 2.0 - angle))
  expect (girdle.concentration * angle * angle).is_near(-0.5, 0.025)
}

test "copies of one axis have no spread, and lie in many planes" (seed: u32, extra: u8) {
  var rng = random.new(seed)
  copies = List.filled(1 + Int(extra), Watson.even().draw(edit rng))
  expect Watson.fit_cluster(copies) fails :no_spread
  expect Watson.fit_girdle(copies) fails :no_preferred_direction
}

test "two axes lie exactly in one plane, even if they're close" (seed: u32) {
  var rng = random.new(seed)
  first = Watson.even().draw(edit rng)
  for angle in [1.0, 1e-2, 1e-5] {
    second = moved(first, angle, edit rng)
    expect Watson.fit_girdle([first, second]) fails :no_spread
  }
}

expect Watson.fit_cluster([]) fails :no_observations
expect Watson.fit_girdle([]) fails :no_observations
