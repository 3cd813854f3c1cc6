import ./checks { Part, follows, goes_evenly_around, has_repeats, is_even, is_even_throughout }

fn about_z(angle: F64) -> Rotation {
  Rotation.about(Direction.plus_z(), angle) catch _ { panic("the angle is finite") }
}

test "even rotations take any direction evenly over the sphere" {
  var rng = random.new(10)
  draws = RotationFisher.even().draws(edit rng, 4000)
  start = each(Direction.plus_z(), Direction(1.0, 0.0, 0.0), Direction(2.0, -3.0, 6.0))
  line = each(Direction.plus_z(), Direction(0.0, 1.0, 0.0))
  expect is_even(draws.map(draw => draw.rotate(start).dot(line)), -1.0, 1.0)
}

expect RotationFisher.even().density(about_z(1.0)).is_near(1.0 / (8.0 * pi * pi), 1e-16)

test "the peak density agrees with Bessel functions" {
  // These are exp(-k) * (I0(k) - I1(k)), worked out separately to 60 digits.
  (concentration, expected) = each(
    (0.0, 1.0),
    (1.0, 2.5784919224393199e-1),
    (13.0, 0.0043884345688671314),
    (29.0, 1.2943502828372199e-3),
    (31.0, 1.1701038625981527e-3),
    (500.0, 1.7854647255110774e-5),
    (1e30, 1.9947114020071632e-46),
  )
  peak = RotationFisher(about_z(1.0), concentration).density(about_z(1.0))
  expect (8.0 * pi * pi * expected * peak).is_near(1.0, 1e-13)
}

test "the logarithm of a vanishing density is still known" {
  cluster = RotationFisher(about_z(1.0), 1e6)
  fall = cluster.log_density(about_z(1.0)) - cluster.log_density(about_z(1.0 + pi))
  expect fall.is_near(2e6, 1e-8)
}

test "draws follow the density, and stray equally about every axis" {
  concentration = each(0.0, 0.5, 3.0, 29.0, 31.0, 1e18)
  var rng = random.new(11)
  center = Rotation.from_quaternion(1.0, -2.0, 3.0, 4.0)
  draws = RotationFisher(center, concentration).draws(edit rng, 4000)

  // The rotations at an angle from the center form a shell of area 16 * pi * sin(angle / 2)^2.
  upright = RotationFisher(Rotation.identity(), concentration)
  reach = min(pi, 8.0 / concentration.sqrt())
  expect follows(draws.map(draw => center.angle_to(draw)), 0.0, reach, angle => {
    upright.density(about_z(angle)) * 16.0 * pi * (angle / 2.0).sin().powi(2)
  })

  strays = draws.map(draw => center.inverse().then(draw))
  axes = strays.map(stray => Direction(stray.x, stray.y, stray.z))
  for line in [Direction.plus_z(), Direction(1.0, 1.0, 0.0)] {
    expect is_even(axes.map(axis => axis.dot(line)), -1.0, 1.0)
  }
}

test "the axis that a draw strays about is even, however far it strays" {
  concentration = each(0.0, 3.0, 1e18)
  var rng = random.new(18)
  center = Rotation.from_quaternion(1.0, -2.0, 3.0, 4.0)
  draws = RotationFisher(center, concentration).draws(edit rng, 4000)
  strays = draws.sorted_by(draw => center.angle_to(draw)).map(draw => center.inverse().then(draw))
  axes = strays.map(stray => Direction(stray.x, stray.y, stray.z).vector() * stray.w.sign())
  for line in [Direction.plus_z().vector(), Direction(2.0, -3.0, 0.0).vector()] {
    expect is_even_throughout(axes.map(axis => axis.dot(line)), -1.0, 1.0)
    expect goes_evenly_around(line, axes)
  }

  expect not has_repeats(axes[..300].map(axis => axis.z))
  expect not has_repeats(axes[..300].map(axis => axis.y.atan2(axis.x)))
}

test "any concentration that's accepted can be drawn from" (seed: u32, size: F64, count: u8) {
  var rng = random.new(seed)
  cluster = RotationFisher(RotationFisher.even().draw(edit rng), size.abs()) catch _ { return }
  draws = cluster.draws(edit rng, count)
  expect draws.size == count
  expect draws.all(draw => cluster.log_density(draw).is_finite())
}

test "the concentration has limits" {
  var rng = random.new(12)
  center = about_z(2.0)
  expect RotationFisher(center, max_concentration).draw(edit rng).angle_to(center) < 1e-14
  expect RotationFisher(center, each(-1.0, 2e30, F64.nan())) fails :concentration_out_of_range
}

test "a fit recovers the cluster, whatever the quaternions' signs" {
  concentration = each(2.0, 100.0, 1e22)
  var rng = random.new(13)
  center = Rotation.from_quaternion(0.0, -2.0, 3.0, 4.0)
  draws = RotationFisher(center, concentration).draws(edit rng, 4000)
  fitted = RotationFisher.fit(draws.map(q => {
    sign = if rng.chance(0.5) { 1.0 } else { -1.0 }
    Rotation.from_quaternion(sign * q.w, sign * q.x, sign * q.y, sign * q.z)
  }))

  expect fitted.center.angle_to(center) < 0.1 / concentration.sqrt()
  expect (fitted.concentration / concentration).is_near(1.0, 0.06)
}

test "no nearby cluster is likelier than the fitted one" (seed: u32, extra: u8) {
  var rng = random.new(seed)
  source = RotationFisher(RotationFisher.even().draw(edit rng), 1e4 * rng.float().powi(8))
  observations = source.draws(edit rng, 2 + Int(extra))
  fitted = RotationFisher.fit(observations)
  best = math.sum_of(observations, seen => fitted.log_density(seen))

  nudge = Rotation.about(draw_direction(edit rng), 0.01 / fitted.concentration.sqrt())
  for rival in [
    RotationFisher(fitted.center, fitted.concentration * 1.01),
    RotationFisher(fitted.center, fitted.concentration * 0.99),
    RotationFisher(fitted.center.then(nudge), fitted.concentration),
  ] {
    expect math.sum_of(observations, seen => rival.log_density(seen)) < best
  }
}

test "no cluster anywhere is likelier than the fit of odd rotations" (
  rows: List<[Part; 4]>,
  seed: u32,
) {
  var rng = random.new(seed)
  odd = rows.filter(row => row != [0, 0, 0, 0]).map(row => {
    Rotation.from_quaternion(F64(row[0]), F64(row[1]), F64(row[2]), F64(row[3]))
  })

  // Two random rotations break any tie, so the fit has to succeed.
  observations = odd + RotationFisher.even().draws(edit rng, 2)
  fitted = RotationFisher.fit(observations)
  best = math.sum_of(observations, seen => fitted.log_density(seen))
  for center in RotationFisher.even().draws(edit rng, 10) + [fitted.center] {
    rival = RotationFisher(center, fitted.concentration * 2.0 * rng.float())
    expect math.sum_of(observations, seen => rival.log_density(seen)) <= best + 1e-9
  }
}

test "equal steps around a full turn cancel out, and copies have no spread" (seed: u32, extra: u8) {
  var rng = random.new(seed)
  start = RotationFisher.even().draw(edit rng)
  count = 2 + Int(extra)
  steps = List.filled_by(count, i => start.then(about_z(2.0 * pi * F64(i) / F64(count))))
  expect RotationFisher.fit(steps) fails :no_preferred_direction
  expect RotationFisher.fit(List.filled(count - 1, start)) fails :no_spread
}

// Returns six rotations at this angle from `center`, one each way about x, y and z.
fn star(center: Rotation, angle: F64) -> List<Rotation> {
  [Direction(1.0, 0.0, 0.0), Direction(0.0, 1.0, 0.0), Direction.plus_z()].flat_map(axis => {
    [angle, -angle].map(signed => center.then(Rotation.about(axis, signed)))
  })
}

// Returns rotations whose eigenvalue along `center` is above the other three by `gap`.
fn leaning(center: Rotation, gap: F64) -> List<Rotation> {
  star(center, 2.0 * ((1.0 + 3.0 * gap) / 4.0).sqrt().acos())
}

test "rotations get a fit for any preference over 1e-12, and none below it" (seed: u32) {
  var rng = random.new(seed)
  center = RotationFisher.even().draw(edit rng)
  expect RotationFisher.fit(leaning(center, 0.99e-12)) fails :no_preferred_direction

  for gap in [1.01e-12, 1e-10, 1e-7, 1e-4, 1e-3] {
    fitted = RotationFisher.fit(leaning(center, gap))
    expect fitted.center.angle_to(center) < 1e-14 / gap

    // For a small concentration k, the mean of cos(angle / 2)^2 is 1 / 4 + k / 8.
    expect (fitted.concentration / (6.0 * gap)).is_near(1.0, 0.01)
  }
}

test "two rotations just short of a half turn apart cluster between them" {
  half = (pi - each(1e-11, 1e-8, 1e-5)) / 2.0
  fitted = RotationFisher.fit([about_z(0.3 - half), about_z(0.3 + half)])
  expect fitted.center.angle_to(about_z(0.3)) < 1e-4
}

test "rotations have a spread once it's well over 1e-14 radians" (seed: u32) {
  var rng = random.new(seed)
  center = RotationFisher.even().draw(edit rng)
  expect RotationFisher.fit(star(center, 5e-15)) fails :no_spread

  angle = 4e-14
  expect (RotationFisher.fit(star(center, angle)).concentration * angle * angle).is_near(3.0, 0.15)
}

expect RotationFisher.fit([]) fails :no_observations
