import ./checks { circle_length, follows, is_even }

fn at_angle(angle: F64) -> Axis {
  Axis.along(Direction.from_angles(angle, 0.0) catch _ { panic("the angle is finite") })
}

test "even axes don't bunch along any line" {
  var rng = random.new(6)
  draws = Watson.even().draws(edit rng, 4000)
  for line in [Direction(1.0, 0.0, 0.0), Direction.plus_z(), Direction(2.0, -3.0, 6.0)] {
    expect is_even(draws.map(draw => draw.direction.dot(line).abs()), 0.0, 1.0)
  }

  expect Watson.even().density(draws[0]).is_near(1.0 / (2.0 * pi), 1e-16)
}

test "the density has the textbook's shape" {
  concentration = each(-40.0, -1.0, 0.5, 100.0)
  cluster = Watson(at_angle(0.0), concentration)
  rise = cluster.log_density(at_angle(0.7)) - cluster.log_density(at_angle(pi / 2.0))
  expect rise.is_near(concentration * F64.cos(0.7).powi(2), 1e-12)
}

test "draws follow the density, in a cluster or a girdle" {
  concentration = each(-1e18, -61.0, -59.0, -2.0, 0.0, 1.0, 6.0, 59.0, 61.0, 1e18)
  var rng = random.new(7)
  center = Axis(7.0, -4.0, 0.1)
  angles = Watson(center, concentration).draws(edit rng, 4000).map(draw => center.angle_to(draw))

  upright = Watson(at_angle(0.0), concentration)
  reach = min(pi / 2.0, 6.0 / concentration.abs().sqrt())
  low = if concentration < 0.0 { pi / 2.0 - reach } else { 0.0 }
  expect follows(
    angles,
    low,
    low + reach,
    angle => upright.density(at_angle(angle)) * circle_length(angle),
  )
}

test "any concentration that's accepted can be drawn from" (
  seed: u32,
  concentration: F64,
  count: u8,
) {
  var rng = random.new(seed)
  cluster = Watson(Watson.even().draw(edit rng), concentration) catch _ { return }
  draws = cluster.draws(edit rng, count)
  expect draws.size == count
  expect draws.all(draw => cluster.log_density(draw).is_finite())
}

test "the concentration has limits at both ends" {
  var rng = random.new(8)
  up = at_angle(0.0)
  expect Watson(up, max_concentration).draw(edit rng).angle_to(up) < 1e-14
  expect Watson(up, -max_concentration).draw(edit rng).direction.z < 1e-14
  expect Watson(up, each(-2e30, 2e30, F64.nan())) fails :concentration_out_of_range
}
