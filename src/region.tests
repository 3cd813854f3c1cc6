import ./checks {
  azimuth, circle_length, every_other, follows, goes_evenly_around, is_even, is_in_pairs,
  share_where, tiny_angle,
}

fn centers() -> List<Direction> {
  [
    Direction.plus_z(),
    Direction.plus_z().opposite(),
    Direction(1.0, 0.0, -0.0),
    Direction(1e-9, 0.0, -1.0),
    Direction(2.0, -3.0, 6.0),
  ]
}

test "draws over the sphere don't bunch along any line" {
  var rng = random.new(1)
  draws = Region.sphere().draws(edit rng, 4000)
  for line in centers() { expect is_even(draws.map(draw => draw.dot(line)), -1.0, 1.0) }
}

test "draws follow the density" {
  (low, high) = each((0.0, pi), (0.0, 0.5), (0.0, 1e-9), (1.4, 1.7), (0.2, 3.0), (pi - 1e-6, pi))
  var rng = random.new(2)
  center = Direction(2.0, -3.0, 6.0)
  region = Region.band(center, low, high)
  angles = region.draws(edit rng, 4000).map(draw => center.angle_to(draw))
  density = region.density(region.at(0.5, 0.5))
  expect follows(angles, low, high, angle => density * circle_length(angle))
}

test "draws go evenly around any center" {
  center = each(centers())
  var rng = random.new(3)
  draws = each(Region.cone(center, 0.3), Region.band(center, 1.0, 2.5)).draws(edit rng, 4000)
  expect goes_evenly_around(center.vector(), draws.map(draw => draw.vector()))
}

test "a depth is a fraction of the area, and a turn is a fraction of a circle" (seed: u32) {
  var rng = random.new(seed)
  center = Region.sphere().draw(edit rng)
  band = Region.band(center, 0.5, 2.0)
  (depth, turn) = (rng.float(), rng.float())
  draw = band.at(depth, turn)
  expect ((F64.cos(0.5) - center.dot(draw)) / (F64.cos(0.5) - F64.cos(2.0))).is_near(depth, 1e-14)

  start = azimuth(center.vector(), band.at(0.5, 0.0).vector())
  excess = azimuth(center.vector(), draw.vector()) - start - 2.0 * pi * turn
  expect (excess / 2.0).sin().is_near(0.0, 1e-14)
}

test "each draw takes its depth and its turn straight from the generator" (seed: u32) {
  var rng = random.new(seed), numbers = random.new(seed)
  band = Region.band(Direction(2.0, -3.0, 6.0), 0.5, 2.0)
  draws = band.draws(edit rng, 3) + [band.draw(edit rng)]
  expect draws == List.filled_by(4, _ => band.at(numbers.float(), numbers.float()))
}

test "cones around equal centers give the same draws from one seed" {
  var rng = random.new(99), again = random.new(99)
  cone = Region.cone(Direction(1.0, 0.0, 0.0), 0.3)
  same = Region.cone(Direction(-1.0, 0.0, 0.0).opposite(), 0.3)
  draws = cone.draws(edit rng, 100)
  expect draws[0].angle_to(Direction(0.984426, -0.068804, 0.161778)) < 1e-6
  expect same.draws(edit again, 100) == draws
  expect same.balanced_draws(edit again, 100) == cone.balanced_draws(edit rng, 100)
  expect same.at(0.5, 0.125) == cone.at(0.5, 0.125)
}

test "a draw on the edge stays inside, and is moved no more than rounding needs" {
  (low, high) = each((0.0, 1.0), (0.0, 1e-11), (1.0, 1.0 + 2e-12), (0.1, 3.0), (pi - 2e-12, pi))
  center = each(centers())
  region = Region.band(center, low, high)
  for step in 0..=50 {
    inner = center.angle_to(region.at(0.0, F64(step) / 50.0))
    outer = center.angle_to(region.at(1.0, F64(step) / 50.0))
    expect low <= inner <= low + 1e-13
    expect high - 1e-13 <= outer <= high
  }
}

test "a cone that's narrower than rounding still holds its draws" (seed: u32) {
  var rng = random.new(seed)
  center = Region.sphere().draw(edit rng)
  for angle in [0.0, 5e-324, 1e-200, 1e-17, 3e-16, 1e-15] {
    draws = Region.cone(center, angle).draws(edit rng, 5)
    expect draws.all(draw => center.angle_to(draw) <= angle)
  }
}

test "a cone whose angle is too small to square lets nothing else in" {
  var rng = random.new(5)
  angle = 3.2e-162
  draws = Region.cone(Direction(1e-9, 0.0, -1.0), angle).draws(edit rng, 200)
  expect draws.all(draw => draw.y.abs() <= angle)
}

expect Region.cone(Direction.plus_z(), 0.0).density(Direction(1e-170, 0.0, 1.0)) == 0.0

// This doesn't measure by `angle_to`, as the proofs do.
test "a cone of any tiny angle holds its draws, and nothing beyond its edge" (seed: u32) {
  var rng = random.new(seed)
  angle = tiny_angle(edit rng)
  cone = Region.cone(Direction.plus_z(), angle)
  expect cone.draws(edit rng, 20).all(draw => draw.x.hypot(draw.y) <= angle * (1.0 + 1e-15))
  expect cone.contains(Direction(0.99 * angle, 0.0, 1.0))
  expect not cone.contains(Direction(1.01 * angle + 5e-324, 0.0, 1.0))
}

test "a thin band can be anywhere, and gives as many draws as asked" (seed: u32, count: u8) {
  var rng = random.new(seed)
  pole = Region.sphere().draw(edit rng)
  low = rng.float() * 3.14
  high = low + 1.001e-12
  draws = Region.band(pole, low, high).draws(edit rng, count)
  expect draws.size == count
  expect draws.all(draw => low <= pole.angle_to(draw) <= high)
  expect draws.all(draw => high.cos() - 1e-14 <= pole.dot(draw) <= low.cos() + 1e-14)
}

test "draws fill the thinnest band, and aren't just moved to its middle" {
  low = each(0.0, 1.0, 3.0)
  var rng = random.new(20)
  pole = Direction(2.0, -3.0, 6.0)
  high = low + 1.001e-12
  band = Region.band(pole, low, high)
  draws = band.draws(edit rng, 4000)
  expect goes_evenly_around(pole.vector(), draws.map(draw => draw.vector()))

  depths = draws.map(draw => pole.angle_to(draw) - low)
  density = band.density(draws[0])
  expect follows(depths, 0.0, high - low, depth => density * circle_length(low + depth))
}

test "known areas and densities" {
  up = Direction.plus_z()
  expect Region.sphere().solid_angle() == 4.0 * pi
  expect Region.sphere().contains(up.opposite())
  expect Region.cone(up, pi / 3.0).solid_angle().is_near(pi, 1e-14)
  expect Region.cone(up, 1.0).density(up.opposite()) == 0.0
  expect Region.band(up, 1.0, 2.0).density(up) == 0.0
  expect Region.cone(up, 0.0).density(up) == F64.infinity()
}

test "a cone of angle -0 is like one of 0, and has no negative density" {
  up = Direction.plus_z()
  expect Region.cone(up, -0.0).density(up) == F64.infinity()
  expect Region.cone(up, -0.0).at(1.0, 0.3) == up
}

test "bad angles are refused" {
  up = Direction.plus_z()
  bad = each(-0.1, -1e-11, pi + 1e-11, 3.2, 30.0, 180.0, F64.nan(), F64.infinity())
  expect Region.cone(up, bad) fails :angle_out_of_range
  expect Region.band(up, bad, pi) fails :angle_out_of_range
  expect Region.band(up, 0.0, bad) fails :angle_out_of_range
}

expect Region.cone(Direction.plus_z(), -1e-16) fails :angle_out_of_range
expect Region.band(Direction.plus_z(), -1e-11, 1.0) fails :angle_out_of_range
expect Region.band(Direction.plus_z(), -5e-13, 6e-13) fails :band_too_thin
expect Region.band(Direction.plus_z(), 1.0, 1.0) fails :band_too_thin
expect Region.band(Direction.plus_z(), 2.0, 1.0) fails :band_too_thin

test "up to 200 equal bands cover the sphere, counted from either pole" {
  is_from_south = each(false, true)
  for count in 1..=200 {
    steps = List.filled_by(count + 1, i => pi * F64(i) / F64(count))
    edges = if is_from_south { steps.map(step => pi - step).reversed() } else { steps }
    bands = List.filled_by(count, i => Region.band(Direction.plus_z(), edges[i], edges[i + 1]))
    expect math.sum_of(bands, band => band.solid_angle()).is_near(4.0 * pi, 1e-12)
  }
}

test "a cone whose angle rounded to just over pi is the whole sphere" {
  var rng = random.new(24), again = random.new(24)
  center = Direction(2.0, -3.0, 6.0)
  cone = Region.cone(center, pi * 13.0 / 13.0)
  expect cone.max_angle == pi
  expect cone.draws(edit rng, 100) == Region.cone(center, pi).draws(edit again, 100)
}

test "an edge up to 1e-12 past a pole is at that pole" (seed: u32) {
  var rng = random.new(seed)
  center = Region.sphere().draw(edit rng)
  middle = 0.1 + 3.0 * rng.float()
  for excess in [1e-12, 1e-12 * rng.float(), tiny_angle(edit rng) / 1000.0] {
    expect Region.cone(center, pi + excess) == Region.cone(center, pi)
    expect Region.band(center, middle, pi + excess) == Region.band(center, middle, pi)
    expect Region.band(center, -excess, middle) == Region.band(center, 0.0, middle)
    expect Region.band(center, pi - 0.9e-12, pi + excess) fails :band_too_thin
    expect Region.band(center, -excess, 0.9e-12) fails :band_too_thin
  }
}

test "no other angle outside 0 to pi is accepted, however near it is" {
  up = Direction.plus_z()
  expect Region.cone(up, pi + 1.001e-12) fails :angle_out_of_range
  expect Region.band(up, 1.0, pi + 1.001e-12) fails :angle_out_of_range
  expect Region.band(up, -1.001e-12, 1.0) fails :angle_out_of_range
  expect Region.band(up, pi + 1e-15, pi + 1e-12) fails :angle_out_of_range
  expect Region.band(up, -1e-12, -1e-16) fails :angle_out_of_range
}

test "around +z, balanced draws are all new, and a twin negates x and y" (seed: u32) {
  var rng = random.new(seed)
  for region in [Region.cone(Direction.plus_z(), 0.3), Region.sphere()] {
    draws = region.balanced_draws(edit rng, 1000)
    (fresh, twins) = (every_other(draws, 0), every_other(draws, 1))
    expect Set.of(fresh.map(draw => (draw.x.bits(), draw.y.bits()))).size == 500
    for i, draw in fresh {
      expect twins[i].angle_to(Direction(-draw.x, -draw.y, draw.z)) <= 1e-12
    }
  }
}

test "a band's twins are turned about its pole" {
  var rng = random.new(each(0..5))
  pole = Direction(2.0, -3.0, 6.0)
  draws = Region.band(pole, 1.0, 2.0).balanced_draws(edit rng, 20_000)
  for pair in draws.chunks(2) {
    turned = pole.vector() * (2.0 * pole.dot(pair[0])) - pair[0].vector()
    expect (pair[1].vector() - turned).length() <= 1e-12
  }

  expect share_where(draws, draw => pole.angle_to(draw) <= 1.25).is_near(0.235, 0.025)
}

// Estimates the light from a lamp on ground that's tilted by 45 degrees.
fn light_from(lamp: Region, rays: [Direction]) -> F64 {
  ground = Direction(1.0, 0.0, 1.0) catch _ { panic("it's finite") }
  math.sum_of(rays, ray => ray.dot(ground) / lamp.density(ray)) / F64(rays.size)
}

test "balanced rays find the light from a lamp" {
  var rng = random.new(each(0..5))
  lamp = Region.cone(Direction.plus_z(), F64.to_radians(30.0))
  expect light_from(lamp, lamp.balanced_draws(edit rng, 10_000)).is_near(0.5554, 0.002)
}

test "balancing 16 rays cuts the typical error from 6.8% to 1.4%" {
  var rng = random.new(21)
  lamp = Region.cone(Direction.plus_z(), F64.to_radians(30.0))
  exact = pi / 4.0 / F64.sqrt(2.0)
  var ordinary = 0.0, balanced = 0.0
  for _ in 0..4000 {
    ordinary += (light_from(lamp, lamp.draws(edit rng, 16)) / exact - 1.0).powi(2)
    balanced += (light_from(lamp, lamp.balanced_draws(edit rng, 16)) / exact - 1.0).powi(2)
  }

  expect (ordinary / 4000.0).sqrt().is_near(0.068, 0.003)
  expect (balanced / 4000.0).sqrt().is_near(0.014, 0.001)
}

test "a seed gives the same balanced draws, and any count gives the first of them" (seed: u32) {
  cone = Region.cone(Direction.plus_z(), 0.3)
  var rng = random.new(seed)
  draws = cone.balanced_draws(edit rng, 100)
  expect draws.size == 100 and is_in_pairs(cone.center.vector(), draws.map(draw => draw.vector()))
  for count in [0, 1, 2, 3, 99, 100] {
    var again = random.new(seed)
    expect cone.balanced_draws(edit again, count) == draws[..count]
  }
}

// This is what makes pairs independent, within a list and from one list to the next.
test "each pair starts with the generator's next ordinary draw" (seed: u32) {
  var rng = random.new(seed), ordinary = random.new(seed)
  band = Region.band(Direction(2.0, -3.0, 6.0), 0.5, 2.0)
  for count in [0, 6, 3, 2] {
    fresh = every_other(band.balanced_draws(edit rng, count), 0)
    expect fresh == band.draws(edit ordinary, fresh.size)
  }
}

test "fresh draws follow the density, and so do twins" {
  (low, high) = each((0.0, pi), (0.0, 1e-9), (1.4, 1.7), (1.0, 1.0 + 1.001e-12), (pi - 1e-6, pi))
  var rng = random.new(22)
  center = Direction(2.0, -3.0, 6.0)
  region = Region.band(center, low, high)
  draws = every_other(region.balanced_draws(edit rng, 8000), each(0, 1))
  expect goes_evenly_around(center.vector(), draws.map(draw => draw.vector()))

  depths = draws.map(draw => center.angle_to(draw) - low)
  density = region.density(draws[0])
  expect follows(depths, 0.0, high - low, depth => density * circle_length(low + depth))
}

fn Region.holds_pairs(self, draws: [Direction]) -> Bool {
  draws.all(draw => @min_angle <= @center.angle_to(draw) <= @max_angle)
    and is_in_pairs(@center.vector(), draws.map(draw => draw.vector()))
}

test "a pair on the edge stays inside, and stays a pair" (seed: u32) {
  var rng = random.new(seed)
  center = Region.sphere().draw(edit rng)
  anywhere = 3.14 * rng.float()
  for (low, high) in [
    (0.0, 1.001e-12),
    (anywhere, anywhere + 1.001e-12),
    (pi - 1.001e-12, pi),
    (tiny_angle(edit rng), pi - 1e-9),
    (0.0, pi),
  ] {
    region = Region.band(center, low, high)
    for depth in [0.0, 1.0] {
      (draw, twin) = region.pair_at(depth, rng.float())
      expect region.holds_pairs([draw, twin])
    }
  }
}

test "a cone that's narrower than rounding still holds its pairs" (seed: u32, count: u8) {
  var rng = random.new(seed)
  center = Region.sphere().draw(edit rng)
  for angle in [0.0, 5e-324, tiny_angle(edit rng), 1e-17, 3e-16, 1e-15, 1e-14] {
    cone = Region.cone(center, angle)
    draws = cone.balanced_draws(edit rng, count)
    expect draws.size == count and cone.holds_pairs(draws)
  }
}
