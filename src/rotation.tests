import math { pi }
import random { Rng }
import ./checks { follows, has_digits_of, is_even, tiny_angle }

fn any_rotation(edit rng: Rng) -> Rotation {
  Rotation.from_quaternion(rng.normal(), rng.normal(), rng.normal(), rng.normal())
}

fn any_direction(edit rng: Rng) -> Direction { Direction(rng.normal(), rng.normal(), rng.normal()) }

test "a quarter turn about z takes x to y" {
  quarter = Rotation.about(Direction.plus_z(), pi / 2.0)
  expect quarter.rotate(Direction(1.0, 0.0, 0.0)).y == 1.0
  expect quarter.matrix()[1][0].is_near(1.0, 1e-15)
}

fn has_entries_in_range(turn: Rotation) -> Bool {
  turn.matrix().all(row => row.all(entry => -1.0 <= entry <= 1.0))
}

test "a turn by any whole number of degrees has a matrix with entries from -1 to 1" {
  axis = each(Direction.plus_z(), Direction(1.0, 0.0, 0.0), Direction(1.0, -1.0, 0.0))
  for degrees in 0..360 {
    expect has_entries_in_range(Rotation.about(axis, F64(degrees).to_radians()))
  }
}

test "a turn that takes one axis to another has a matrix with entries from -1 to 1" (seed: u32) {
  var rng = random.new(seed)
  axes = [Direction(1.0, 0.0, 0.0), Direction(0.0, 1.0, 0.0), Direction.plus_z()]
  for spun in axes {
    for tipped in axes {
      tip = Rotation.about(tipped, F64(rng.below(4)) * pi / 2.0)
      expect has_entries_in_range(Rotation.about(spun, 10.0 * rng.normal()).then(tip))
    }
  }
}

test "a rotation agrees with Rodrigues' formula" (seed: u32) {
  var rng = random.new(seed)
  axis = any_direction(edit rng)
  angle = 10.0 * rng.normal()
  v = any_direction(edit rng).vector() * 3.0
  k = axis.vector()
  expected = v * angle.cos() + k.cross(v) * angle.sin() + k * (k.dot(v) * (1.0 - angle.cos()))
  expect (Rotation.about(axis, angle).rotate_vector(v) - expected).length() < 1e-14
}

test "rotations combine in order, and can be undone" (seed: u32) {
  var rng = random.new(seed)
  first = any_rotation(edit rng)
  next = any_rotation(edit rng)
  start = any_direction(edit rng)
  expect first.then(next).rotate(start).angle_to(next.rotate(first.rotate(start))) < 1e-14
  expect first.inverse().rotate(first.rotate(start)).angle_to(start) < 1e-14
}

test "a right hand stays a right hand" (seed: u32) {
  var rng = random.new(seed)
  turn = any_rotation(edit rng)
  thumb = turn.rotate_vector(vec3(1.0, 0.0, 0.0)).cross(turn.rotate_vector(vec3(0.0, 1.0, 0.0)))
  expect (thumb - turn.rotate_vector(vec3(0.0, 0.0, 1.0))).length() < 1e-14
}

test "the angle between rotations goes the short way" {
  (angle, expected) = each((0.0, 0.0), (1e-12, 1e-12), (-1.0, 1.0), (pi, pi), (2.0 * pi - 1.0, 1.0))
  start = Rotation.from_quaternion(1.0, 2.0, 3.0, 4.0)
  end = start.then(Rotation.about(Direction(1.0, 1.0, 0.0), angle))
  expect start.angle_to(end).is_near(expected, 1e-15)
}

test "the angle between rotations keeps its digits, however tiny it is" (seed: u32) {
  var rng = random.new(seed)
  (x, z) = (tiny_angle(edit rng), tiny_angle(edit rng))
  turn = Rotation.from_quaternion(1.0, x, 0.0, -z)
  expect has_digits_of(Rotation.identity().angle_to(turn), 2.0 * x.hypot(z))
}

test "a quaternion of any size and sign gives its rotation" {
  size = each(5e-324, -1.0, 1.7e308)
  third = Rotation.about(Direction(1.0, 1.0, 1.0), 2.0 * pi / 3.0)
  expect Rotation.from_quaternion(size, size, size, size).angle_to(third) < 1e-15
}

expect Rotation.from_quaternion(0.0, 0.0, 0.0, 0.0) fails :zero_length
expect Rotation.from_quaternion(1.0, 0.0, F64.nan(), 0.0) fails :not_finite
expect Rotation.about(Direction.plus_z(), 2e22).w.is_near(0.523214785395139, 1e-15)
expect Rotation.about(Direction.plus_z(), F64.infinity()) fails :not_finite
expect "{Rotation.identity()}" == "(w: 1, x: 0, y: 0, z: 0)"

test "a matrix reads back, even a rounded one, and its mirror image is refused" (seed: u32) {
  var rng = random.new(seed)
  half_turn = Rotation.about(any_direction(edit rng), pi)
  for turn in [any_rotation(edit rng), half_turn, Rotation.identity()] {
    [a, b, c] = turn.matrix()
    expect Rotation.from_matrix([a, b, c]).angle_to(turn) < 1e-14
    expect Rotation.from_matrix([b, a, c]) fails :mirrors

    expect Rotation.from_matrix([rounded(a), rounded(b), rounded(c)]).angle_to(turn) < 2e-3
  }
}

fn rounded(row: [F64; 3]) -> [F64; 3] {
  [row[0].round_to(3), row[1].round_to(3), row[2].round_to(3)]
}

test "a matrix that isn't a rotation is refused" {
  (top, middle) = ([1.0, 0.0, 0.0], [0.0, 1.0, 0.0])
  bottom = each([0.0, 0.0, 0.0], [0.0, 0.0, 1.01], [0.6, 0.0, 0.8], [1e300, 1e300, 0.0])
  expect Rotation.from_matrix([top, middle, bottom]) fails :stretches
  expect Rotation.from_matrix([top, middle, [0.0, 0.0, F64.nan()]]) fails :not_finite
}

test "even numbers give even rotations" {
  var rng = random.new(14)
  turns = List.filled_by(4000, _ => Rotation.even_at(rng.float(), rng.float(), rng.float()))
  from = any_rotation(edit rng)
  expect follows(turns.map(turn => from.angle_to(turn)), 0.0, pi, angle => (1.0 - angle.cos()) / pi)

  start = any_direction(edit rng)
  expect is_even(turns.map(turn => turn.rotate(start).z), -1.0, 1.0)
  expect Rotation.even_at(0.0, 1.0, 1.0).angle_to(Rotation.even_at(1.0, 0.0, 1.0)) == pi
}

// Returns the rotations for every triple of these numbers.
fn grid(numbers: [F64]) -> List<Rotation> {
  numbers.flat_map(u => numbers.flat_map(v => numbers.map(w => Rotation.even_at(u, v, w))))
}

fn midpoints(count: Size) -> List<F64> { List.filled_by(count, i => (F64(i) + 0.5) / F64(count)) }

fn smallest_gap(turns: [Rotation]) -> F64 {
  var gap = F64.infinity()
  for i, turn in turns {
    for earlier in turns[..i] { gap = min(gap, earlier.angle_to(turn)) }
  }

  gap
}

test "the midpoints of a grid give no rotation twice" {
  expect smallest_gap(grid(midpoints(2))) > 0.1
  expect smallest_gap(grid(midpoints(8))) > 0.01
}

test "the midpoints of a grid give even rotations" {
  turns = grid(midpoints(40))
  for center in [
    Rotation.identity(),
    Rotation.from_quaternion(1.0, 1.0, 1.0, 1.0),
    Rotation.about(Direction.plus_z(), pi),
  ] {
    near = turns.count(turn => center.angle_to(turn) <= pi / 2.0)
    expect (F64(near) / 64_000.0).is_near((pi / 2.0 - 1.0) / pi, 0.005)
  }
}

expect grid([0.0, 1.0]).size == 8

test "a grid of any size and offset gives no rotation twice" (seed: u32) {
  var rng = random.new(seed)
  count = 2 + rng.below(4)
  offset = 0.01 + 0.98 * rng.float()
  expect smallest_gap(grid(List.filled_by(count, i => (F64(i) + offset) / F64(count)))) > 0.01
}

// All rotations together fill 8 * pi^2 cubic radians. An even spread that reached each of them n
// times would give a box n times its share of that, wherever the copies lay.
test "a small box of numbers fills just its own share of all rotations" (seed: u32) {
  var rng = random.new(seed)
  u = inner_fraction(edit rng)
  v = inner_fraction(edit rng)
  w = inner_fraction(edit rng)
  side = 1e-7
  corner = Rotation.even_at(u, v, w)
  a = small_turn(corner, Rotation.even_at(u + side, v, w))
  b = small_turn(corner, Rotation.even_at(u, v + side, w))
  c = small_turn(corner, Rotation.even_at(u, v, w + side))
  share = a.dot(b.cross(c)).abs() / (8.0 * pi * pi)
  expect (share / side.powi(3)).is_near(1.0, 1e-3)
}

fn inner_fraction(edit rng: Rng) -> F64 { 0.001 + 0.998 * rng.float() }

// Returns the axis of the turn between two nearby rotations, scaled by its angle.
fn small_turn(from: Rotation, to: Rotation) -> Vec3<F64> {
  between = from.inverse().then(to)
  vec3(between.x, between.y, between.z) * (2.0 / between.w)
}
