// Tests of every distribution together.

import random
import ./src/checks { Part, parts_round_to, rounds_to }

// Equal numbers can only differ in the sign of a zero.
fn with_any_zero(number: F64, edit rng: random.Rng) -> F64 {
  if number == 0.0 and rng.chance(0.5) { -number } else { number }
}

// Returns all that one seed draws from some settings. `signs` only chooses the signs of their
// zeros.
fn all_draws(center: [Part; 3], others: [Part; 5], seed: u32, signs: Int) -> List<Direction> {
  var rng = random.new(seed), zeros = random.new(signs)
  parts = center.map(part => with_any_zero(F64(part), edit zeros))
  numbers = others.map(part => with_any_zero(F64(part.abs()) / 2.0, edit zeros))
  pole = Direction(parts[0], parts[1], parts[2])
  (angle, inner, concentration) = (numbers[0], numbers[1], numbers[2])
  (depth, turn) = (numbers[3], numbers[4])

  var draws = List<Direction>()
  for region in [Region.cone(pole, angle), Region.band(pole, inner, 2.0)] {
    draws += region.draws(edit rng, 2) + region.balanced_draws(edit rng, 3)
    draws.push(region.at(depth, turn))
  }

  for cluster in [Fisher(pole, concentration), Fisher(pole, concentration, angle)] {
    draws += cluster.draws(edit rng, 2) + cluster.balanced_draws(edit rng, 3)
    draws.push(cluster.at(depth, turn))
  }

  axis = Axis.along(if zeros.chance(0.5) { pole } else { pole.opposite() })
  for axes in [Watson(axis, concentration), Watson(axis, -concentration)] {
    draws += axes.draws(edit rng, 2).map(draw => draw.direction)
  }

  turns = RotationFisher(Rotation.about(pole, angle), concentration).draws(edit rng, 2)
  draws + turns.map(draw => draw.rotate(pole))
}

test "equal settings and the same seed give equal draws" (
  center: [Part; 3],
  others: [Part; 5],
  seed: u32,
) {
  if center == [0, 0, 0] { return }
  draws = all_draws(center, others, seed, 0)
  for signs in 1..8 { expect all_draws(center, others, seed, signs) == draws }
}

fn xyz(direction: Direction) -> [F64; 3] { [direction.x, direction.y, direction.z] }

fn wxyz(turn: Rotation) -> [F64; 4] { [turn.w, turn.x, turn.y, turn.z] }

// Users repeat a run by its seed, so these figures mustn't change.
test "seed 99 gives the known directions in a band" {
  var rng = random.new(99)
  draws = Region.band(Direction(2.0, -3.0, 6.0), 0.5, 2.0).draws(edit rng, 2)
  expect parts_round_to(xyz(draws[0]), [-0.697268, -0.556637, 0.451634])
  expect parts_round_to(xyz(draws[1]), [0.605808, -0.783106, -0.140501])
}

test "seed 99 gives the known directions in a cluster" {
  var rng = random.new(99)
  draws = Fisher(Direction(2.0, -3.0, 6.0), 5.0, 1.0).draws(edit rng, 2)
  expect parts_round_to(xyz(draws[0]), [-0.080517, -0.553649, 0.828848])
  expect parts_round_to(xyz(draws[1]), [0.476370, -0.660132, 0.580773])
}

test "seed 99 gives the known axes in a girdle" {
  var rng = random.new(99)
  draws = Watson(Axis(2.0, -3.0, 6.0), -20.0).draws(edit rng, 2)
  expect parts_round_to(xyz(draws[0].direction), [-0.212865, 0.940014, 0.266577])
  expect parts_round_to(xyz(draws[1].direction), [-0.824612, -0.553040, 0.119002])
}

test "seed 99 gives the known rotations" {
  var rng = random.new(99)
  draws = RotationFisher(Rotation.from_quaternion(1.0, 2.0, 3.0, 4.0), 10.0).draws(edit rng, 2)
  expect parts_round_to(wxyz(draws[0]), [-0.175529, 0.479631, 0.515050, 0.688380])
  expect parts_round_to(wxyz(draws[1]), [0.407900, 0.266009, 0.586818, 0.646917])
}

test "a user's own numbers give the known draws" {
  up = Direction.plus_z()
  (north, south) = (Fisher(up, 2.0), Fisher(up.opposite(), 2.0))
  expect parts_round_to(xyz(north.at(0.5, 0.25)), [0.0, 0.749061, 0.662501])
  expect parts_round_to(xyz(south.at(0.5, 0.25)), [0.0, -0.749061, -0.662501])
  expect parts_round_to(wxyz(Rotation.even_at(0.5, 0.25, 0.125)), [0.5, 0.5, 0.5, 0.5])
}

test "observations that aren't copies can still have no spread, and a margin of 0" {
  near = [Direction.plus_z(), Direction(1e-15, 0.0, 1.0), Direction(0.0, 1e-15, 1.0)]
  axes = near.map(seen => Axis.along(seen))
  expect Fisher.fit(near) fails :no_spread
  expect Watson.fit_cluster(axes) fails :no_spread

  (pointing, cluster) = (Fisher.report(near), Watson.report_cluster(axes))
  expect pointing.margin == 0.0 and pointing.precision is none and cluster.margin == 0.0
  for center in [pointing.center, cluster.center.direction] {
    expect rounds_to(center.x, 3.33333e-16) and rounds_to(center.y, 3.33333e-16) and center.z == 1.0
  }

  turns = near.map(seen => Rotation.from_quaternion(1.0, seen.x, seen.y, 0.0))
  expect RotationFisher.fit(turns) fails :no_spread
  expect RotationFisher.report(turns).margin == 0.0
}

fn refusal_of<T>(make: fn() -> T fails InputProblem) -> Text? {
  _ = make() catch problem { return "{problem}" }
  none
}

test "where two things are wrong, the same problem always wins" {
  up = Direction.plus_z()
  expect refusal_of(() => Fisher(up, -1.0, 4.0))
    == "a concentration has to be from 0 to 1e30, or for axes from -1e30"
  expect refusal_of(() => Region.band(up, 2.0, -1.0)) == "an angle has to be from 0 to pi radians"

  diagonal = [[2.0, 0.0, 0.0], [0.0, 1.0, 0.0], [0.0, 0.0, -1.0]]
  expect refusal_of(() => Rotation.from_matrix(diagonal))
    == "the matrix stretches or shears, so it isn't a rotation"
}
