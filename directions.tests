// Tests of every distribution together.

import random
import ./src/checks { Part }

// Equal numbers can only differ in the sign of a zero.
fn with_any_zero(number: F64, edit rng: random.Rng) -> F64 {
  if number == 0.0 and rng.chance(0.5) { -number } else { number }
}

// Returns all that one seed draws from some settings. `signs` only chooses the signs of their
// zeros.
fn all_draws(center: [Part; 3], others: [Part; 5], seed: u32, signs: Int) -> List<Direction> {
  var rng = random.new(seed), zeros = random.new(signs)
  parts = center.map(part => with_any_zero(F64(part), edit zeros))
  numbers = others.map(part => with_any_zero(F64(part.abs()) / 2.0, edit zeros))
  pole = Direction(parts[0], parts[1], parts[2])
  (angle, inner, concentration) = (numbers[0], numbers[1], numbers[2])
  (depth, turn) = (numbers[3], numbers[4])

  var draws = List<Direction>()
  for region in [Region.cone(pole, angle), Region.band(pole, inner, 2.0)] {
    draws += region.draws(edit rng, 2) + region.balanced_draws(edit rng, 3)
    draws.push(region.at(depth, turn))
  }

  for cluster in [Fisher(pole, concentration), Fisher(pole, concentration, angle)] {
    draws += cluster.draws(edit rng, 2) + cluster.balanced_draws(edit rng, 3)
    draws.push(cluster.at(depth, turn))
  }

  axis = Axis.along(if zeros.chance(0.5) { pole } else { pole.opposite() })
  for axes in [Watson(axis, concentration), Watson(axis, -concentration)] {
    draws += axes.draws(edit rng, 2).map(draw => draw.direction)
  }

  turns = RotationFisher(Rotation.about(pole, angle), concentration).draws(edit rng, 2)
  draws + turns.map(draw => draw.rotate(pole))
}

test "equal settings and the same seed give equal draws" (
  center: [Part; 3],
  others: [Part; 5],
  seed: u32,
) {
  if center == [0, 0, 0] { return }
  draws = all_draws(center, others, seed, 0)
  for signs in 1..8 { expect all_draws(center, others, seed, signs) == draws }
}
