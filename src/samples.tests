// Ways to make observations, which several files of tests share.

import random { Rng }
import ./axis { Axis }
import ./direction { Direction }
import ./rotation_fisher { RotationFisher }

// Returns an axis at this angle from the given one, on any side of it.
pub fn moved(axis: Axis, angle: F64, edit rng: Rng) -> Axis {
  Axis.along(axis.direction.tilted(angle.cos(), angle.sin(), rng.float()))
}

// Returns the rows as directions, all turned by the same random rotation.
pub fn turned_at_random(rows: [[F64; 3]], edit rng: Rng) -> List<Direction> {
  turn = RotationFisher.even().draw(edit rng)
  rows.map(row => turn.rotate(Direction(row[0], row[1], row[2])))
}
