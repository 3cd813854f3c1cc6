// Ways to make observations, which several files of tests share.

import random { Rng }
import ./axis { Axis }

// Returns an axis at this angle from the given one, on any side of it.
pub fn moved(axis: Axis, angle: F64, edit rng: Rng) -> Axis {
  Axis.along(axis.direction.tilted(angle.cos(), angle.sin(), rng.float()))
}
