// Tests that every report's margin survives rounding, for odd observations and very tight ones.

import math { pi }
import random
import ./axis { Axis }
import ./checks { Part }
import ./direction { Direction }
import ./fisher { Fisher }
import ./rotation { Rotation }
import ./rotation_fisher { RotationFisher }
import ./samples { turned_at_random }
import ./watson { Watson }

type Kind = pointing | cluster | girdle | turning

// Reads each row as a direction, an axis or a quaternion. Returns none if they cancel out.
fn margin_of(kind: Kind, rows: [[F64; 4]], level: F64) -> F64? {
  directions = rows.map(row => Direction(row[0], row[1], row[2]))
  axes = directions.map(seen => Axis.along(seen))
  turns = rows.map(row => Rotation.from_quaternion(row[0], row[1], row[2], row[3]))
  margin = match kind {
    :pointing => Fisher.report(directions, level).margin
    :cluster => Watson.report_cluster(axes, level).margin
    :girdle => Watson.report_girdle(axes, level).margin
    :turning => RotationFisher.report(turns, level).margin
  } catch :no_preferred_direction {
    return none
  }

  margin
}

// A report panics if one of its figures is NaN or far out of range.
test "odd observations get a margin that grows with the level, from the least to the last" (
  first: [Part; 4],
  rest: List<[Part; 4]>,
  kind: Kind,
  seed: u32,
) {
  var rng = random.new(seed)
  noise = [5e-324, 1e-160, 1e-16, 1e-14, 1e-12, 1e-9, 1e-6][rng.below(7)]
  rows = ([first] + rest).map(row => {
    var parts = [0.0; 4]
    for i in 0..4 { parts[i] = F64(row[i]) + noise * (1.0 + 9.0 * rng.float()) }
    parts
  })

  var last = 0.0
  for level in [5e-324, 1e-17, 0.5, 0.95, 0.9999999999999999] {
    margin = margin_of(kind, rows, level) else return
    expect last <= margin <= if kind is :cluster | :girdle { pi / 2.0 } else { pi }
    last = margin
  }
}

fn has_five_digits(margin: F64, expected: F64) -> Bool { (margin / expected).is_near(1.0, 1e-6) }

test "a tight cluster's margin keeps five digits, wherever it points" (seed: u32) {
  var rng = random.new(seed)
  for t in [1e-9, 1e-7, 1e-5] {
    four =
      turned_at_random([[t, 0.0, 1.0], [-t, 0.0, 1.0], [0.0, t, 1.0], [0.0, -t, 1.0]], edit rng)
    expected = t * (F64.cbrt(20.0) - 1.0).sqrt()
    expect has_five_digits(Fisher.report(four).margin, expected)
    expect has_five_digits(
      Watson.report_cluster(four.map(seen => Axis.along(seen))).margin,
      expected,
    )

    // With 3 and 3 degrees of freedom, F is 9.276628.
    center = RotationFisher.even().draw(edit rng)
    pair = [t, -t].map(angle => center.then(Rotation.about(four[0], angle)))
    expect has_five_digits(RotationFisher.report(pair).margin, t * F64.sqrt(9.276628))
  }
}

test "a thin girdle's margin keeps five digits, even in a narrow fan" (seed: u32) {
  var rng = random.new(seed)
  t = 1e-9
  for fan in [1.0, 1e-2, 1.1e-5] {
    four =
      turned_at_random([[1.0, fan, t], [1.0, fan, -t], [1.0, -fan, t], [1.0, -fan, -t]], edit rng)
    margin = Watson.report_girdle(four.map(seen => Axis.along(seen))).margin
    expect has_five_digits(margin, t / fan * F64.sqrt(19.0))
  }
}

test "a fan so narrow that its fit finds no spread has a margin of 0" (seed: u32) {
  var rng = random.new(seed)
  for (fan, t) in [(0.9e-5, 1e-9), (2e-6, 4e-9), (1e-3, 0.9e-11)] {
    rows = [[1.0, fan, t], [1.0, fan, -t], [1.0, -fan, t], [1.0, -fan, -t]]
    four = turned_at_random(rows, edit rng).map(seen => Axis.along(seen))
    expect Watson.fit_girdle(four) fails :no_spread
    expect Watson.report_girdle(four).margin == 0.0
  }
}
