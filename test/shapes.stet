// Compares a million draws of each kind with the textbook's distribution. A fit only sees their
// mean, and the other tests draw too few to notice an error of a percent in their shape.

import directions { Axis, Direction, Fisher, Region, Rotation, RotationFisher, Watson }
import math { pi }
import random
import ./support { confirm }

const count = 1_000_000
const bins = 20

// By chance, chi squared exceeds this about once in 300,000 times.
const max_chi_squared = 60.0

// Fails unless the values could have come from a density that goes as `height` on `low..high`.
fn confirm_shape(what: Str, values: [F64], low: F64, high: F64, height: fn(F64) -> F64) {
  width = (high - low) / F64(bins)
  var seen = List.filled(bins, 0.0)
  for value in values {
    seen[((value - low) / width).to_int_clamped(0, bins - 1)] += 1.0
  }

  weights = List.filled_by(bins, bin => {
    math.sum(List.filled_by(100, i => height(low + (F64(bin) + (F64(i) + 0.5) / 100.0) * width)))
  })

  var chi_squared = 0.0
  for bin, weight in weights {
    expected = F64(values.size) * weight / math.sum(weights)
    chi_squared += (seen[bin] - expected).powi(2) / expected
  }

  confirm("the shape of {what}, whose chi squared is {chi_squared}", chi_squared < max_chi_squared)
}

fn confirm_around(what: Str, center: Direction, draws: [Direction]) {
  start = center.vector().unit_perpendicular() else panic("a center has unit length")
  side = center.vector().cross(start)
  azimuths = draws.map(draw => draw.vector().dot(side).atan2(draw.vector().dot(start)))
  confirm_shape("around {what}", azimuths, -pi, pi, _ => 1.0)
}

// A draw and its twin aren't independent, so the fresh draws and the twins are tested apart.
fn confirm_balanced(what: Str, region: Region, draws: [Direction], height: fn(F64) -> F64) {
  for start in 0..2 {
    half = List.filled_by(draws.size / 2, i => draws[2 * i + start])
    cosines = half.map(draw => draw.dot(region.center))
    confirm_shape(what, cosines, region.max_angle.cos(), region.min_angle.cos(), height)
    confirm_around(what, region.center, half)
  }
}

fn main() {
  var rng = random.new(2)
  center = Direction(2.0, -3.0, -6.0)

  in_band = Region.band(center, 0.5, 2.0).draws(edit rng, count)
  confirm_shape(
    "a band",
    in_band.map(draw => draw.dot(center)),
    F64.cos(2.0),
    F64.cos(0.5),
    _ => 1.0,
  )
  confirm_around("a band", center, in_band)

  for max_angle in [1.0, pi] {
    draws = Fisher(center, 2.0, max_angle).draws(edit rng, count)
    cosines = draws.map(draw => draw.dot(center))
    confirm_shape("directions", cosines, max_angle.cos(), 1.0, cosine => (2.0 * cosine).exp())
    confirm_around("directions", center, draws)
  }

  for k in [-4.0, 0.0, 4.0] {
    ends = Watson(Axis.along(center), k).draws(edit rng, count).map(axis => {
      if axis.direction.dot(center) < 0.0 { axis.direction.opposite() } else { axis.direction }
    })

    confirm_shape(
      "axes",
      ends.map(end => end.dot(center)),
      0.0,
      1.0,
      cosine => (k * cosine * cosine).exp(),
    )
    confirm_around("axes", center, ends)
  }

  for k in [0.0, 2.0] {
    turns = RotationFisher(Rotation.identity(), k).draws(edit rng, count)
    angles = turns.map(turn => 2.0 * turn.w.abs().acos())
    confirm_shape(
      "rotations",
      angles,
      0.0,
      pi,
      angle => (1.0 - angle.cos()) * (k * angle.cos()).exp(),
    )

    pivots = turns.map(turn => Direction(turn.x * turn.w, turn.y * turn.w, turn.z * turn.w))
    confirm_shape("rotations' axes", pivots.map(pivot => pivot.z), -1.0, 1.0, _ => 1.0)
    confirm_around("rotations' axes", Direction.plus_z(), pivots)
  }

  band = Region.band(center, 0.5, 2.0)
  confirm_balanced("a balanced band", band, band.balanced_draws(edit rng, count), _ => 1.0)

  cluster = Fisher(center, 2.0, 1.0)
  pairs = cluster.balanced_draws(edit rng, count)
  confirm_balanced("a balanced cluster", cluster.cone, pairs, cosine => (2.0 * cosine).exp())
}
