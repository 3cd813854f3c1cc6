// Tells whether observations are only two axes, however often each is repeated. Any two axes lie in
// a plane, so those say nothing of a girdle's margin.

part of watson

import ./axis { Axis }

// Whether every observation repeats one of two. A repeat of a repeat needn't be a repeat, so those
// two are chosen by their parts, and not by the order that they came in.
fn is_two_axes(observations: [Axis]) -> Bool {
  claim if not has_three_distinct(observations) { result }
  claim if observations.size <= 2 { result }
  claim if result { observations.is_empty() or are_repeats_of_two(observations) }

  first = least_where(observations, _ => true) else return true
  second = least_where(observations, seen => not is_repeat(seen, first)) else return true
  proof repeats_itself(first)
  proof repeats_itself(second)
  observations.all(seen => is_repeat(seen, first) or is_repeat(seen, second))
}

// This is the miss of 1e-12 radians, which is thousands of rounding errors.
const max_repeat_miss = 1e-24

fn is_repeat(axis: Axis, of: Axis) -> Bool {
  claim result == not are_distinct(of, axis)

  miss_of(axis, of, :axis) <= max_repeat_miss
}

// Of the axes that count, returns the one with the least x, then y, then z.
fn least_where(axes: [Axis], counts: pure fn(Axis) -> Bool) -> Axis? {
  claim if result is some(least) {
    counts(least) and any axis in axes { identical(axis, least) }
  } else {
    every axis in axes { not counts(axis) }
  }

  var least: Axis? = none
  for axis in axes {
    if least is some(best) and parts_of(best) <= parts_of(axis) { continue }
    if counts(axis) { least = axis }
  }

  least
}

spec fn has_three_distinct(axes: [Axis]) -> Bool {
  any a in axes, b in axes, c in axes {
    are_distinct(a, b) and are_distinct(a, c) and are_distinct(b, c)
  }
}

spec fn are_repeats_of_two(axes: [Axis]) -> Bool {
  any a in axes, b in axes {
    every axis in axes { not are_distinct(a, axis) or not are_distinct(b, axis) }
  }
}

// Whether the sine of the angle between them is over 1e-12.
spec fn are_distinct(a: Axis, b: Axis) -> Bool {
  a.direction.vector().cross(b.direction.vector()).length_squared() > 1e-24
}

proof fn repeats_itself(axis: Axis) { claim not are_distinct(axis, axis) }
