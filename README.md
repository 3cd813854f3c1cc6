# directions
A Stet package that draws random directions, headless axes and rotations in three dimensions, evenly or clustered around a preferred one. It gives their densities, and fits a center and a concentration to observations.

Add it to your project with `stet add PATH/TO/THIS/FOLDER geo/directions`, and then:

```stet
import random
import geo/directions { Direction, Fisher, Region, RotationFisher }

fn main() {
  var rng = random.new(7)

  // 100 rays, spread evenly within 0.3 radians of straight up.
  cone = Region.cone(Direction(0.0, 0.0, 1.0), 0.3)
  rays = cone.draws(edit rng, 100)
  Console.print("{rays[0]} has a density of {cone.density(rays[0])}")

  // Fit a cluster to observations, and draw another like them.
  seen = [Direction(1.0, 0.1, 0.0), Direction(1.0, -0.1, 0.1), Direction(0.9, 0.0, -0.2)]
  cluster = Fisher.fit(seen) catch problem {
    Console.print("{problem}")
    return
  }
  Console.print("{cluster.draw(edit rng)} is near {cluster.center()}")

  // Turn a ray by a rotation that favors no orientation.
  turn = RotationFisher.even().draw(edit rng)
  Console.print("{turn.rotate(rays[0])}")
}
```

demo/main.stet has a job each from graphics, geology and robotics.

## Distributions
Each has `draw(edit rng)`, `draws(edit rng, count)` and `density(value)`, and all but Region have `log_density(value)`. Angles are in radians. Below, k is the concentration and t is the angle from the center.

| Make one with | It draws | Its density goes as | Fit one with |
|-|-|-|-|
| `Region.sphere()` | directions, anywhere | 1 | |
| `Region.cone(center, max_angle)` | directions in a cone | 1 | |
| `Region.band(pole, min_angle, max_angle)` | directions between two angles from a pole | 1 | |
| `Fisher(center, k)` | directions, by von Mises-Fisher | exp(k cos t) | `Fisher.fit` |
| `Fisher(center, k, max_angle)` | the same, inside a cone around the center | exp(k cos t) | |
| `Watson.even()` | axes, anywhere | 1 | |
| `Watson(center, k)`, k > 0 | axes near the center | exp(k cos² t) | `Watson.fit_cluster` |
| `Watson(center, k)`, k < 0 | axes in a girdle, at right angles to the center | exp(k cos² t) | `Watson.fit_girdle` |
| `RotationFisher.even()` | rotations, anywhere | 1 | |
| `RotationFisher(center, k)` | rotations near the center | exp(k cos t) | `RotationFisher.fit` |

- **Densities** add up to 1 over 4π steradians for directions, 2π steradians for axes, and 8π² cubic radians for rotations.
- **Your own numbers.** For stratified or quasi-random sampling, `region.at(u, v)`, `fisher.at(u, v)` and `Rotation.even_at(u, v, w)` take numbers from 0 to 1 in place of a generator. A number outside that range panics.
- **Fits** are by maximum likelihood, which overestimates the concentration of a small sample. They fail with `:no_preferred_direction` if the observations cancel out, `:no_spread` if the concentration would be infinite, and `:no_observations` for an empty list.
- **Limits** come from the precision of an F64. A concentration's size is at most 1e30, and a band is at least 1e-12 radians wide. A cone may be as narrow as 0. Bad settings fail with an `InputProblem`.

## Values
| Type | Make one with | Use it by |
|-|-|-|
| `Direction` | `Direction(x, y, z)`, of any length but 0, or `from_angles(polar, azimuth)` | `x`, `y`, `z`, `vector()`, `opposite()`, `dot`, `angle_to` |
| `Axis` | `Axis(x, y, z)` or `along(direction)` | `direction`, `angle_to` |
| `Rotation` | `identity()`, `about(direction, angle)`, `from_quaternion(w, x, y, z)` or `from_matrix(rows)` | `w`, `x`, `y`, `z`, `matrix()`, `rotate`, `rotate_vector`, `then`, `inverse()`, `angle_to` |

## What's proved
These hold with rounding included.
- Every direction, axis and rotation quaternion has a squared length within 1e-14 (`unit_tolerance`) of 1.
- A rotation's matrix never mirrors or stretches. Its determinant is within 1e-12 of 1, and its rows are orthonormal to within 1e-12. That `rotate` applies this matrix is only tested.
- `draws` returns exactly the number of draws asked for.
- Every draw from a Region or a Fisher is within the angles that you gave, as `center.angle_to(draw)` measures them. This rule is checked on every draw, and one that rounding put outside is moved back in. The accuracy of `angle_to` is only tested.
- A direction and its opposite give equal axes.
- `Fisher.fit` reports no preferred direction whenever the observations' mean is no longer than 1e-12. Working out that mean is only tested.

The proofs cover calls that return. That a vector is near unit length before its last scaling is checked at run time, and only a bug here could make it panic. Watson and RotationFisher draw by rejection, keeping over 40% of tries, in a loop that isn't proved to end.

## What's only tested
- Draws follow their densities, and the densities add up to 1 and agree with textbook formulas, for concentrations from 0 to 1e18.
- Fits recover the distribution that was drawn from, and are likelier than nearby ones. Axes and rotations that cancel out are reported.
- Building, combining and applying rotations, and refusing a matrix that mirrors.
- test/large.stet draws and fits a million of each kind, which takes about two seconds in all.
