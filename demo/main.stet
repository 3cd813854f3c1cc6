// A tour of the package, with a job each from graphics, geology and robotics.

import directions { Axis, Direction, Fisher, Region, Rotation, RotationFisher, Watson }
import math { pi }
import random { Rng }

fn degrees(radians: F64) -> Text { "{radians.to_degrees().to_fixed(1)} degrees" }

// Estimates the light on level ground from a round lamp overhead, by sending rays only toward it.
fn light_the_ground(edit rng: Rng) {
  up = Direction.plus_z()
  lamp = Region.cone(up, F64.to_radians(30.0))
  rays = lamp.draws(edit rng, 10_000)
  light = math.sum_of(rays, ray => ray.dot(up) / lamp.density(ray)) / F64(rays.size)
  Console.print("Light from the lamp: {light.to_fixed(2)}, and exactly {(pi / 4.0).to_fixed(2)}")
}

fn describe_magnetism(samples: [Direction]) {
  cluster = Fisher.fit(samples) catch problem {
    Console.print("Rock samples: {problem}")
    return
  }

  tilt = degrees(cluster.center().angle_to(Direction.plus_z()))
  Console.print("Rock samples: {tilt} from vertical, concentration {cluster.concentration.round()}")

  report = Fisher.report(samples)
  Console.print(
    "Their alpha 95 is {degrees(report.margin)}, with a chance of {report.chance.to_fixed(3)}"
  )
}

// The fibers in a sheet lie near its plane, and have no heads.
fn find_the_sheet(edit rng: Rng) {
  pole = Axis(0.0, 1.0, 1.0)
  fibers = Watson(pole, -20.0).draws(edit rng, 500)
  found = Watson.fit_girdle(fibers).center
  Console.print("The sheet's plane was found to within {degrees(found.angle_to(pole))}")
}

// Learns how a gripper was held, and proposes more grasps like those.
fn propose_grasps(edit rng: Rng) {
  shown = [
    Rotation.about(Direction(0.0, 0.1, 1.0), 1.5),
    Rotation.about(Direction(0.1, 0.0, 1.0), 1.6),
    Rotation.about(Direction(-0.1, -0.1, 1.0), 1.7),
  ]
  grasps = RotationFisher.fit(shown)
  for grasp in grasps.draws(edit rng, 2) {
    Console.print("Try a grasp {degrees(grasp.angle_to(grasps.center))} from the usual one")
  }
}

fn main() {
  var rng = random.new(2027)
  light_the_ground(edit rng)
  describe_magnetism([
    Direction(0.5, 0.1, 0.9),
    Direction(0.6, -0.1, 0.8),
    Direction(0.4, 0.0, 0.9),
  ])
  describe_magnetism([Direction(0.5, 0.1, 0.9), Direction(-0.5, -0.1, -0.9)])
  find_the_sheet(edit rng)
  propose_grasps(edit rng)
}
