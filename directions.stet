// Draws random directions, headless axes and rotations in three dimensions, evenly or clustered
// around a preferred one, with their densities, fits and reports. All angles are in radians.

pub module

// Importers prove again whatever a guard or a `proved require` depends on, and the proofs about
// rounding are too long for that. So those only support claims, such as `claim never panics`.
must only panic explicitly

import ./src/axis
import ./src/direction
import ./src/fisher
import ./src/matrices
import ./src/numbers
import ./src/problems
import ./src/region
import ./src/rotation
import ./src/rotation_fisher
import ./src/watson

pub type Direction = direction.Direction
pub type Axis = axis.Axis
pub type Rotation = rotation.Rotation
pub type Matrix = matrices.Matrix
pub type Region = region.Region
pub type Fraction = numbers.Fraction
pub type Fisher = fisher.Fisher
pub type Watson = watson.Watson
pub type RotationFisher = rotation_fisher.RotationFisher
pub type DirectionReport = fisher.DirectionReport
pub type AxisReport = watson.AxisReport
pub type RotationReport = rotation_fisher.RotationReport
pub type InputProblem = problems.InputProblem
pub type FitProblem = problems.FitProblem

// The squared length of a direction or of a rotation's quaternion is within this of 1.
pub const unit_tolerance = 1e-14

// Direction and Rotation each claim this figure.
claim unit_tolerance == 1e-14
