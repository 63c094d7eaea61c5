// A part with its place on the vehicle.
import ./geometry { Pose, Tolerance, Vector }
import ./parts { Part }

pub data Placed { part: Frozen<Part>, on_vehicle: Pose }

// Places one of this part's children.
pub fn Placed.mounted(self, child: Frozen<Part>) -> Placed {
  Placed { part: child, on_vehicle: @on_vehicle.times(child.local_pose()) }
}

// Returns the distance from `origin` to the farthest of this part and all that's on it.
fn Placed.longest_arm(self, origin: Vector) -> F64 {
  var arm = (@on_vehicle.at - origin).length()
  for _, child in @part.children { arm = max(arm, @mounted(child).longest_arm(origin)) }
  arm
}

// Returns how far each number of the part's pose may be rounded, so that the part and all that's on
// it stay within the tolerance. A long arm magnifies an error in direction, so it needs finer
// angles.
pub fn Placed.slack(self, tolerance: Tolerance) -> Tolerance {
  arm = @longest_arm(@on_vehicle.at)
  is_long = arm * tolerance.angle > tolerance.distance
  angle = if is_long { tolerance.distance / arm } else { tolerance.angle }

  // All the numbers' errors together come to less than seven times the slack of one.
  Tolerance { distance: tolerance.distance / 10.0, angle: angle / 10.0 }
}
