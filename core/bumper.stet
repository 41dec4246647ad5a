// Which ground the bumper hides from the camera.

part proofs/bumper

import ./camera { Mount }
import ./car { Car }
import ./sight { meets_bumper }

// A box as wide as the car, from the ground to the bumper's top, that runs forward without end.
// Distances are from the camera.
pub type Bumper {
  to_left: F32,
  to_right: F32,
  to_rear: F32,
  above_share: F32,  // How much of a ray's way to the ground is higher than the box.
}

pub fn Bumper.new(car: Car, mount: Mount) -> Bumper {
  Bumper {
    to_left: F32(car.width / 2.0 + mount.right),
    to_right: F32(car.width / 2.0 - mount.right),
    to_rear: F32(-mount.behind),
    above_share: F32(max(1.0 - car.bumper_height / mount.height, 0.0)),
  }
}

// The point is measured from the ground below the camera, and may be out by `slack`. It counts as
// hidden if it could be, so that rounding never puts a line on the bumper.
pub inline fn Bumper.hides(self, right: F32, behind: F32, slack: F32) -> Bool {
  to_side = if right > 0.0 { @to_right } else { @to_left }
  sideways = right.abs() - slack
  backward = behind - slack

  // The ray is within the box's height and width between these two shares of its length.
  enters = @above_share
  leaves = if sideways > to_side { to_side / sideways } else { 1.0 }
  (enters <= leaves) & ((enters * backward < @to_rear) | (leaves * backward < @to_rear))
}

// Whether `hides` is true of every point that's within `error` of this one, each way.
pub inline fn Bumper.surely_hides(self, right: F32, behind: F32, slack: F32, error: F32) -> Bool {
  // A point that could be on either side of the camera is judged on the side that hides less.
  side = if right.abs() > error { right } else { @to_left - @to_right }
  @hides((right.abs() + error).copysign(side), behind + error, slack)
}

// It hides no point that's at least this far behind the camera, once the slack is taken off.
pub fn Bumper.shadow_length(self) -> F32 {
  if @to_rear > 0.0 { @to_rear / @above_share } else { @to_rear }
}
