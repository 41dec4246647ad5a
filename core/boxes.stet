// Boxes on the ground, each around all that some part of the picture sees.

import masks { bitmask_x16 }
import ./car { Car }
import ./ground { Ground, Run }
import ./lanes { Lanes, greater, lanes, lesser }
import ./strokes { max_widening }
import ./style { Style }

// In meters, and as a share of a box's size. It's well over the rounding errors in a box and in a
// distance to a line.
const margin: F32 = 0.001

// It's measured from below the camera, as a `Run` is. The default is around nothing.
pub data Bounds {
  left: F32 = F32.infinity(),
  right: F32 = -F32.infinity(),
  near: F32 = F32.infinity(),
  far: F32 = -F32.infinity(),
}

pub inline fn Bounds.around(runs: [Run]) -> Bounds {
  var low = Run { right: [F32.infinity(); lanes], behind: [F32.infinity(); lanes] }
  var high = Run { right: [-F32.infinity(); lanes], behind: [-F32.infinity(); lanes] }
  for run in runs {
    for k in 0..lanes {
      low.right[k] = lesser(run.right[k], low.right[k])
      low.behind[k] = lesser(run.behind[k], low.behind[k])
      high.right[k] = greater(run.right[k], high.right[k])
      high.behind[k] = greater(run.behind[k], high.behind[k])
    }
  }

  var bounds = Bounds {}
  for k in 0..lanes {
    bounds = bounds.union(Bounds {
      left: low.right[k],
      right: high.right[k],
      near: low.behind[k],
      far: high.behind[k],
    })
  }

  bounds
}

pub fn Bounds.is_empty(self) -> Bool { @left > @right }

pub inline fn Bounds.union(self, other: Bounds) -> Bounds {
  Bounds {
    left: lesser(@left, other.left),
    right: greater(@right, other.right),
    near: lesser(@near, other.near),
    far: greater(@far, other.far),
  }
}

pub type Disk { right: F32, behind: F32, radius: F32 }

// The ground that can be marked, for any steering. The rear axle's middle ends up no farther from
// its start than it has traveled, and takes the bumper with it.
pub fn markable_ground(car: Car, style: Style, ground: Ground) -> Disk {
  (right, behind) = (-ground.foot.right, -ground.foot.behind - car.rear_overhang)
  radius = style.reach() + car.rear_overhang.hypot(car.width / 2.0) + style.line_width / 2.0

  // A widened line also marks pixels that see past that. By the law of sines, what one sees is past
  // it by at most this share of its distance from the camera. By the horizon, there's no limit.
  height = ground.camera_height()
  to_center = right.hypot(behind) + height
  share = max_widening * ground.pixel_angle * (to_center + radius) / height
  widened = if share < 1.0 { (radius + share * to_center) / (1.0 - share) } else { F64.infinity() }
  Disk { right: F32(right), behind: F32(behind), radius: F32(widened) + margin }
}

pub inline fn Disk.has_any(self, runs: [Run]) -> Bool {
  var inside: u16 = 0
  for run in runs {
    inside |= bitmask_x16(k => {
      (x, y) = (run.right[k] - @right, run.behind[k] - @behind)
      x * x + y * y <= @radius * @radius
    })
  }

  inside != 0
}

// None of it is farther than this from the point below the camera.
pub fn Disk.range(self) -> F32 { @right.hypot(@behind) + @radius }

// A vector of boxes. One that's around nothing has a NaN for its center.
pub data Boxes {
  right: Lanes = [F32.nan(); lanes],
  behind: Lanes = [F32.nan(); lanes],
  half_width: Lanes = [0.0; lanes],
  half_depth: Lanes = [0.0; lanes],
}

pub fn Boxes.set(edit self, lane: Int, bounds: Bounds) {
  require 0 <= lane < lanes

  @right[lane] = (bounds.left + bounds.right) / 2.0
  @behind[lane] = (bounds.near + bounds.far) / 2.0
  @half_width[lane] = (bounds.right - bounds.left) * (0.5 + margin) + margin
  @half_depth[lane] = (bounds.far - bounds.near) * (0.5 + margin) + margin
}
