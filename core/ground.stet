// Finds the ground point that each pixel sees, a vector of pixels at a time.

import vectors { Vec3 }
import ./bumper { Bumper }
import ./camera { Camera, Side }
import ./car { Car, GroundPoint }
import ./rays { RayTable }

// How many pixels the vector code takes at once.
pub const lanes = 16
pub type Lanes = [F32; lanes]

// The most that a pixel's ray is out by, in radians.
const ray_tolerance = 1e-5

// A ray has to point down by this many radians to count as ground. That's well over its error, so
// the sky is never taken for ground.
const horizon_margin = 1e-4

// The ground that a run of pixels sees. It's measured from below the camera, where an F32 is most
// precise. Both numbers are NaN for a pixel that sees no ground, or is past the end of its row.
pub data Run { right: Lanes, behind: Lanes }

pub inline fn Run.is_ground(self, lane: Int) -> Bool {
  require 0 <= lane < lanes

  not @right[lane].is_nan()
}

pub spec fn sees_ground(row: [Run], x: Int) -> Bool {
  0 <= x < row.size * lanes and not row[x / lanes].right[x % lanes].is_nan()
}

pub type Ground {
  pub readonly width: Side,
  pub readonly height: Side,
  pub readonly foot: GroundPoint,  // The point below the camera.
  runs: List<Run>,                 // Row by row.
}

// What the vector code needs of a camera.
type Optics { across: Vec3<F32>, down: Vec3<F32>, ahead: Vec3<F32>, height: F32, bumper: Bumper }

// The car and the camera must have passed their checks.
pub fn Ground.new(car: Car, camera: Camera) -> Ground {
  lens = camera.lens
  rays = RayTable.new(lens)
  axes = camera.axes()
  optics = Optics {
    across: axes.across.to_f32(),
    down: axes.down.to_f32(),
    ahead: axes.ahead.to_f32(),
    height: F32(camera.mount.height),
    bumper: Bumper.new(car, camera.mount),
  }

  var columns = List.filled(camera.width.ceil_div(lanes), [F32.nan(); lanes])
  for x in 0..camera.width {
    columns[x / lanes][x % lanes] = F32((F64(x) - lens.center_x) / lens.focal_x)
  }

  var runs = List<Run>()
  runs.reserve(columns.size * camera.height)
  for y in 0..camera.height {
    trace_row(optics, rays, columns, F32((F64(y) - lens.center_y) / lens.focal_y), edit runs)
  }

  foot = GroundPoint { right: camera.mount.right, behind: camera.mount.behind }
  Ground { width: camera.width, height: camera.height, foot, runs }
}

pub fn Ground.row(self, y: Int) -> [Run] {
  require 0 <= y < @height

  count = @width.ceil_div(lanes)
  @runs[y * count..(y + 1) * count]
}

// Returns none for a pixel that sees no ground, or isn't in the picture.
pub fn Ground.at(self, x: Int, y: Int) -> GroundPoint? {
  claim (result is not none) == (0 <= x < @width and 0 <= y < @height and sees_ground(@row(y), x))

  if not (0 <= x < @width and 0 <= y < @height) { return none }

  run = @row(y)[x / lanes]
  lane = x % lanes
  if not run.is_ground(lane) { return none }
  GroundPoint {
    right: @foot.right + F64(run.right[lane]),
    behind: @foot.behind + F64(run.behind[lane]),
  }
}

// How many meters of ground a radian of view covers at most, at a point measured from below the
// camera. It grows with the square of the distance, since far ground is seen at a slant.
pub inline fn meters_per_radian(right: F32, behind: F32, height: F32) -> F32 {
  (right * right + behind * behind) * (1.0 / height) + height
}

// The most that a ground position is out by, in meters.
pub inline fn tolerance(right: F32, behind: F32, height: F32) -> F32 {
  ray_tolerance * meters_per_radian(right, behind, height)
}

// `columns` and `v` are the pixels' offsets from the lens's center, in focal lengths.
simd fn trace_row(optics: Optics, rays: RayTable, columns: [Lanes], v: F32, edit runs: List<Run>) {
  last_step = rays.spreads.size - 2
  for u in columns {
    var radius = [F32(0); lanes], position = [F32(0); lanes], step = [i32(0); lanes]
    for k in 0..lanes {
      radius[k] = (u[k] * u[k] + v * v).sqrt()
      position[k] = radius[k] * rays.steps_per_radius

      // A pixel outside the lens's circle reads the table's end, and is thrown away below.
      step[k] = i32(position[k].to_int_clamped(0, last_step))
    }

    var spread = [F32(0); lanes], depth = [F32(0); lanes]
    for k in 0..lanes {
      share = position[k] - F32(step[k])
      spread[k] = interpolate(rays.spreads, step[k], share)
      depth[k] = interpolate(rays.depths, step[k], share)
    }

    var run = Run { right: [0.0; lanes], behind: [0.0; lanes] }
    for k in 0..lanes {
      ray = optics.across.scale(u[k] * spread[k])
        + optics.down.scale(v * spread[k])
        + optics.ahead.scale(depth[k])
      length = optics.height / -ray.z
      right = ray.x * length
      behind = ray.y * length
      is_hidden = optics.bumper.hides(right, behind, tolerance(right, behind, optics.height))
      is_ground = (radius[k] <= rays.max_radius) & (ray.z < -horizon_margin) & (not is_hidden)
      run.right[k] = if is_ground { right } else { F32.nan() }
      run.behind[k] = if is_ground { behind } else { F32.nan() }
    }

    runs.push(run)
  }
}

inline fn interpolate(values: [F32], step: Int, share: F32) -> F32 {
  values[step] + (values[step + 1] - values[step]) * share
}
