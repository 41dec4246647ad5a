// Estimates whether points of the path are in view, for a vector of poses at a time.
//
// It works in F32, with a bound on each error. A verdict is either the one that the exact check
// would give, or is marked as in doubt. A NaN or an overflow leaves it in doubt.

import masks { bitmask_x16 }
import math { pi }
import vectors { Vec3, vec2, vec3 }
import ./bumper { Bumper }
import ./camera { Camera, Mount }
import ./car { Car }
import ./ground { tolerance }
import ./lanes { Lanes, greater, lanes, lesser }
import ./path { Pose }
import ./rectangle { Rectangle }
import ./view { View }

// A verdict is one of these, or 0 for a point that's in view.
pub const behind_bumper_bit: u32 = 1
pub const outside_picture_bit: u32 = 2
pub const in_doubt_bit: u32 = 1 << 31

// In radians. It covers `arctangent`'s error, and the rounding of an angle and its radius.
const angle_error: F32 = 3e-5

// The bumper's poses, measured from below the camera.
pub data Poses {
  right: Lanes = [0.0; lanes],
  behind: Lanes = [0.0; lanes],
  cos: Lanes = [0.0; lanes],
  sin: Lanes = [0.0; lanes],
}

pub fn Poses.set(edit self, lane: Int, pose: Pose, mount: Mount) {
  require 0 <= lane < lanes

  @right[lane] = F32(pose.bumper.right - mount.right)
  @behind[lane] = F32(pose.bumper.behind - mount.behind)
  @cos[lane] = F32(pose.cos)
  @sin[lane] = F32(pose.sin)
}

// The picture's or a panel's two edges along one axis, in focal lengths from the lens's center.
// `error` is how far the exact check's own rounding can move them.
type Edges { low: F32, high: F32, error: F32 }

// It's negative outside the edges.
inline fn Edges.clearance(self, at: F32) -> F32 { lesser(at - @low, @high - at) }

type Borders { columns: Edges, rows: Edges }

fn Borders.new(edges: Rectangle, camera: Camera) -> Borders {
  size = vec2(F64(camera.width), F64(camera.height))
  error = (camera.lens.center().abs() + size).scale(1e-15).over(camera.lens.focal()).to_f32()
  (low, high) = (edges.low.to_f32(), edges.high.to_f32())
  Borders {
    columns: Edges { low: low.x, high: high.x, error: error.x },
    rows: Edges { low: low.y, high: high.y, error: error.y },
  }
}

// Where a ray falls, in focal lengths from the lens's center, and the most that it's out by.
type Spot { across: F32, down: F32, slack: F32 }

// The verdict on a point that would be in view but for this panel.
inline fn Borders.judge(self, spot: Spot) -> u32 {
  depth = lesser(@columns.clearance(spot.across), @rows.clearance(spot.down))
  slack = spot.slack + @columns.error + @rows.error
  if depth > slack { outside_picture_bit } else if depth < -slack { 0 } else { in_doubt_bit }
}

// A `View`'s numbers, rounded to F32 once so that the vector code needn't do it for each check.
pub type Estimator {
  across: Vec3<F32>,
  down: Vec3<F32>,
  ahead: Vec3<F32>,
  height: F32,
  curve: [F32; 4],
  widest_angle: F32,
  slope_limit: F32,
  columns: Edges,
  rows: Edges,
  panels: List<Borders>,
  cone_cos: F32,  // A ray whose cosine with the lens's axis is greater is in the picture.
  half_width: F32,
  edge_behind: F32,  // Where the bumper's edge starts.
  error: F32,        // The most that a point or its ray is out by, in meters.
}

// `reach` is the longest travel that it will be asked about.
pub fn Estimator.new(view: View, car: Car, reach: F64) -> Estimator {
  Camera { lens, mount, .. } = view.camera
  axes = view.axes
  Borders { columns, rows } = Borders.new(view.picture_edges(), view.camera)

  // The cone keeps well inside the nearest edge, and is narrower than a half space.
  radius = min(columns.clearance(0.0) - columns.error, rows.clearance(0.0) - rows.error)
  cone_angle = if radius > 0.0 { 0.99 * min(lens.angle_at(F64(radius)), pi / 2.0) } else { 0.0 }

  // No point is farther than this from the camera.
  extent = reach + 2.0 * car.rear_overhang + car.width + mount.behind.abs() + mount.height
  Estimator {
    across: axes.across.to_f32(),
    down: axes.down.to_f32(),
    ahead: axes.ahead.to_f32(),
    height: F32(mount.height),
    curve: [F32(lens.curve[0]), F32(lens.curve[1]), F32(lens.curve[2]), F32(lens.curve[3])],
    widest_angle: F32(lens.widest_angle()),
    slope_limit: F32(lens.slope_limit()),
    columns,
    rows,
    panels: view.panel_edges.map(edges => Borders.new(edges, view.camera)),
    cone_cos: F32(cone_angle.cos()),
    half_width: F32(car.width / 2.0),
    edge_behind: F32(-mount.behind),
    error: F32(2e-6 * extent),
  }
}

// Whether the whole bumper is in view in every pose, as it is for most of a path. The ground that's
// inside the cone and past the bumper's shadow is convex, so only the corners have to be checked.
pub inline fn Estimator.is_plainly_in_view(self, bumper: Bumper, poses: Poses) -> Bool {
  // A panel may be inside the cone.
  if not @panels.is_empty() { return false }

  shadow = bumper.shadow_length()
  var unclear: u16 = 0
  for offset in [-@half_width, @half_width] {
    unclear |= bitmask_x16(k => {
      right = poses.right[k] + offset * poses.cos[k]
      behind = poses.behind[k] - offset * poses.sin[k]
      ray = vec3(right, behind, -@height)
      is_in_cone = ray.dot(@ahead) > @cone_cos * ray.dot(ray).sqrt() + 2.0 * @error
      is_past_shadow = behind - 2.0 * (tolerance(right, behind, @height) + @error) > shadow
      not (is_in_cone & is_past_shadow)
    })
  }

  unclear == 0
}

// Returns a verdict for each pose, on the point that's `offset` to the right of the bumper's
// middle.
pub inline fn Estimator.judge(self, bumper: Bumper, poses: Poses, offset: F32) -> [u32; lanes] {
  var verdicts = [u32(0); lanes], across = [F32(0); lanes], down = [F32(0); lanes]
  var slacks = [F32(0); lanes]
  for k in 0..lanes {
    right = poses.right[k] + offset * poses.cos[k]
    behind = poses.behind[k] - offset * poses.sin[k]
    (is_inside, is_outside, spot) = @judge_picture(vec3(right, behind, -@height))
    (across[k], down[k], slacks[k]) = (spot.across, spot.down, spot.slack)
    (is_clear, is_hidden) = @judge_bumper(bumper, right, behind)
    verdicts[k] = if is_outside {
      outside_picture_bit
    } else if is_inside & is_hidden {
      behind_bumper_bit
    } else if is_inside & is_clear {
      0
    } else {
      in_doubt_bit
    }
  }

  for panel in @panels {
    for k in 0..lanes {
      verdict = panel.judge(Spot { across: across[k], down: down[k], slack: slacks[k] })
      verdicts[k] = if verdicts[k] == 0 { verdict } else { verdicts[k] }
    }
  }

  verdicts
}

// Says whether the ray is surely inside the picture, whether it's surely outside, and where it is.
inline fn Estimator.judge_picture(self, ray: Vec3<F32>) -> (Bool, Bool, Spot) {
  across = ray.dot(@across)
  down = ray.dot(@down)
  depth = ray.dot(@ahead)
  off_axis = (across * across + down * down).sqrt()
  per_meter = 1.0 / greater(off_axis, depth.abs())
  small = arctangent(lesser(off_axis, depth.abs()) * per_meter)
  acute = if off_axis > depth.abs() { F32(pi / 2.0) - small } else { small }
  angle = if depth < 0.0 { F32(pi) - acute } else { acute }
  angle_slack = angle_error + 2.0 * @error * per_meter

  k = @curve
  seen = lesser(angle, @widest_angle)
  square = seen * seen
  radius = seen * (1.0 + square * (k[0] + square * (k[1] + square * (k[2] + square * k[3]))))
  scale = radius / off_axis
  slack = @slope_limit * angle_slack + 2.0 * @error * scale.abs()
  spot = Spot { across: across * scale, down: down * scale, slack }
  (to_side, side_slack) = (@columns.clearance(spot.across), slack + @columns.error)
  (to_end, end_slack) = (@rows.clearance(spot.down), slack + @rows.error)
  to_rim = @widest_angle - angle
  (
    (to_rim > angle_slack) & (to_side > side_slack) & (to_end > end_slack),
    (to_rim < -angle_slack) | (to_side < -side_slack) | (to_end < -end_slack),
    spot,
  )
}

// Says whether the point is surely clear of the bumper, and whether it's surely hidden by it.
inline fn Estimator.judge_bumper(self, bumper: Bumper, right: F32, behind: F32) -> (Bool, Bool) {
  most_slack = tolerance(right.abs() + @error, behind.abs() + @error, @height)
  least_slack =
    tolerance(greater(right.abs() - @error, 0.0), greater(behind.abs() - @error, 0.0), @height)

  // The exact check has a rule of its own for a point that's level with the bumper's edge. That
  // isn't only at the start, since a tight turn brings a corner back around to there.
  is_off_edge = (behind - @edge_behind).abs() > @error
  (
    is_off_edge & (not bumper.hides(right, behind, most_slack + @error)),
    is_off_edge & bumper.surely_hides(right, behind, least_slack, @error),
  )
}

// For x from 0 to 1, within 0.000012. It's formula 4.4.47 of Abramowitz and Stegun.
inline fn arctangent(x: F32) -> F32 {
  s = x * x
  x * (0.999866 + s * (-0.3302995 + s * (0.180141 + s * (-0.085133 + s * 0.0208351))))
}
