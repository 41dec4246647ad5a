// Finds the ground point that each pixel sees, a vector of pixels at a time.

part proofs/ground

import vectors { Vec3 }
import cpu/simd
import ./bumper { Bumper, hides_what_it_meets }
import ./camera { Camera, Mount, Side }
import ./car { Car, GroundPoint }
import ./lanes { Lanes, lanes }
import ./lens { Lens }
import ./panels { Panel, is_under_panel }
import ./rays { RayTable, max_steps }
import ./sight { landing, meets_bumper, sees_point }

// The most that a pixel's ray is out by, in radians.
const ray_tolerance = 1e-5

// The proof of the tolerance starts from this limit on each of a ray's three parts, and the tests
// check that the lens's table keeps to it.
const max_ray_error = 4e-6

// A ray has to point down by this many radians to count as ground. That's well over its error, so
// the sky is never taken for ground.
const horizon_margin = 1e-4

// The ground that a run of pixels sees. It's measured from below the camera, where an F32 is most
// precise. Both numbers are NaN for a pixel that sees no ground, or is past the end of its row.
pub data Run { right: Lanes, behind: Lanes }

pub inline fn Run.no_ground() -> Run {
  Run { right: [F32.nan(); lanes], behind: [F32.nan(); lanes] }
}

pub inline fn Run.is_ground(self, lane: Int) -> Bool {
  require 0 <= lane < lanes

  not @right[lane].is_nan()
}

// All that's needed to work out what any pixel sees.
pub type Ground {
  pub readonly width: Side,
  pub readonly height: Side,
  pub readonly foot: GroundPoint,  // The point below the camera.

  // The most radians that a ray turns from one pixel to the next, counting the error in each.
  pub readonly pixel_angle: F64,
  optics: Optics,
  rays: RayTable,

  // The pixels' offsets from the lens's center, in focal lengths. Any past the picture's right edge
  // are NaN.
  columns: List<Lanes>,
  rows: List<F32>,

  // A pixel that's under one of these sees no ground, which is what keeps it from being drawn on.
  pub readonly panels: List<Panel>,
} where columns.size == (width + lanes - 1) / lanes and rows.size == height
  claim every x in @width..@columns.size * lanes { @columns[x / lanes][x % lanes].is_nan() }

// What the vector code needs of a camera.
type Optics { across: Vec3<F32>, down: Vec3<F32>, ahead: Vec3<F32>, height: F32, bumper: Bumper }

pub spec fn Ground.is_for(self, car: Car, camera: Camera) -> Bool {
  mount = camera.mount
  @width == camera.width
    and @height == camera.height
    and identical(@foot, GroundPoint { right: mount.right, behind: mount.behind })
    and identical(@optics.height, F32(mount.height))
    and identical(@optics.bumper, Bumper.new(car, mount))
}

// Whether the lens's table gives this unit vector for a pixel, to within its error.
pub spec fn Ground.looks_along(self, x: Int, y: Int, exact: Vec3<F64>) -> Bool {
  if not (0 <= x < @width and 0 <= y < @height) { return false }

  (u, v) = (@columns[x / lanes][x % lanes], @rows[y])
  is_near_ray(@ray(u, v, (u * u + v * v).sqrt()), exact)
}

spec fn is_near_ray(ray: Vec3<F32>, exact: Vec3<F64>) -> Bool {
  exact.x.abs() <= 1.001
    and exact.y.abs() <= 1.001
    and exact.z.abs() <= 1.001
    and (exact.x * exact.x + exact.y * exact.y + exact.z * exact.z - 1.0).abs() <= 1e-9
    and (F64(ray.x) - exact.x).abs() <= max_ray_error
    and (F64(ray.y) - exact.y).abs() <= max_ray_error
    and (F64(ray.z) - exact.z).abs() <= max_ray_error
}

// The car and the camera must have passed their checks, and `rays` is the lens's table.
pub fn Ground.new(car: Car, camera: Camera, take rays: RayTable, panels: [Panel]) -> Ground {
  require Side.of(camera.width) is not none, Side.of(camera.height) is not none

  claim result.is_for(car, camera) and result.panels == panels

  lens = camera.lens
  axes = camera.axes()
  optics = Optics {
    across: axes.across.to_f32(),
    down: axes.down.to_f32(),
    ahead: axes.ahead.to_f32(),
    height: F32(camera.mount.height),
    bumper: Bumper.new(car, camera.mount),
  }

  Ground {
    width: camera.width,
    height: camera.height,
    foot: GroundPoint { right: camera.mount.right, behind: camera.mount.behind },
    pixel_angle: F64(rays.max_turn) / min(lens.focal_x, lens.focal_y) + 2.0 * ray_tolerance,
    optics,
    rays,
    columns: columns_of(lens, camera.width),
    rows: List.filled_by(camera.height, y => F32((F64(y) - lens.center_y) / lens.focal_y)),
    panels,
  }
}

fn columns_of(lens: Lens, width: Side) -> List<Lanes> {
  claim result.size == (width + lanes - 1) / lanes
  claim every x in width..result.size * lanes { result[x / lanes][x % lanes].is_nan() }

  var columns = List.filled(width.ceil_div(lanes), [F32.nan(); lanes])
  for x in 0..width {
    columns[x / lanes][x % lanes] = F32((F64(x) - lens.center_x) / lens.focal_x)
  }

  columns
}

pub fn Ground.camera_height(self) -> F64 { F64(@optics.height) }

// What a pixel sees, as one lane of a `Run`. The plain code and the vector code both claim this.
pub spec fn Ground.lane_at(self, x: Int, y: Int) -> (F32, F32) {
  opaque

  if is_under_panel(@panels, x, y) { (F32.nan(), F32.nan()) } else { @bare_lane_at(x, y) }
}

// What it would see if there were no panels.
spec fn Ground.bare_lane_at(self, x: Int, y: Int) -> (F32, F32) {
  opaque

  if not (0 <= x < @width and 0 <= y < @height) { return (F32.nan(), F32.nan()) }
  @trace(@columns[x / lanes][x % lanes], @rows[y])
}

pub spec fn Ground.sees(self, x: Int, y: Int) -> Bool {
  claim if result {
    0 <= x < @width and 0 <= y < @height and not is_under_panel(@panels, x, y)
  }

  not @lane_at(x, y).0.is_nan()
}

// What's seen from the pixel (left, y) on.
pub spec fn Ground.run_at(self, left: Int, y: Int) -> Run {
  opaque

  claim every k in 0..lanes {
    identical((result.right[k], result.behind[k]), @lane_at(left + k, y))
  }

  var run = Run.no_ground()
  for k in 0..lanes { (run.right[k], run.behind[k]) = @lane_at(left + k, y) }
  run
}

// Whether a run has what would be seen from (left, y) on, if there were just these panels.
spec fn Ground.is_run_under(self, panels: [Panel], left: Int, y: Int, run: Run) -> Bool {
  every k in 0..lanes {
    identical(
      (run.right[k], run.behind[k]),
      if is_under_panel(panels, left + k, y) {
        (F32.nan(), F32.nan())
      } else {
        @bare_lane_at(left + k, y)
      },
    )
  }
}

// Whether a run has lost the ground that a panel covers, and no other.
spec fn has_blanked(panel: Panel, left: Int, y: Int, before: Run, after: Run) -> Bool {
  every k in 0..lanes {
    is_covered = panel.covers(left + k, y)
    identical(after.right[k], if is_covered { F32.nan() } else { before.right[k] })
      and identical(after.behind[k], if is_covered { F32.nan() } else { before.behind[k] })
  }
}

// Returns none for a pixel that sees no ground, or isn't in the picture.
pub fn Ground.at(self, x: Int, y: Int) -> GroundPoint? {
  claim (result is not none) == @sees(x, y)
  claim if result is some(point) {
    identical(point.right, @foot.right + F64(@lane_at(x, y).0))
      and identical(point.behind, @foot.behind + F64(@lane_at(x, y).1))
  }

  if not (0 <= x < @width and 0 <= y < @height) { return none }
  if @panels.any(panel => panel.has_column(x) and panel.has_row(y)) { return none }

  (right, behind) = @trace(@column(x), @rows[y])
  if right.is_nan() { return none }
  GroundPoint { right: @foot.right + F64(right), behind: @foot.behind + F64(behind) }
}

// Returns false only if no pixel of a rectangle sees ground within `range` meters of the camera's
// foot. It goes by the middle's ray, and how far the others can be from it.
pub fn Ground.may_see(self, left: Size, top: Size, width: Size, height: Size, range: F32) -> Bool {
  require left < @width, top < @height, width > 0, height > 0

  (u1, u2) = (@column(left), @column(min(left + width, @width) - 1))
  (v1, v2) = (@rows[top], @rows[min(top + height, @height) - 1])
  (u, v) = ((u1 + u2) / 2.0, (v1 + v2) / 2.0)
  radius = u.hypot(v)

  // A pixel outside the lens's circle is moved to its rim, which takes it no farther from the rest.
  inward = min(@rays.max_radius / radius, 1.0)
  ray = @ray(u * inward, v * inward, radius * inward)
  play = @rays.max_turn * (u2 - u1).hypot(v2 - v1) / 2.0 + 100.0 * ray_tolerance
  least_dip = @optics.height / range.hypot(@optics.height)
  not (-ray.z + play < least_dip)
}

fn Ground.column(self, x: Size) -> F32 {
  require x < @width

  @columns[x / lanes][x % lanes]
}

// Fills `runs` with what's seen from the run that starts at (left, top), and those below it.
pub simd fn Ground.trace_runs(self, left: Size, top: Size, edit runs: [Run]) {
  require left % lanes == 0

  claim every row, run in runs { identical(run, @run_at(left, top + row)) }

  simd.enable_gathers()
  for row, edit run in runs {
    if left >= @width or top + row >= @height {
      run = Run.no_ground()

      prove @is_run_under([], left, top + row, run)
      continue
    }

    (u, v) = (@columns[left / lanes], @rows[top + row])
    var right = [F32(0); lanes], behind = [F32(0); lanes]
    for k in 0..lanes {
      (right[k], behind[k]) = @trace(u[k], v)
      prove identical((right[k], behind[k]), @bare_lane_at(left + k, top + row)) by {
        prove identical(u[k], @columns[(left + k) / lanes][(left + k) % lanes])
      }
    }

    run = Run { right, behind }
  }

  // This is a pass of its own, so that the one above is no slower for a picture with no panels.
  for _done, panel in @panels {
    invariant every row, run in runs { @is_run_under(@panels[.._done], left, top + row, run) }

    blank_under_panel(panel, left, top, edit runs)
  }
}

// Takes away the ground that a panel covers, in the run at (left, top) and those below it.
inline fn blank_under_panel(panel: Panel, left: Size, top: Size, edit runs: [Run]) {
  claim every row, before in old runs { has_blanked(panel, left, top + row, before, runs[row]) }

  // The lanes that it covers, in numbers that are narrow enough for a vector to compare.
  start = i128(panel.left) - left
  (first, end) = (i32(start.clamp(0, lanes)), i32((start + panel.width).clamp(0, lanes)))
  if first >= end { return }

  for row, edit run in runs {
    if panel.has_row(top + row) {
      run = Run { right: blanked(run.right, first, end), behind: blanked(run.behind, first, end) }
    }
  }
}

inline fn blanked(values: Lanes, first: i32, end: i32) -> Lanes {
  claim every k in 0..lanes {
    identical(result[k], if first <= k < end { F32.nan() } else { values[k] })
  }

  var kept = values
  for k in 0..lanes {
    kept[k] = if (first <= i32(k)) & (i32(k) < end) { F32.nan() } else { values[k] }
  }

  kept
}

// How many meters of ground a radian of view covers at most, at a point measured from below the
// camera. It grows with the square of the distance, since far ground is seen at a slant.
pub inline fn meters_per_radian(right: F32, behind: F32, height: F32) -> F32 {
  (right * right + behind * behind) * (1.0 / height) + height
}

// The most that a ground position is out by, in meters.
pub inline fn tolerance(right: F32, behind: F32, height: F32) -> F32 {
  ray_tolerance * meters_per_radian(right, behind, height)
}

// Returns one lane of a `Run`, for the pixel that's (u, v) focal lengths from the lens's center.
inline fn Ground.trace(self, u: F32, v: F32) -> (F32, F32) {
  claim if u.is_nan() { result.0.is_nan() and result.1.is_nan() }

  radius = (u * u + v * v).sqrt()
  ray = @ray(u, v, radius)
  Optics { height, bumper, .. } = @optics
  length = height / -ray.z
  right = ray.x * length
  behind = ray.y * length
  is_hidden = bumper.hides(right, behind, tolerance(right, behind, height))
  is_ground = (radius <= @rays.max_radius) & (ray.z < -horizon_margin) & (not is_hidden)
  (if is_ground { right } else { F32.nan() }, if is_ground { behind } else { F32.nan() })
}

inline fn Ground.ray(self, u: F32, v: F32, radius: F32) -> Vec3<F32> {
  position = radius * @rays.steps_per_radius

  // A pixel outside the lens's circle reads the table's end, and has no use for its ray.
  step = min(i32(position.to_int_clamped(0, max_steps)), i32(@rays.spreads.size - 2))
  share = position - F32(step)
  spread = interpolate(@rays.spreads, step, share)
  depth = interpolate(@rays.depths, step, share)

  @optics.across.scale(u * spread) + @optics.down.scale(v * spread) + @optics.ahead.scale(depth)
}

inline fn interpolate(values: [F32], step: Int, share: F32) -> F32 {
  values[step] + (values[step + 1] - values[step]) * share
}
