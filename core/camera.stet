// Where the camera is and which way it looks, and where a point on the ground is in its picture.

import vectors { Vec2, Vec3, vec2, vec3 }
import ./car { Car, GroundPoint }
import ./lens { Lens, check_lens }
import ./rays { RayTable, max_steps }
import ./settings { BadSetting, check_length, check_range, is_length, max_length }

// Positions are in meters from the ground below the middle of the bumper's rear edge.
pub data Mount {
  height: F64,
  behind: F64 = 0.0,  // Negative if the bumper sticks out past the camera.
  right: F64 = 0.0,
  pitch_degrees: F64,       // Down from level.
  yaw_degrees: F64 = 0.0,   // From straight back, toward the driver's right.
  roll_degrees: F64 = 0.0,  // Clockwise, to someone who looks the way that the camera does.
}

// In meters. A higher camera has most likely been given in centimeters.
const max_mount_height = 10.0

internal const max_side = 16_384

// A picture's width or height that `Overlay.new` accepts.
pub type Side = Int where 1 <= it <= max_side

pub data Camera {
  width: Int,  // In pixels.
  height: Int,
  is_mirrored: Bool,  // True if the driver's right is on the picture's right, as in a mirror.
  lens: Lens,         // Measured in the picture as it's given, after any mirroring.
  mount: Mount,
}

// The middle of the top left pixel is (0, 0).
internal data PicturePoint { x: F64, y: F64 }

// The picture's x and y directions and the lens's axis, each as (right, behind, up).
internal data Axes { across: Vec3<F64>, down: Vec3<F64>, ahead: Vec3<F64> }

// Whether `check_mount` accepts it.
pub spec fn Mount.is_valid(self, car: Car) -> Bool { @is_drawable(car) and @height <= 10.0 }

// What the proofs about the ground need. They hold even for a camera that's refused as too high.
pub spec fn Mount.is_drawable(self, car: Car) -> Bool {
  is_length(@height)
    and @behind.abs() <= max_length
    and -car.width / 2.0 <= @right <= car.width / 2.0
    and @pitch_degrees.abs() <= 360.0
    and @yaw_degrees.abs() <= 360.0
    and @roll_degrees.abs() <= 360.0
    and (@behind >= 0.0 or @height > car.bumper_height)
}

// Returns the lens's table of rays, since the last check is that one can be made.
pub fn check_camera(camera: Camera, car: Car) -> RayTable {
  claim if succeeds { identical(RayTable.new(camera.lens), result) }
  claim if succeeds and car.is_valid() { camera.mount.is_valid(car) }
  claim if succeeds {
    Side.of(camera.width) is not none and Side.of(camera.height) is not none
  }

  // The size comes first, since the lens is checked against it.
  check_side("camera.width", camera.width)
  check_side("camera.height", camera.height)

  check_lens(camera.lens, camera.width, camera.height)
  check_mount(camera.mount, car)
  RayTable.new(camera.lens) else fail BadSetting {
    name: "lens.curve",
    rule: "smooth enough to interpolate in {max_steps} steps",
  }
}

fn check_mount(mount: Mount, car: Car) {
  claim if car.is_valid() { succeeds == mount.is_valid(car) }

  check_length("mount.height", mount.height, max_mount_height)
  check_range("mount.behind", mount.behind, -max_length, max_length)
  check_range("mount.right", mount.right, -car.width / 2.0, car.width / 2.0)
  check_range("mount.pitch_degrees", mount.pitch_degrees, -360.0, 360.0)
  check_range("mount.yaw_degrees", mount.yaw_degrees, -360.0, 360.0)
  check_range("mount.roll_degrees", mount.roll_degrees, -360.0, 360.0)

  if mount.behind < 0.0 and mount.height <= car.bumper_height {
    fail BadSetting { name: "mount", rule: "above the bumper or behind it, and not inside it" }
  }
}

fn check_side(name: Str, pixels: Int) {
  if Side.of(pixels) is none { fail BadSetting { name, rule: "from 1 to {max_side}" } }
}

// From the camera to a point, as (right, behind, up).
internal fn Mount.ray_to(self, point: GroundPoint) -> Vec3<F64> {
  vec3(point.right - @right, point.behind - @behind, -@height)
}

internal fn Camera.axes(self) -> Axes {
  pitch = @mount.pitch_degrees.to_radians()
  yaw = @mount.yaw_degrees.to_radians()
  roll = @mount.roll_degrees.to_radians()

  // The camera looks backward, so its right is the driver's left.
  level_across = vec3(-yaw.cos(), yaw.sin(), 0.0)
  level_down = vec3(-yaw.sin() * pitch.sin(), -yaw.cos() * pitch.sin(), -pitch.cos())
  across = level_across.scale(roll.cos()) + level_down.scale(roll.sin())

  Axes {
    across: if @is_mirrored { -across } else { across },
    down: level_down.scale(roll.cos()) - level_across.scale(roll.sin()),
    ahead: vec3(yaw.sin() * pitch.cos(), yaw.cos() * pitch.cos(), -pitch.sin()),
  }
}

// Returns none if the point falls outside the picture or the lens's circle. It takes no account of
// the bumper. `axes` is `@axes()`, which is too slow to work out for each point.
internal fn Camera.project(self, axes: Axes, point: GroundPoint) -> PicturePoint? {
  (found, angle) = @place(axes, point)
  is_in_picture = -0.5 <= found.x <= F64(@width) - 0.5 and -0.5 <= found.y <= F64(@height) - 0.5
  if angle <= @lens.widest_angle() and is_in_picture { found } else { none }
}

// Returns where a point falls even if it's out of view, and its angle from the lens's axis.
internal fn Camera.place(self, axes: Axes, point: GroundPoint) -> (PicturePoint, F64) {
  Bearing { offset, scale, angle } = @bearing_of(axes, point)
  x = @lens.center_x + @lens.focal_x * offset.x * scale
  y = @lens.center_y + @lens.focal_y * offset.y * scale
  (PicturePoint { x, y }, angle)
}

// How a point lies from the lens's axis. `offset` is in meters across and down the picture, and the
// point falls `scale` times that many focal lengths from the center.
internal data Bearing { offset: Vec2<F64>, scale: F64, angle: F64 }

internal inline fn Camera.bearing_of(self, axes: Axes, point: GroundPoint) -> Bearing {
  ray = @mount.ray_to(point)
  across = ray.dot(axes.across)
  down = ray.dot(axes.down)
  off_axis = (across * across + down * down).sqrt()
  angle = off_axis.atan2(ray.dot(axes.ahead))
  scale = if off_axis > 0.0 { @lens.extended_radius_at(angle) / off_axis } else { 0.0 }
  Bearing { offset: vec2(across, down), scale, angle }
}
