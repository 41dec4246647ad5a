// Proves that rounding never takes the sky or the bumper for ground, and keeps to the tolerance.
//
// Every error is measured against the slant, which is the camera's height over the square of the
// ray's dip. That's the d * d / h of the tolerance.

part of ground

pub proof fn point_is_seen(
  ground: Ground,
  car: Car,
  camera: Camera,
  x: Int,
  y: Int,
  exact: Vec3<F64>,
  point: GroundPoint,
) {
  require car.is_valid(), camera.mount.is_drawable(car), ground.is_for(car, camera)
  require ground.looks_along(x, y, exact), ground.sees(x, y)
  require identical(point.right, ground.foot.right + F64(ground.lane_at(x, y).0))
  require identical(point.behind, ground.foot.behind + F64(ground.lane_at(x, y).1))
  claim sees_point(car, camera.mount, exact, point)

  mount = camera.mount
  (u, v) = (ground.columns[x / lanes][x % lanes], ground.rows[y])
  ray = ground.ray(u, v, (u * u + v * v).sqrt())
  (right, behind) = (rough_landing(mount, ray.x, ray.z), rough_landing(mount, ray.y, ray.z))
  slack = tolerance(right, behind, F32(mount.height))
  prove ray.z < -horizon_margin and not Bumper.new(car, mount).hides(right, behind, slack)
  ray_is_seen(car, mount, ray, exact, point)
}

spec fn rough_landing(mount: Mount, level: F32, up: F32) -> F32 {
  level * (F32(mount.height) / -up)
}

proof fn ray_is_seen(car: Car, mount: Mount, ray: Vec3<F32>, exact: Vec3<F64>, point: GroundPoint) {
  spec right = rough_landing(mount, ray.x, ray.z)
  spec behind = rough_landing(mount, ray.y, ray.z)
  spec slack = tolerance(right, behind, F32(mount.height))

  require car.is_valid(), mount.is_drawable(car), is_near_ray(ray, exact), ray.z < -horizon_margin
  require not Bumper.new(car, mount).hides(right, behind, slack)
  require identical(point.right, mount.right + F64(right)),
    identical(point.behind, mount.behind + F64(behind))

  claim sees_point(car, mount, exact, point)

  (exact_right, exact_behind) = (landing(mount, exact.x, exact.z), landing(mount, exact.y, exact.z))
  slant = mount.height / (exact.z * exact.z)
  prove -1.001 <= exact.z <= -0.95e-4
  lands_near(mount, exact.x, exact.z, ray.x, ray.z)
  lands_near(mount, exact.y, exact.z, ray.y, ray.z)
  slant_is_known(mount, exact)
  slack_is_enough(mount.height, slant, exact_right, exact_behind, right, behind)
  within_tolerance(mount, slant, exact_right, exact_behind, right, behind)
  prove 0.00099 <= slant <= 1.2e10
  slack_covers(slant, exact_right, right, slack)
  slack_covers(slant, exact_behind, behind, slack)
  prove every share: F64 {
    not meets_bumper(car, mount, exact_right, exact_behind, share)
  } by {
    if meets_bumper(car, mount, exact_right, exact_behind, share) {
      hides_what_it_meets(car, mount, exact_right, exact_behind, share, right, behind, slack)
    }
  }
}

spec fn is_near(rough: F32, exact: F64, slant: F64) -> Bool {
  rough.abs() <= 2e6
    and exact.abs() <= 2e6
    and (F64(rough) - exact).abs() <= 6.5e-6 * slant
    and exact.abs() <= 0.51 * slant
}

proof fn lands_near(mount: Mount, level: F64, up: F64, x: F32, z: F32) {
  spec h = mount.height

  require 0.001 <= h <= 100.0,
    level.abs() <= 1.001,
    up.abs() <= 1.001,
    level * level + up * up <= 1.00001
  require (F64(x) - level).abs() <= max_ray_error,
    (F64(z) - up).abs() <= max_ray_error,
    z < -horizon_margin

  claim is_near(rough_landing(mount, x, z), landing(mount, level, up), h / (up * up))

  prove -1.001 <= up <= -0.95e-4 and x.abs() <= 1.01 and z >= -1.01
  prove (level.abs() - 0.7071) * (level.abs() - 0.7071) >= 0.0, (up + 0.7071) * (up + 0.7071) >= 0.0
  prove level.abs() + up.abs() <= 1.42
  prove (level.abs() + up) * (level.abs() + up) >= 0.0
  prove level.abs() * -up <= 0.505
  prove (F64(x) * up - level * F64(z)).abs() <= 5.7e-6
  prove F64(z) * up >= 0.955 * (up * up)
  prove (F64(x) / -F64(z) - level / -up).abs() <= 6e-6 / (up * up)
  prove (F64(x) / -F64(z)).abs() <= 1.1 / (up * up)
  prove (F64(x * (F32(h) / -z)) - h * (F64(x) / -F64(z))).abs() <= 3e-7 * (h / (up * up))
}

// Whether the slant is the square of the distance to the point, over the height.
spec fn is_slant(slant: F64, height: F64, right: F64, behind: F64) -> Bool {
  0.001 <= height <= 100.0
    and 0.99 * height <= slant <= 1.11e8 * height
    and ((right * right + behind * behind + height * height) / height - slant).abs() <= 1e-6 * slant
}

proof fn slant_is_known(mount: Mount, ray: Vec3<F64>) {
  spec h = mount.height

  require 0.001 <= h <= 100.0,
    ray.x.abs() <= 1.001,
    ray.y.abs() <= 1.001,
    -1.001 <= ray.z <= -0.95e-4
  require (ray.x * ray.x + ray.y * ray.y + ray.z * ray.z - 1.0).abs() <= 1e-9

  claim is_slant(h / (ray.z * ray.z), h, landing(mount, ray.x, ray.z), landing(mount, ray.y, ray.z))
}

proof fn slack_is_enough(
  height: F64,
  slant: F64,
  exact_right: F64,
  exact_behind: F64,
  right: F32,
  behind: F32,
) {
  require is_near(right, exact_right, slant), is_near(behind, exact_behind, slant)
  require is_slant(slant, height, exact_right, exact_behind)
  claim 0.72e-5 * slant <= F64(tolerance(right, behind, F32(height))) <= 1e11

  square_is_near(height, slant, exact_right, right)
  square_is_near(height, slant, exact_behind, behind)
  rough = F64(right) * F64(right) + F64(behind) * F64(behind) + height * height
  prove rough >= 0.722 * (slant * height)
  prove F64(tolerance(right, behind, F32(height))) >= 0.999e-5 * (rough / height)
}

proof fn slack_covers(slant: F64, exact: F64, rough: F32, slack: F32) {
  require 0.00099 <= slant <= 1.2e10,
    is_near(rough, exact, slant),
    0.72e-5 * slant <= F64(slack) <= 1e11
  claim 1e-9 <= slack <= 1e12
  claim (F64(rough) - exact).abs() <= 0.91 * F64(slack), exact.abs() <= 7.2e4 * F64(slack)
}

proof fn square_is_near(height: F64, slant: F64, exact: F64, rough: F32) {
  require 0.001 <= height <= 100.0, 0.99 * height <= slant <= 1.11e8 * height
  require is_near(rough, exact, slant), exact * exact <= 1.001 * (slant * height)
  claim F64(rough) * F64(rough) >= exact * exact - 0.1385 * (slant * height)

  prove exact.abs() <= 1.06e4 * height
  prove (F64(rough) - exact) * (F64(rough) - exact) >= 0.0
  prove exact * (F64(rough) - exact) >= -0.069 * (slant * height)
}

proof fn within_tolerance(
  mount: Mount,
  slant: F64,
  exact_right: F64,
  exact_behind: F64,
  right: F32,
  behind: F32,
) {
  spec h = mount.height
  spec limit = (exact_right * exact_right + exact_behind * exact_behind + h * h) / h * 1e-5
  spec across = mount.right + F64(right) - mount.right - exact_right
  spec along = mount.behind + F64(behind) - mount.behind - exact_behind

  require mount.right.abs() <= 100.0, mount.behind.abs() <= 100.0
  require is_near(right, exact_right, slant), is_near(behind, exact_behind, slant)
  require is_slant(slant, h, exact_right, exact_behind)

  claim across * across + along * along <= limit * limit

  prove across.abs() <= 6.6e-6 * slant and along.abs() <= 6.6e-6 * slant
  prove 0.99e-5 * slant <= limit <= 1.01e-5 * slant
}
