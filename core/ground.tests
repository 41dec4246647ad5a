import sim
import /tests/plain
import /tests/samples { any_camera, any_car, between, hatchback, tailgate_camera }
import /tests/stages { ground_of }
import ./camera { Mount, check_camera }
import ./settings { BadSetting }

// Whether rounding could make a pixel that sees this point see something else, so that it may be
// left out: it's all but on the horizon, the lens's rim, or the edge of what the bumper hides.
fn is_in_doubt(car: Car, camera: Camera, x: F64, y: F64, point: GroundPoint) -> Bool {
  slant = plain.slant(camera, point)
  is_on_horizon = (camera.mount.height / slant).sqrt() < 1.1e-4
  hair = max(1e-3, 2e-6 * (x - camera.lens.center_x).hypot(y - camera.lens.center_y))
  is_on_rim = [(hair, 0.0), (-hair, 0.0), (0.0, hair), (0.0, -hair)].any(((dx, dy)) => {
    plain.seen_at(car, camera, x + dx, y + dy) is :nothing
  })

  // What the bumper hides lies forward, on both sides of the car's center line.
  slack = 2e-5 * slant
  toward_bumper = GroundPoint {
    right: point.right - point.right.clamp(-slack, slack),
    behind: point.behind - slack,
  }

  is_on_horizon or is_on_rim or plain.is_behind_bumper(car, camera, toward_bumper)
}

// The proofs about the horizon, the bumper and the tolerance all rest on this.
fn expect_true_ray(ground: Ground, camera: Camera, x: Size, y: Size) {
  (right, behind, up) = plain.ray_through(camera, F64(x), F64(y)) else return
  (u, v) = (ground.column(x), ground.rows[y])
  ray = ground.ray(u, v, (u * u + v * v).sqrt()).to_f64()
  exact = Vec3 { x: right, y: behind, z: up }
  expect (ray - exact).max_abs_component() <= max_ray_error and exact.length().is_near(1.0, 1e-12)
}

// For a camera that has to be accepted. Returns how many of the compared pixels see ground.
fn compare_with_plain(car: Car, camera: Camera, every_nth: Int = 1) -> Int {
  compare_ground(Ground.new(car, camera, check_camera(camera, car), []), car, camera, every_nth)
}

fn compare_ground(ground: Ground, car: Car, camera: Camera, every_nth: Int) -> Int {
  var count = 0
  for index in 0..camera.width * camera.height by every_nth {
    (x, y) = (index % camera.width, index / camera.width)
    expect_true_ray(ground, camera, x, y)
    seen = plain.seen_at(car, camera, F64(x), F64(y))
    if ground.at(x, y) is some(found) {
      :ground(exact) = seen else panic("({x}, {y}) was taken for ground, but is {seen}")
      expect plain.distance(found, exact) <= 1e-5 * plain.slant(camera, exact)
      count += 1
    } else if seen is :ground(exact) {
      expect is_in_doubt(car, camera, F64(x), F64(y), exact)
    }
  }

  count
}

test "a tailgate camera's ground agrees with the plain calculation" {
  expect compare_with_plain(hatchback, tailgate_camera) > 8000

  expect plain.seen_at(hatchback, tailgate_camera, 80.0, 0.0) == :sky
  expect plain.seen_at(hatchback, tailgate_camera, 80.0, 120.0) == :bumper
  expect plain.seen_at(hatchback, tailgate_camera, 0.0, 120.0) == :nothing
}

test "any camera's ground agrees with the plain calculation" (_seed: u32) {
  car = any_car()
  expect compare_with_plain(car, any_camera(car), every_nth: 3) >= 0
}

test "the tolerance holds for the flattest and steepest lenses, at any height" {
  curve = each([-0.1118, 0.0, 0.0, 0.0], [0.33, 0.13, 0.05, 0.1])
  lens = Lens { ..tailgate_camera.lens, curve, field_of_view_degrees: 185.0 }
  mount = Mount { height: each(0.001, 1.0, 100.0), behind: 0.05, pitch_degrees: 70.0 }
  camera = Camera { ..tailgate_camera, lens, mount }
  expect (check_camera(camera, hatchback) succeeds) == (mount.height <= 10.0)
  expect compare_ground(ground_of(hatchback, camera), hatchback, camera, every_nth: 5) > 500
}

test "rays keep to their limit at the rim of the flattest lens, where rounding counts most" (
  _seed: u32,
) {
  set_time_limit(120s)  // Each run makes a large table.
  lens = Lens {
    ..tailgate_camera.lens,
    curve: [-0.1118, 0.0, 0.0, 0.0],
    field_of_view_degrees: 185.0,
  }

  rim = lens.radius_at(lens.widest_angle())

  // The picture is a small patch that the rim runs through.
  (focal, around) = (between(2000.0, 20_000.0), between(0.0, 6.28))
  (center_x, center_y) = (10.0 - focal * rim * around.cos(), 10.0 - focal * rim * around.sin())
  camera = Camera {
    ..any_camera(hatchback),
    width: 21,
    height: 21,
    lens: Lens { ..lens, focal_x: focal, focal_y: focal, center_x, center_y },
  }

  expect compare_with_plain(hatchback, camera) >= 0
}

test "a pixel that's a hair outside the lens's circle isn't ground" {
  var camera = Camera {
    ..tailgate_camera,
    mount: Mount { height: 1.0, behind: 0.1, pitch_degrees: 60.0 },
  }

  camera.lens.field_of_view_degrees = 80.0
  rim = camera.lens.radius_at(camera.lens.widest_angle()) * camera.lens.focal_y
  camera.lens.center_y = 60.0 + rim + 1e-9
  ground = ground_of(hatchback, camera)
  expect plain.seen_at(hatchback, camera, 80.0, 60.0) == :nothing
  expect ground.at(80, 60) is none and ground.at(80, 61) is not none
}

test "a row that's exactly on the horizon isn't ground" {
  camera = Camera { ..tailgate_camera, mount: Mount { height: 1.0, pitch_degrees: 0.0 } }
  ground = ground_of(hatchback, camera)
  for x in 0..camera.width {
    expect ground.at(x, 60) is none and ground.at(x, 61) is not none
  }
}

test "a camera that's flush with the bumper's face sees the ground behind it" {
  camera = Camera { ..tailgate_camera, mount: Mount { height: 0.4, pitch_degrees: 35.0 } }
  expect compare_with_plain(hatchback, camera, every_nth: 5) > 1600
}

test "far ground whose ray all but grazes the bumper's corner is left out" {
  car = Car { ..hatchback, width: 1.8538, bumper_height: 0.3 }
  lens = Lens {
    focal_x: 15.0,
    focal_y: 15.048,
    center_x: 38.205,
    center_y: 6.0,
    curve: [0.2167, 0.084802, 0.00413, 0.000713],
    field_of_view_degrees: 161.71,
  }

  mount = Mount {
    height: 0.2,
    behind: 0.0028,
    right: -0.8972392,
    pitch_degrees: 67.55,
    yaw_degrees: -30.0,
    roll_degrees: -20.0,
  }

  camera = Camera { width: 75, height: 15, is_mirrored: true, lens, mount }
  expect plain.seen_at(car, camera, 0.0, 4.0) is :ground(_)
    and ground_of(car, camera).at(0, 4) is none
  expect compare_with_plain(car, camera) > 0
}

test "projecting a pixel's ground point leads back to the pixel" (_seed: u32) {
  car = any_car()
  camera = any_camera(car)
  ground = ground_of(car, camera)
  for index in 0..camera.width * camera.height by 7 {
    (x, y) = (index % camera.width, index / camera.width)
    point = ground.at(x, y) else continue
    pixel = camera.project(camera.axes(), point)
    expect pixel is some(p) and (p.x - F64(x)).hypot(p.y - F64(y)) < 0.01
  }
}

test "the vector code finds exactly the points that `at` does" (_seed: u32) {
  car = any_car()
  camera = any_camera(car)
  ground = ground_of(car, camera)
  var runs = List.filled(camera.height + 1, Run.no_ground())
  for left in 0..camera.width + lanes by lanes {
    ground.trace_runs(left, 0, edit runs)
    for y, run in runs {
      for k in 0..lanes {
        point = GroundPoint {
          right: ground.foot.right + F64(run.right[k]),
          behind: ground.foot.behind + F64(run.behind[k]),
        }

        expect ground.at(left + k, y) == if run.is_ground(k) { point } else { none }
      }
    }
  }
}

test "a rectangle is only ruled out if none of it sees ground in range" (_seed: u32) {
  car = any_car()
  camera = any_camera(car)
  ground = ground_of(car, camera)
  for _ in 0..40 {
    (left, top) = (Sim.below(camera.width), Sim.below(camera.height))
    (width, height) = (1 + Sim.below(8), 1 + Sim.below(8))
    var nearest = F64.infinity()
    for y in top..top + height {
      for x in left..left + width {
        if ground.at(x, y) is some(point) {
          nearest = min(nearest, plain.distance(point, ground.foot))
        }
      }
    }

    expect nearest == F64.infinity() or ground.may_see(left, top, width, height, F32(nearest))
  }
}

test "a rectangle whose middle is far outside the lens's circle isn't ruled out for that" {
  var camera = tailgate_camera
  camera.mount = Mount { height: 1.0, behind: 0.1, pitch_degrees: 30.0, roll_degrees: 90.0 }
  (camera.lens.focal_x, camera.lens.focal_y) = (1.0, 1.0)
  camera.lens.field_of_view_degrees = each(20.0, 100.0, 170.0)
  ground = ground_of(hatchback, camera)
  expect ground.at(80, 60) is not none
  for left in 17..=80 { expect ground.may_see(left, 45, 64, 16, 1.8) }
}

test "a patch of sky is ruled out" {
  expect not ground_of(hatchback, tailgate_camera).may_see(72, 0, 16, 8, 100.0)
}

test "a pixel outside the picture sees no ground" {
  ground = ground_of(hatchback, tailgate_camera)
  (x, y) = each((-1, 60), (161, 60), (80, -1), (80, 121), (Int.max_value(), Int.min_value()))
  expect ground.at(x, y) is none
}

test "a curve that's too steep to tabulate is refused" {
  lens = Lens { ..tailgate_camera.lens, curve: [0.0, 0.0, 0.0, 1e6] }
  expect check_camera(Camera { ..tailgate_camera, lens }, hatchback) fails BadSetting(e)
    and e.name == "lens.curve"
  expect RayTable.new(lens) is none
}
