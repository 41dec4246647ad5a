import /tests/samples { any_camera, any_car, hatchback, tailgate_camera }

// An ideal lens that puts one pixel to each degree, 1 m up and looking straight back.
const protractor = Camera {
  width: 201,
  height: 201,
  is_mirrored: false,
  lens: Lens {
    focal_x: 1.0.to_degrees(),
    focal_y: 1.0.to_degrees(),
    center_x: 100.0,
    center_y: 100.0,
    field_of_view_degrees: 190.0,
  },
  mount: level,
}

const level = Mount { height: 1.0, pitch_degrees: 0.0 }
const looking_down = Mount { height: 1.0, pitch_degrees: 90.0 }

fn pixel(camera: Camera, right: F64, behind: F64) -> (F64, F64)? {
  point = try camera.project(camera.axes(), GroundPoint { right, behind })
  (point.x.round_to(6), point.y.round_to(6))
}

test "pitch brings near ground up to the middle of the picture" {
  expect pixel(protractor, 0.0, 1.0) == (100.0, 145.0)
  pitched = Camera { ..protractor, mount: Mount { ..level, pitch_degrees: 45.0 } }
  expect pixel(pitched, 0.0, 1.0) == (100.0, 100.0)
}

test "the driver's right is on the picture's left, unless it's mirrored" {
  camera = Camera { ..protractor, mount: looking_down }
  expect pixel(camera, 1.0, 0.0) == (55.0, 100.0)
  expect pixel(Camera { ..camera, is_mirrored: true }, 1.0, 0.0) == (145.0, 100.0)
}

test "yaw turns the camera to the driver's right" {
  camera = Camera { ..protractor, mount: Mount { ..level, yaw_degrees: 90.0 } }
  expect pixel(camera, 1.0, 0.0) == (100.0, 145.0)
}

test "a camera that's rolled clockwise has the ground on its right" {
  camera = Camera { ..protractor, mount: Mount { ..level, roll_degrees: 90.0 } }
  expect pixel(camera, 0.0, 1.0) == (145.0, 100.0)
}

test "the picture moves with the mount" {
  camera = Camera { ..protractor, mount: Mount { ..looking_down, right: 0.3, behind: -0.2 } }
  expect pixel(camera, 0.3, -0.2) == (100.0, 100.0)
}

test "a point outside the lens's circle or the picture has no pixel" {
  expect pixel(protractor, 0.0, -0.08) is not none
  expect pixel(protractor, 0.0, -0.09) is none
  expect pixel(Camera { ..protractor, height: 146 }, 0.0, 1.0) is not none
  expect pixel(Camera { ..protractor, height: 145 }, 0.0, 1.0) is none
  expect pixel(protractor, F64.nan(), 1.0) is none
}

test "a camera inside the bumper or beside the car is refused" {
  mount = each(
    Mount { ..level, height: 0.5, behind: -0.1 },
    Mount { ..level, height: hatchback.bumper_height, behind: -0.1 },
    Mount { ..level, right: 0.91 },
  )

  expect check_camera(Camera { ..tailgate_camera, mount }, hatchback) fails BadSetting { .. }
}

test "ordinary cameras are accepted" (_seed: u32) {
  car = any_car()
  expect check_camera(any_camera(car), car) succeeds
}
