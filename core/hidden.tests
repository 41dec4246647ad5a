import /tests/plain
import /tests/samples { any_camera, any_car, between, hatchback, tailgate_camera }
import ./camera { Mount }
import ./car { Car }
import ./lens { Lens }

fn report(camera: Camera, steering: F64) -> List<Text> {
  find_hidden(camera, Course.new(hatchback, steering), 3.0).map(hidden => hidden.text())
}

// It's clear of the bumper, and sees all of a straight path.
const overhead_camera = Camera {
  ..tailgate_camera,
  mount: Mount { height: 2.0, behind: 0.05, pitch_degrees: 60.0 },
}

test "the bumper hides the start of the path" {
  // The ray over the bumper's edge lands 0.1 * 0.55 / 0.45 = 0.122 m behind it.
  expect report(tailgate_camera, 0.0) == [
    "the left corner's path is behind the bumper from 0.00 m to 0.14 m",
    "ground between the corners is behind the bumper from 0.00 m to 0.14 m",
    "the right corner's path is behind the bumper from 0.00 m to 0.14 m",
  ]
}

test "nothing is reported when the whole path is in view" {
  expect report(overhead_camera, each(0.0, 35.0, -35.0)) == []
}

test "a camera that faces the sky sees none of the path" {
  camera = Camera { ..tailgate_camera, mount: Mount { height: 4.0, pitch_degrees: -90.0 } }
  expect find_hidden(camera, Course.new(hatchback, 10.0), 3.0)
    == Part.all.map(part => Hidden { part, cause: :outside_picture, from: 0.0, to: 3.0 })
}

test "a turn can take one corner out of a picture that's cropped on that side" {
  camera = Camera { ..overhead_camera, width: 113 }
  expect report(camera, -40.0) == []
  expect report(camera, 40.0) == [
    "ground between the corners is outside the picture from 1.24 m to 3.00 m",
    "the right corner's path is outside the picture from 1.24 m to 3.00 m",
  ]
}

test "ground between the corners is reported even where both corners are in view" {
  camera = Camera { ..tailgate_camera, mount: Mount { height: 1.0, pitch_degrees: 10.0 } }
  found = find_hidden(camera, Course.new(hatchback, 0.0), 3.0)
  expect found.any(h => h.part == :between and h.cause == :outside_picture and h.to > 0.3)
  expect found.all(h => h.part == :between or h.to < 0.1)
}

test "ground just inside a corner is reported as soon as it's out of view" {
  camera = Camera { ..overhead_camera, width: 113 }
  expect not plain.is_in_picture(camera, plain.bumper_point(hatchback, 40.0, 0.899, 1.28))
  found = find_hidden(camera, Course.new(hatchback, 40.0), 3.0)
  expect found.any(h => h.part == :between and h.from <= 1.28 <= h.to)
}

test "a corner that's only just outside the lens's circle at the start is reported" {
  car = Car { width: 1.3, wheelbase: 1.8, rear_overhang: 0.3, bumper_height: 0.3 }
  mount = Mount {
    height: 0.3023,
    behind: -0.4,
    right: 0.65,
    pitch_degrees: -4.61,
    yaw_degrees: -29.7,
  }

  lens = Lens { ..tailgate_camera.lens, field_of_view_degrees: 100.0 }
  found = find_hidden(Camera { ..tailgate_camera, lens, mount }, Course.new(car, 2.9), 3.0)
  expect found.has(Hidden { part: :right_corner, cause: :outside_picture, from: 0.0, to: 0.02 })
}

fn plain_cause(car: Car, camera: Camera, point: GroundPoint) -> Cause? {
  if not plain.is_in_picture(camera, point) { return :outside_picture }
  if plain.is_behind_bumper(car, camera, point) { :behind_bumper } else { none }
}

// The causes at the point, and at the corners of a square of ground around it.
fn causes_around(car: Car, camera: Camera, point: GroundPoint, meters: F64) -> List<Cause?> {
  [(0.0, 0.0), (1.0, 1.0), (1.0, -1.0), (-1.0, 1.0), (-1.0, -1.0)].map(((dx, dy)) => {
    moved = GroundPoint { right: point.right + dx * meters, behind: point.behind + dy * meters }
    plain_cause(car, camera, moved)
  })
}

test "whatever the plain calculation can't see is reported" (_seed: u32) {
  car = any_car()
  camera = any_camera(car)
  steering = between(-50.0, 50.0)
  found = find_hidden(camera, Course.new(car, steering), 3.0)
  for _ in 0..100 {
    (side, travel) = (between(-0.5, 0.5), between(0.0, 3.0))
    point = plain.bumper_point(car, steering, side * car.width, travel)
    if causes_around(car, camera, point, 0.05).any(cause => cause is none) { continue }

    part: Part = if side == -0.5 {
      :left_corner
    } else if side == 0.5 {
      :right_corner
    } else {
      :between
    }

    expect found.any(h => h.part == part and h.from <= travel <= h.to)
  }
}

test "a corner is only reported where it's hidden, and for the right cause" (_seed: u32) {
  car = any_car()
  camera = any_camera(car)
  steering = between(-50.0, 50.0)
  found = find_hidden(camera, Course.new(car, steering), 3.0)
  expect found.map(hidden => hidden.from).is_sorted()
  for hidden in found {
    expect 0.0 <= hidden.from < hidden.to <= 3.0
    if hidden.part == :between or hidden.to - hidden.from < 0.05 { continue }

    offset = car.width * if hidden.part == :left_corner { -0.5 } else { 0.5 }
    for travel in [hidden.from + 0.02, hidden.to - 0.02] {
      point = plain.bumper_point(car, steering, offset, travel)
      expect causes_around(car, camera, point, 0.005).has(hidden.cause)
    }
  }
}
