import sim
import vectors { vec3 }
import /tests/plain
import /tests/samples {
  any_camera, any_car, any_panels, any_steering, between, hatchback, tailgate_camera,
}
import ./camera { Mount }
import ./lens { Lens }

fn find_hidden(camera: Camera, course: Course, reach: F64, panels: [Panel] = []) -> List<Hidden> {
  Reporter.new(course.car, camera, reach, panels).find_hidden(course)
}

fn report(camera: Camera, steering: F64) -> List<Text> {
  find_hidden(camera, Course.new(hatchback, steering), 3.0).map(hidden => hidden.text())
}

// It's clear of the bumper, and sees all of a straight path.
const overhead_camera = Camera {
  ..tailgate_camera,
  mount: Mount { height: 2.0, behind: 0.05, pitch_degrees: 60.0 },
}

test "the bumper hides the start of the path" {
  // The ray over the bumper's edge lands 0.1 * 0.55 / 0.45 = 0.122 m behind it.
  expect report(tailgate_camera, 0.0) == [
    "the left corner's path is behind the bumper from 0.00 m to 0.14 m",
    "ground between the corners is behind the bumper from 0.00 m to 0.14 m",
    "the right corner's path is behind the bumper from 0.00 m to 0.14 m",
  ]
}

test "nothing is reported when the whole path is in view" {
  expect report(overhead_camera, each(0.0, 35.0, -35.0)) == []
}

test "a camera that faces the sky sees none of the path" {
  camera = Camera { ..tailgate_camera, mount: Mount { height: 4.0, pitch_degrees: -90.0 } }
  expect find_hidden(camera, Course.new(hatchback, 10.0), 3.0)
    == Part.all.map(part => Hidden { part, cause: :outside_picture, from: 0.0, to: 3.0 })
}

test "a turn can take one corner out of a picture that's cropped on that side" {
  camera = Camera { ..overhead_camera, width: 113 }
  expect report(camera, -40.0) == []
  expect report(camera, 40.0) == [
    "ground between the corners is outside the picture from 1.24 m to 3.00 m",
    "the right corner's path is outside the picture from 1.24 m to 3.00 m",
  ]
}

test "ground between the corners is reported even where both corners are in view" {
  camera = Camera { ..tailgate_camera, mount: Mount { height: 1.0, pitch_degrees: 10.0 } }
  found = find_hidden(camera, Course.new(hatchback, 0.0), 3.0)
  expect found.any(h => h.part == :between and h.cause == :outside_picture and h.to > 0.3)
  expect found.all(h => h.part == :between or h.to < 0.1)
}

test "ground just inside a corner is reported as soon as it's out of view" {
  camera = Camera { ..overhead_camera, width: 113 }
  expect not plain.is_in_picture(camera, plain.bumper_point(hatchback, 40.0, 0.899, 1.28))
  found = find_hidden(camera, Course.new(hatchback, 40.0), 3.0)
  expect found.any(h => h.part == :between and h.from <= 1.28 <= h.to)
}

test "a corner that's only just outside the lens's circle at the start is reported" {
  car = Car { width: 1.3, wheelbase: 1.8, rear_overhang: 0.3, bumper_height: 0.3 }
  mount = Mount {
    height: 0.3023,
    behind: -0.4,
    right: 0.65,
    pitch_degrees: -4.61,
    yaw_degrees: -29.7,
  }

  lens = Lens { ..tailgate_camera.lens, field_of_view_degrees: 100.0 }
  found = find_hidden(Camera { ..tailgate_camera, lens, mount }, Course.new(car, 2.9), 3.0)
  expect found.has(Hidden { part: :right_corner, cause: :outside_picture, from: 0.0, to: 0.02 })
}

fn plain_cause(car: Car, camera: Camera, point: GroundPoint) -> Cause? {
  if not plain.is_in_picture(camera, point) { return :outside_picture }
  if plain.is_behind_bumper(car, camera, point) { :behind_bumper } else { none }
}

// The causes at the point, and at the corners of a square of ground around it.
fn causes_around(car: Car, camera: Camera, point: GroundPoint, meters: F64) -> List<Cause?> {
  [(0.0, 0.0), (1.0, 1.0), (1.0, -1.0), (-1.0, 1.0), (-1.0, -1.0)].map(((dx, dy)) => {
    moved = GroundPoint { right: point.right + dx * meters, behind: point.behind + dy * meters }
    plain_cause(car, camera, moved)
  })
}

test "whatever the plain calculation can't see is reported" (_seed: u32) {
  car = any_car()
  camera = any_camera(car)
  steering = between(-50.0, 50.0)
  found = find_hidden(camera, Course.new(car, steering), 3.0)
  for _ in 0..100 {
    (side, travel) = (between(-0.5, 0.5), between(0.0, 3.0))
    point = plain.bumper_point(car, steering, side * car.width, travel)
    if causes_around(car, camera, point, 0.05).any(cause => cause is none) { continue }

    part: Part = if side == -0.5 {
      :left_corner
    } else if side == 0.5 {
      :right_corner
    } else {
      :between
    }

    expect found.any(h => h.part == part and h.from <= travel <= h.to)
  }
}

test "a corner is only reported where it's hidden, and for the right cause" (_seed: u32) {
  car = any_car()
  camera = any_camera(car)
  steering = between(-50.0, 50.0)
  found = find_hidden(camera, Course.new(car, steering), 3.0)
  expect found.map(hidden => hidden.from).is_sorted()
  for hidden in found {
    expect 0.0 <= hidden.from < hidden.to <= 3.0
    if hidden.part == :between or hidden.to - hidden.from < 0.05 { continue }

    offset = car.width * if hidden.part == :left_corner { -0.5 } else { 0.5 }
    for travel in [hidden.from + 0.02, hidden.to - 0.02] {
      point = plain.bumper_point(car, steering, offset, travel)
      expect causes_around(car, camera, point, 0.005).has(hidden.cause)
    }
  }
}

// The report as it was first written, which checks every point exactly.
fn plain_find_hidden(camera: Camera, course: Course, reach: F64) -> List<Hidden> {
  reporter = Reporter.new(course.car, camera, reach)
  steps = steps_in(reach, step_along)
  var found = List<Hidden>()

  // For each part and cause, the stretch of `found` that the last check was in.
  var open: [[Size?; 2]; 3] = [[none; 2]; 3]
  for step in 0..=steps {
    is_hidden =
      plain_check(reporter, course.pose_after(share_of(reach, step, steps)), course.car.width)
    from = share_of(reach, max(step - 1, 0), steps)
    to = share_of(reach, min(step + 1, steps), steps)
    for part in Part.all {
      for cause in Cause.all {
        edit stretch = open[Int(part)][Int(cause)]
        if not is_hidden[Int(part)][Int(cause)] {
          stretch = none
        } else if stretch is some(at) {
          found[at].to = to
        } else {
          stretch = found.size
          found.push(Hidden { part, cause, from, to })
        }
      }
    }
  }

  found
}

// Says, by part and then by cause, what's hidden of the bumper's edge in this pose.
fn plain_check(reporter: Reporter, pose: Pose, width: F64) -> [[Bool; 2]; 3] {
  var is_hidden = [[false; 2]; 3]
  steps = steps_in(width, step_across)
  for step in 0..=steps {
    point = pose.along_bumper(share_of(width, step, steps) - width / 2.0)
    cause = reporter.view.why_hidden(point) else continue
    is_hidden[Int(Part.between)][Int(cause)] = true
    if step == 0 { is_hidden[Int(Part.left_corner)][Int(cause)] = true }
    if step == steps { is_hidden[Int(Part.right_corner)][Int(cause)] = true }
  }

  is_hidden
}

test "the estimates change no report" (_seed: u32) {
  car = any_car()
  camera = any_camera(car)
  course = Course.new(car, any_steering())
  reach = between(0.001, sim.one_of([1.0, 3.0, 12.0]))
  expect find_hidden(camera, course, reach) == plain_find_hidden(camera, course, reach)
}

test "a check that's a hair from the picture's edge is settled exactly" {
  course = Course.new(hatchback, 40.0)
  corner = course.pose_after(share_of(3.0, 70, 150)).along_bumper(0.9)
  pixel = overhead_camera.project(overhead_camera.axes(), corner) else panic("it's in view")

  var reports = List<List<Hidden>>()
  for hair in [-1e-9, 1e-9] {
    var camera = Camera { ..overhead_camera, width: 113 }
    camera.lens.center_x += 112.5 - pixel.x + hair
    reports.push(find_hidden(camera, course, 3.0))
    expect reports.last() == plain_find_hidden(camera, course, 3.0)
  }

  expect reports[0] != reports[1]
}

test "a check that's a hair from any edge of any camera's picture is settled exactly" (_seed: u32) {
  car = any_car()
  var camera = any_camera(car)
  course = Course.new(car, any_steering())
  travel = share_of(0.5, 1 + Sim.below(25), 25)
  corner = course.pose_after(travel).along_bumper(car.width * sim.one_of([-0.5, 0.5]))
  pixel = camera.project(camera.axes(), corner) else return

  hair = sim.one_of([-1e-9, 1e-9])
  if Sim.below(2) == 0 {
    camera.lens.center_x += sim.one_of([0.0, F64(camera.width)]) - 0.5 - pixel.x + hair
  } else {
    camera.lens.center_y += sim.one_of([0.0, F64(camera.height)]) - 0.5 - pixel.y + hair
  }

  expect find_hidden(camera, course, 0.5) == plain_find_hidden(camera, course, 0.5)
}

// From so far away, the allowance for a point's own error no longer covers the arctangent's too.
test "a distant check that's a hair from the lens's rim is settled exactly" (_seed: u32) {
  mount = Mount { height: between(30.0, 100.0), behind: 0.1, pitch_degrees: between(20.0, 80.0) }
  var camera = Camera { ..tailgate_camera, height: 161, mount }
  camera.lens.center_y = 80.0
  course = Course.new(hatchback, any_steering())
  corner =
    course.pose_after(share_of(0.5, 1 + Sim.below(25), 25)).along_bumper(sim.one_of([-0.9, 0.9]))

  ray = vec3(corner.right, corner.behind - mount.behind, -mount.height)
  angle = (ray.dot(camera.axes().ahead) / ray.length()).acos()
  camera.lens.field_of_view_degrees = 2.0 * (angle + sim.one_of([-1e-9, 1e-9])).to_degrees()
  expect find_hidden(camera, course, 0.5) == plain_find_hidden(camera, course, 0.5)
}

test "a check that's a hair from the end of the bumper's shadow is settled exactly" (_seed: u32) {
  steering = between(-40.0, 40.0)
  corner = Course.new(hatchback, steering)
    .pose_after(share_of(0.5, 12 + Sim.below(14), 25))
    .along_bumper(sim.one_of([-0.9, 0.9]))

  // The first of these bumpers leaves the corner in view, and the second hides it.
  var low = Car { ..hatchback, bumper_height: 0.01 }
  var high = Car { ..hatchback, bumper_height: 0.99 }
  for _ in 0..30 {
    middle = Car { ..hatchback, bumper_height: (low.bumper_height + high.bumper_height) / 2.0 }
    cause = Reporter.new(middle, tailgate_camera, 0.5).view.why_hidden(corner)
    if cause is none { low = middle } else { high = middle }
  }

  for car in [low, high] {
    course = Course.new(car, steering)
    expect find_hidden(tailgate_camera, course, 0.5)
      == plain_find_hidden(tailgate_camera, course, 0.5)
  }
}

test "a corner that swings around until it's exactly level with the bumper is settled exactly" {
  lens = Lens { ..tailgate_camera.lens, focal_x: 30.0, focal_y: 30.0, field_of_view_degrees: 220.0 }
  camera = Camera { ..tailgate_camera, lens, mount: Mount { height: 0.2, pitch_degrees: 90.0 } }
  var level_count = 0
  for step in 100..=150 {
    // The first of these angles leaves the corner behind the bumper's edge, and the second doesn't.
    var low = 45.0, high = 68.0
    for _ in 0..60 {
      middle = (low + high) / 2.0
      if right_corner_at(middle, step).behind > 0.0 { low = middle } else { high = middle }
    }

    if right_corner_at(high, step).behind != 0.0 { continue }

    course = Course.new(hatchback, high)
    expect find_hidden(camera, course, 3.0) == plain_find_hidden(camera, course, 3.0)
    level_count += 1
  }

  expect level_count > 0
}

fn right_corner_at(steering: F64, step: Int) -> GroundPoint {
  Course.new(hatchback, steering).pose_after(share_of(3.0, step, 150)).along_bumper(0.9)
}

test "panels hide just the checks that fall on their pixels, and those are reported" (_seed: u32) {
  (car, steering) = (any_car(), any_steering())
  (camera, course) = (any_camera(car), Course.new(car, steering))
  panels = any_panels(camera)
  (found, bare) = (find_hidden(camera, course, 3.0, panels), find_hidden(camera, course, 3.0))
  expect found.filter(h => h.cause == :behind_bumper) == bare.filter(h => h.cause == :behind_bumper)

  checks = Reporter.new(car, camera, 3.0, panels).check_path(course)
  for (part, side) in [(Part.left_corner, -0.5), (Part.right_corner, 0.5)] {
    for step in 1..150 {
      travel = F64(step) * 0.02
      spot = plain.spot_of(camera, plain.bumper_point(car, steering, side * car.width, travel))
      if [spot.x, spot.y].any(at => at.floor_mod(1.0).is_near(0.5, 1e-4)) { continue }

      (x, y) = (spot.x.round().to_int_clamped(-1, 999), spot.y.round().to_int_clamped(-1, 999))
      is_hidden = plain.is_covered(panels, x, y) or has_check(bare, part, travel)
      expect Cause.all.any(cause => has_finding(checks[step], part, cause)) == is_hidden
      expect has_check(found, part, travel) or not is_hidden
    }
  }
}

// A stretch ends at checks that are in view, so those don't count.
fn has_check(stretches: [Hidden], part: Part, travel: F64) -> Bool {
  stretches.any(h => h.part == part and h.from + 0.01 < travel < h.to - 0.01)
}

fn expect_exact_checks(camera: Camera, course: Course, reach: F64, panels: [Panel]) {
  reporter = Reporter.new(course.car, camera, reach, panels)
  for step, findings in reporter.check_path(course) {
    pose = course.pose_after(share_of(reach, step, reporter.steps))
    is_hidden = plain_check(reporter, pose, course.car.width)
    for part in Part.all {
      for cause in Cause.all {
        expect has_finding(findings, part, cause) == is_hidden[Int(part)][Int(cause)]
      }
    }
  }
}

test "the estimates change no check when there are panels" (_seed: u32) {
  car = any_car()
  (camera, course) = (any_camera(car), Course.new(car, any_steering()))
  (reach, panels) = (between(0.001, sim.one_of([1.0, 3.0, 12.0])), any_panels(camera))
  expect_exact_checks(camera, course, reach, panels)
}

test "a check that's a hair from any edge of a panel is settled exactly" (_seed: u32) {
  car = any_car()
  var camera = any_camera(car)
  course = Course.new(car, any_steering())
  travel = share_of(0.5, 1 + Sim.below(25), 25)
  corner = course.pose_after(travel).along_bumper(car.width * sim.one_of([-0.5, 0.5]))
  pixel = camera.project(camera.axes(), corner) else return

  panels = [Panel { left: 5, top: 3, width: 10, height: 8 }]
  (x, y) = sim.one_of([(4.5, 7.0), (14.5, 7.0), (9.0, 2.5), (9.0, 10.5)])
  hair = sim.one_of([-1e-9, 1e-9])
  camera.lens.center_x += x - pixel.x + hair
  camera.lens.center_y += y - pixel.y + hair
  expect_exact_checks(camera, course, 0.5, panels)
}
