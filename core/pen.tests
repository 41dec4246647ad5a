import sim
import /tests/plain
import /tests/samples {
  any_camera, any_car, any_close_up, any_steering, between, hatchback, tailgate_camera,
}
import /tests/stages { ground_of }
import ./car { Car }
import ./strokes { coverage_at }
import ./style { Band }

// The strokes for the lines of one band.
fn strokes_of(car: Car, camera: Camera, line_width: F64, steering: F64, until: F64) -> Strokes {
  pen = Pen.new(car, camera, ground_of(car, camera), line_width)
  course = Course.new(car, steering)
  var strokes = Strokes.new()
  for travel in [0.0, until] { pen.follow_bar(course, travel, 0, edit strokes) }
  pen.follow_arcs(course, 0.0, until, 0, edit strokes)
  strokes
}

test "all of a thin line's middle is within a tenth of a pixel of a stroke" (_seed: u32) {
  (car, steering) = (any_car(), any_steering())
  quarter_turn = Course.new(car, steering).quarter_turn()
  bands = [Band { until: min(between(0.05, 100.0), quarter_turn), color: 0 }]
  camera = if Sim.below(3) == 0 { any_camera(car) } else { any_close_up(car, steering, bands) }
  strokes = strokes_of(car, camera, 0.0, steering, bands[0].until)
  for dot in plain.middles(car, camera, steering, bands) {
    x = dot.spot.x.round().to_int(0, camera.width - 1) else continue
    y = dot.spot.y.round().to_int(0, camera.height - 1) else continue
    away = max((dot.spot.x - F64(x)).abs(), (dot.spot.y - F64(y)).abs())
    coverage = coverage_at(strokes, x, y)
    expect F64(coverage) > 1.01 - away or not dot.spot.is_in_circle
  }
}

test "a line that's wide enough gets no strokes" {
  expect strokes_of(hatchback, tailgate_camera, 1.5, each(0.0, 30.0), 3.0) == Strokes.new()
  expect strokes_of(hatchback, tailgate_camera, 0.07, 0.0, 3.0) != Strokes.new()
}

test "a line that passes straight behind the lens doesn't cross the picture" {
  var camera = tailgate_camera
  (camera.mount.pitch_degrees, camera.mount.yaw_degrees) = (-45.0, 180.0)
  camera.lens.field_of_view_degrees = 60.0
  camera.lens.curve[0] = each(-0.03, -0.2)  // The second folds back, outside the field of view.
  strokes = strokes_of(hatchback, camera, 0.07, 0.0, 0.9)
  for y in 35..86 {
    for x in 64..96 { expect coverage_at(strokes, x, y) == 0.0 }
  }
}
