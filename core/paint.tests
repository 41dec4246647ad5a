import /tests/samples {
  any_bands, any_camera, any_car, any_steering, between, hatchback, tailgate_camera,
}
import ./car { Car }
import ./lens { Lens }
import ./path { Course }

test "each of a pixel's colors is mixed by itself, to the nearest value" (
  pixel: u32,
  color: u32,
  weight: Weight,
) {
  mixed = blend(pixel, color, weight).le_bytes()
  for i in 0..3 {
    (from, to) = (F64(pixel.le_bytes()[i]), F64(color.le_bytes()[i]))
    expect F64(mixed[i]) == (from + (to - from) * F64(weight) / 256.0).round()
  }

  expect mixed[3] == pixel.le_bytes()[3]
}

// The same view with more pixels, so that a tile covers less ground.
fn enlarged(camera: Camera, times: Int) -> Camera {
  lens = Lens {
    ..camera.lens,
    focal_x: camera.lens.focal_x * F64(times),
    focal_y: camera.lens.focal_y * F64(times),
    center_x: camera.lens.center_x * F64(times),
    center_y: camera.lens.center_y * F64(times),
  }

  Camera { ..camera, width: camera.width * times, height: camera.height * times, lens }
}

// Expects the picture that measuring every pixel gives. Returns all the tiles' plans.
fn compare_with_no_tiles(car: Car, camera: Camera, style: Style, steering: F64) -> List<Plan> {
  ground = Ground.new(car, camera)
  tiles = Tiles.new(ground)
  outline = Outline.new(Course.new(car, steering), style.bands, style.line_width, ground.foot)
  brush = Brush.new(camera, style)
  var pixels = List.filled(camera.width * camera.height, u32(0x8040_6080))
  paint(ground, tiles, outline, brush, edit pixels, camera.width)

  measure_all = List.filled(camera.width, Plan.measure)
  for y in 0..camera.height {
    var row = List.filled(camera.width, u32(0x8040_6080))
    paint_row(ground.row(y), measure_all, outline, brush, edit row)
    expect pixels[y * camera.width..(y + 1) * camera.width] == row
  }

  var all_plans = List<Plan>(), plans = List<Plan>()
  for row in 0..camera.height.ceil_div(tile_height) {
    tiles.plan_row(row, outline, edit plans)
    all_plans.extend(plans[..camera.width.ceil_div(lanes)])
  }

  all_plans
}

test "most of a picture's tiles are skipped or filled, which changes no pixel" {
  plans = compare_with_no_tiles(hatchback, enlarged(tailgate_camera, 4), Style {}, each(0.0, -35.0))
  expect plans.count(plan => plan is :measure) < plans.size / 4
  expect plans.count(plan => plan is :fill(_)) > plans.size / 10
}

test "tiles change no pixel of any picture" (_seed: u32) {
  car = any_car()
  style = Style { bands: any_bands(), line_width: between(0.01, 0.3) }
  expect not compare_with_no_tiles(car, enlarged(any_camera(car), 3), style, any_steering())
    .is_empty()
}
