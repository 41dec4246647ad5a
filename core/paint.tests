import sim
import /tests/samples {
  any_bands, any_camera, any_car, any_close_up, any_steering, between, enlarged, hatchback, noise,
  tailgate_camera,
}
import /tests/stages { Stages, ground_of, stages_of }
import ./camera { Camera, Mount }
import ./car { Car }
import ./strokes { widening_at }
import ./style { Band, Style }
import ./tiles { make_strips }

// The marking of one pixel, as it was first written.
fn plain_mark(
  brush: Brush,
  half_line: F32,
  run: Run,
  found: Measures,
  k: Lane16,
  pixel: u32,
) -> u32 {
  if not run.is_ground(k) or found.tag[k] == no_band { return pixel }

  coverage = brush.coverage(
    run.right[k],
    run.behind[k],
    found.line_distance[k],
    half_line,
    found.least_coverage[k],
  )
  fill = brush.fill_opacity * found.filled[k]
  weight = u32((fill + (brush.line_opacity - fill) * coverage + 0.5).to_int_clamped(0, 256))
  plain_mix(pixel, found.tag[k], weight)
}

fn plain_mix(pixel: u32, color: u32, weight: u32) -> u32 {
  outer = (pixel & 0xff_00ff) * (256 - weight) + (color & 0xff_00ff) * weight + 0x80_0080
  middle = (pixel & 0xff00) * (256 - weight) + (color & 0xff00) * weight + 0x8000
  (pixel & 0xff00_0000) | ((outer >> 8) & 0xff_00ff) | ((middle >> 8) & 0xff00)
}

// Paints every run by `Outline.measure`, with no tiles.
fn plain_paint(ground: Ground, outline: Outline, brush: Brush, edit pixels: [u32], stride: Size) {
  var runs = List.filled(ground.height, Run.no_ground())
  for column in 0..ground.width.ceil_div(lanes) {
    ground.trace_runs(column * lanes, 0, edit runs)
    for y, run in runs {
      found = outline.measure(run, widening_at(outline.strokes, column * lanes, y))
      for k, edit pixel in pixels[y * stride..][..ground.width].chunk_up_to(column, lanes) {
        pixel = plain_mark(brush, outline.half_line, run, found, k, pixel)
      }
    }
  }
}

// Blends each tile's marks into a picture, a pixel at a time.
fn paint_by_marks(
  ground: Ground,
  strip: Strip,
  outline: Outline,
  brush: Brush,
  edit pixels: [u32],
  stride: Size,
) {
  for i, plans in plan_strip(strip, outline, brush) {
    group = strip.groups[i]
    for tile in set_bits(plans.touched()) {
      marks = if is_even(group, plans, tile) {
        Mark { tag, weight } = even_mark(plans, tile, outline, brush)
        [Marks { tag: [tag; lanes], weight: [weight; lanes], is_ground: [1; lanes] }; tile_height]
      } else {
        measure_marks(ground, strip.top, group, plans, tile, outline, brush)
      }

      for row, run in marks {
        for k in 0..lanes {
          if run.is_ground[k] == 0 { continue }

          (x, y) = (group.left + tile_left(tile) + k, strip.top + tile_top(tile) + row)
          pixels[y * stride + x] = plain_mix(pixels[y * stride + x], run.tag[k], run.weight[k])
        }
      }
    }
  }
}

// Expects the picture that measuring every pixel gives. Returns the plans of all the groups' tiles.
// Every row but the last has `padding` pixels after it.
fn compare_with_no_tiles(
  car: Car,
  camera: Camera,
  style: Style,
  steering: F64,
  padding: Size = 0,
) -> List<Plans> {
  Stages { ground, outline, brush } = stages_of(car, camera, style, steering)
  strips = make_strips(ground, car, style)
  stride = camera.width + padding

  var pixels = noise(stride * camera.height - padding)
  var expected = copy pixels, by_marks = copy pixels
  paint(ground, strips, outline, brush, edit pixels, stride)
  plain_paint(ground, outline, brush, edit expected, stride)
  expect pixels == expected

  for strip in strips {
    paint_by_marks(ground, strip, outline, brush, edit by_marks, stride)
  }

  expect by_marks == expected

  strips.flat_map(strip => strip.groups.map(group => outline.plan(group.boxes)))
}

test "most of a picture's tiles are skipped or filled, which changes no pixel" {
  camera = enlarged(tailgate_camera, 4)
  plans = compare_with_no_tiles(hatchback, camera, Style {}, each(0.0, -35.0))
  tiles = camera.width.ceil_div(lanes) * camera.height.ceil_div(tile_height)
  expect plans.sum(plan => (plan.touched() & ~plan.fill).count_ones()) < tiles / 4
  expect plans.sum(plan => plan.fill.count_ones()) > tiles / 10
}

test "most tiles near a line are measured against just that one, which changes no pixel" {
  camera = enlarged(tailgate_camera, 5)
  plans = compare_with_no_tiles(hatchback, camera, Style {}, each(20.0, -0.01))
  meeting = plans.sum(plan => plan.measure.count_ones())
  expect plans.sum(plan => plan.left_arc.count_ones()) > meeting
  expect plans.sum(plan => plan.right_arc.count_ones()) > meeting
  expect plans.sum(plan => plan.bar.count_ones()) > meeting
}

test "positions are kept for the usual angles, and worked out again for a tighter turn" {
  camera = enlarged(tailgate_camera, 4)
  (steering, is_usual) = each((23.0, true), (-65.0, false))
  plans = compare_with_no_tiles(hatchback, camera, Style {}, steering)
  groups =
    make_strips(ground_of(hatchback, camera), hatchback, Style {}).flat_map(strip => strip.groups)

  var missing = 0
  for i, group in groups {
    missing += (plans[i].touched() & ~plans[i].fill & ~group.kept.tiles).count_ones()
  }

  expect (missing == 0) == is_usual
  kept_pixels = groups.sum(group => group.kept.runs.size) * lanes * tile_height
  expect kept_pixels < camera.width * camera.height / 4
}

test "a picture that's large enough to share among cores is painted the same" {
  camera = enlarged(tailgate_camera, 6)
  expect compare_with_no_tiles(hatchback, camera, Style {}, 10.0).size >= min_groups_for_threads
}

test "a large picture's rows can be padded, and lines can run off its right and bottom edges" {
  mount = Mount { height: 0.7, behind: 0.3, pitch_degrees: 80.0 }
  camera = Camera { ..enlarged(tailgate_camera, 5), width: 645, height: 421, mount }
  plans = compare_with_no_tiles(hatchback, camera, Style {}, 10.0, padding: each(1, 123))
  expect plans.size >= min_groups_for_threads
}

test "the middle of a wide line is painted without measuring, which changes no pixel" {
  // With the second opacities, a line's weight rounds one way over the fill and another beside it.
  (line_opacity, fill_opacity, is_even) = each((0.9, 0.2, true), (0.02148436, 0.99, false))
  style = Style { line_width: 0.5, line_opacity, fill_opacity }
  camera = enlarged(tailgate_camera, 4)
  _ = compare_with_no_tiles(hatchback, camera, style, 15.0)

  Stages { ground, outline, brush } = stages_of(hatchback, camera, style, 15.0)
  var solid = 0
  for strip in make_strips(ground, hatchback, style) {
    for i, group in strip.groups {
      edges = brush.soft_edges(group)
      tiles = outline.refine(outline.plan(strip.boxes[i / lanes]), i % lanes, group.boxes, edges)
      solid += tiles.solid.count_ones()
    }
  }

  expect (solid > 0) == is_even
}

test "tiles change no pixel of any picture" (_seed: u32) {
  car = any_car()
  style = Style { bands: any_bands(), line_width: between(0.01, 0.3) }
  padding = sim.one_of([0, 0, 1, 15, 70])
  _ = compare_with_no_tiles(car, enlarged(any_camera(car), 3), style, any_steering(), padding)
}

test "tiles change no pixel of a widened line, even past the ground that the car can reach" (
  _seed: u32,
) {
  (car, steering, bands) = (any_car(), any_steering(), any_bands())
  style = Style { bands, line_width: between(0.001, 0.05) }
  _ = compare_with_no_tiles(car, enlarged(any_close_up(car, steering, bands), 2), style, steering)
}

test "a widened line is drawn in a strip that only sees ground beyond the path" {
  // The bar falls between rows 15 and 16, and row 15 sees ground that's about 20 m past it.
  var camera = Camera { ..tailgate_camera, mount: Mount { height: 1.0, pitch_degrees: 0.0 } }
  camera.lens.center_y = 14.0
  style = Style { bands: [Band { until: 40.0, color: 0xff }] }
  _ = compare_with_no_tiles(hatchback, camera, style, 0.0)
  expect make_strips(ground_of(hatchback, camera), hatchback, style)[0].top == 0
}
