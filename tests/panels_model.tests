// Compares drawing around panels with what a supplier would do without them, which is to draw on
// the whole frame, and then put the panels' pixels back.

import reversing { Camera, Car, Overlay, Panel, Style }
import sim
import ./frames { Format, Frame, sized_for }
import ./plain
import ./samples {
  any_bands, any_camera, any_car, any_close_up, any_panels, any_steering, between, enlarged,
  hatchback, noise, tailgate_camera, usual,
}
import ./stages { ground_of }
import /core/paint { is_worth_threads }
import /core/tiles { make_strips }

// Compares the ground points, a 32-bit frame and a YUV one. All their rows are padded.
fn compare_with_putting_back(
  format: Format,
  car: Car,
  camera: Camera,
  style: Style,
  panels: [Panel],
  steering: F64,
) {
  (overlay, bare) = (Overlay.new(car, camera, style, panels), Overlay.new(car, camera, style))
  stride = camera.width + 3
  pixels_before = noise(stride * camera.height)
  frame_before = Frame.of_noise(format, camera, [1, 5])

  var expected_pixels = copy pixels_before, expected_frame = copy frame_before
  _ = bare.draw(edit expected_pixels, stride, steering)
  _ = expected_frame.draw(bare, usual, steering)
  for y in 0..camera.height {
    for x in 0..camera.width {
      is_covered = plain.is_covered(panels, x, y)
      expect overlay.ground_at(x, y) == if is_covered { none } else { bare.ground_at(x, y) }
      if not is_covered { continue }

      expected_pixels[y * stride + x] = pixels_before[y * stride + x]
      for (plane, at) in frame_before.places(x, y) {
        expected_frame.planes[plane].bytes[at] = frame_before.planes[plane].bytes[at]
      }
    }
  }

  var pixels = copy pixels_before, frame = copy frame_before
  _ = overlay.draw(edit pixels, stride, steering)
  _ = frame.draw(overlay, usual, steering)
  expect pixels == expected_pixels
  expect frame == expected_frame
}

test "any panels keep their own pixels, and change nothing else" (format: Format, _seed: u32) {
  (car, steering, bands) = (any_car(), any_steering(), any_bands())
  view = if Sim.below(2) == 0 { any_camera(car) } else { any_close_up(car, steering, bands) }
  camera = sized_for(format, enlarged(view, sim.one_of([1, 1, 3])))
  style = Style {
    bands,
    line_width: between(0.001, sim.one_of([0.02, 0.5])),
    line_opacity: between(0.0, 1.0),
    fill_opacity: between(0.0, 1.0),
  }

  compare_with_putting_back(format, car, camera, style, any_panels(camera), steering)
}

test "so do those in a picture that's shared among cores, even in the tightest turns" {
  format = each(Format.all)
  (line_width, steering) = each((0.5, 15.0), (0.07, -65.0))
  camera = sized_for(format, enlarged(tailgate_camera, 6))
  panels = [
    Panel { left: 0, top: 301, width: 966, height: 1 },
    Panel { left: 481, top: 0, width: 1, height: 726 },
    Panel { left: 193, top: 367, width: 131, height: 51 },
    Panel { left: 576, top: 336, width: 128, height: 32 },
  ]

  style = Style { line_width }
  ground = ground_of(hatchback, camera, panels)
  expect is_worth_threads(make_strips(ground, hatchback, style))
  compare_with_putting_back(format, hatchback, camera, style, panels, steering)
}

test "so does one that cuts the path in two, or covers the whole picture" {
  format = each(Format.all)
  (top, height) = each((45, 36), (0, 120))
  camera = Camera { ..tailgate_camera, width: 160, height: 120 }
  panel = Panel { left: 0, top, width: 160, height }
  compare_with_putting_back(format, hatchback, camera, Style {}, [panel], 20.0)
}
