// Which settings `Overlay.new` refuses, and what it says of them.

import reversing { BadSetting, Camera, Car, Lens, Mount, Overlay, Panel, Style }
import ./samples { hatchback, readme_camera }

// Returns none if the settings are accepted.
fn refusal(
  car: Car = hatchback,
  camera: Camera = readme_camera,
  style: Style = Style {},
  panels: [Panel] = [],
) -> BadSetting? {
  _ = Overlay.new(car, camera, style, panels) catch e { return e }
  none
}

test "a line can be half a meter wide, and one in centimeters or pixels is refused" {
  expect refusal(style: Style { line_width: 0.5 }) is none
  expect refusal(style: Style { line_width: each(0.501, 1.0, 7.0) }) is some(e)
    and "{e}" == "style.line_width must be from 0.001 m to 0.5 m"
}

fn with_focal_lengths(focal_x: F64, focal_y: F64) -> Camera {
  Camera { ..readme_camera, lens: Lens { ..readme_camera.lens, focal_x, focal_y } }
}

test "a focal length can be 1/64 of its side, and one in millimeters is refused" {
  expect refusal(camera: with_focal_lengths(20.0, 12.5)) is none

  across = "lens.focal_x must be at least 20 pixels, which is 1/64 of the picture's width"
  down = "lens.focal_y must be at least 12.5 pixels, which is 1/64 of the picture's height"
  (x, y, message) = each((19.9, 440.0, across), (440.0, 12.4, down), (1.3, 1.3, across))
  expect refusal(camera: with_focal_lengths(x, y)) is some(e) and "{e}" == message
}

test "a bad picture size is named ahead of the focal lengths that are measured against it" {
  camera = with_focal_lengths(1.3, 1.3)
  expect refusal(camera: Camera { ..camera, width: 0 })?.name == "camera.width"
  expect refusal(camera: Camera { ..camera, height: 0 })?.name == "camera.height"
}

fn at_height(height: F64) -> Camera {
  Camera { ..readme_camera, mount: Mount { ..readme_camera.mount, height } }
}

test "a camera can be 10 m up, and a height in centimeters is refused" {
  expect refusal(camera: at_height(10.0)) is none
  expect refusal(camera: at_height(each(10.01, 45.0, 100.0))) is some(e)
    and "{e}" == "mount.height must be from 0.001 m to 10 m"
}

// It rises all the way, but is too steep to tabulate.
const steep_curve: [F64; 4] = [-0.03, 0.002, 0.0, 5.0]

test "a lens that's too steep is named after the car, and ahead of the style and the panels" {
  camera = Camera { ..readme_camera, lens: Lens { ..readme_camera.lens, curve: steep_curve } }
  panel = Panel { left: 0, top: 0, width: 10, height: 10 }
  expect refusal(camera: camera, panels: [Panel { ..panel, width: 0 }])?.name == "lens.curve"
  expect refusal(camera: camera, panels: List.filled(9, panel))?.name == "lens.curve"
  expect refusal(camera: camera, style: Style { line_width: 0.0 })?.name == "lens.curve"
  expect refusal(Car { ..hatchback, width: 0.0 }, camera)?.name == "car.width"
}
