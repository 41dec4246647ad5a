// Which settings and 32-bit pictures are refused, and what's said of them. The refusals of YUV
// frames are in yuv.tests.

import reversing {
  BadSetting, BadSteering, Band, Camera, Car, Lens, Mount, Overlay, Panel, Picture, Style,
  WrongSize, overlay_past_limits,
}
import sim
import ./frames { flat_picture, noisy_picture }
import ./samples { hatchback, readme_camera, tailgate_camera }
import /core/camera { check_camera }

// Returns none if the settings are accepted.
fn refusal(
  car: Car = hatchback,
  camera: Camera = readme_camera,
  style: Style = Style {},
  panels: [Panel] = [],
) -> BadSetting? {
  _ = Overlay.new(car, camera, style, panels) catch e { return e }
  none
}

fn message(car: Car = hatchback, camera: Camera = readme_camera, style: Style = Style {}) -> Text? {
  "{try refusal(car, camera, style)}"
}

test "a bad car is refused in these words" {
  expect message(Car { ..hatchback, width: 0.0 }) == "car.width must be from 0.001 to 100"
  expect message(Car { ..hatchback, wheelbase: 2700.0, rear_overhang: 900.0 })
    == "car.wheelbase must be from 0.001 to 100"
}

test "so is a mount that's beside the car or inside the bumper" {
  beside = Camera { ..readme_camera, mount: Mount { ..readme_camera.mount, right: 1.0 } }
  expect message(camera: beside) == "mount.right must be from -0.9 to 0.9"
  expect message(camera: at_height(0.5))
    == "mount must be above the bumper or behind it, and not inside it"
}

test "so are an opacity in percent, and bands that are missing or out of order" {
  expect message(style: Style { bands: [] }) == "style.bands must be one band or more"
  expect message(style: Style { line_opacity: 90.0 }) == "style.line_opacity must be from 0 to 1"
  expect message(style: Style { bands: [0.5, 0.4].map(until => Band { until, color: 0 }) })
    == "style.bands[1].until must be at least 0.001 beyond the band before it"
}

test "a line can be half a meter wide, and one in centimeters or pixels is refused" {
  expect refusal(style: Style { line_width: 0.5 }) is none
  expect refusal(style: Style { line_width: each(0.501, 1.0, 7.0) }) is some(e)
    and "{e}" == "style.line_width must be from 0.001 m to 0.5 m"
}

fn with_focal_lengths(focal_x: F64, focal_y: F64) -> Camera {
  Camera { ..readme_camera, lens: Lens { ..readme_camera.lens, focal_x, focal_y } }
}

test "a focal length can be 1/64 of its side, and one in millimeters is refused" {
  expect refusal(camera: with_focal_lengths(20.0, 12.5)) is none

  across = "lens.focal_x must be at least 20 pixels, which is 1/64 of the picture's width"
  down = "lens.focal_y must be at least 12.5 pixels, which is 1/64 of the picture's height"
  (x, y, message) = each((19.9, 440.0, across), (440.0, 12.4, down), (1.3, 1.3, across))
  expect refusal(camera: with_focal_lengths(x, y)) is some(e) and "{e}" == message
}

test "a picture size that makes no sense is refused, and the width is named first" {
  bad = each(0, -1, 16_385)
  (width, height, name) =
    each((bad, 121, "camera.width"), (161, bad, "camera.height"), (bad, bad, "camera.width"))

  expect Overlay.new(hatchback, Camera { ..tailgate_camera, width, height }) fails BadSetting(e)
    and "{e}" == "{name} must be from 1 to 16384"
}

// Its focal lengths are long enough for a picture of any size.
const long_lens = Lens { ..tailgate_camera.lens, focal_x: 256.0, focal_y: 256.0 }

test "whatever whole numbers a picture's sides are, a bad one is refused by name" (
  width: Int,
  height: Int,
) {
  _ = check_camera(
    Camera { ..tailgate_camera, width, height, lens: long_lens },
    hatchback,
  ) catch e {
    expect e.name == if 1 <= width <= 16_384 { "camera.height" } else { "camera.width" }
    expect not (1 <= width <= 16_384 and 1 <= height <= 16_384)
    return
  }

  expect 1 <= width <= 16_384 and 1 <= height <= 16_384
}

test "the smallest and largest sides are accepted" {
  (width, height) = each((1, 1), (16_384, 1), (1, 16_384))
  camera = Camera { ..tailgate_camera, width, height }
  overlay = Overlay.new(hatchback, Camera { ..camera, lens: long_lens })
  expect overlay.mark(noisy_picture(camera), 0.0) succeeds
  expect overlay_past_limits(hatchback, camera, Style {}).mark(noisy_picture(camera), 0.0) succeeds
}

test "a bad picture size is named ahead of the focal lengths that are measured against it" {
  camera = with_focal_lengths(1.3, 1.3)
  expect refusal(camera: Camera { ..camera, width: 0 })?.name == "camera.width"
  expect refusal(camera: Camera { ..camera, height: 0 })?.name == "camera.height"
}

fn at_height(height: F64) -> Camera {
  Camera { ..readme_camera, mount: Mount { ..readme_camera.mount, height } }
}

test "a camera can be 10 m up, and a height in centimeters or under the ground is refused" {
  expect refusal(camera: at_height(10.0)) is none
  expect refusal(camera: at_height(each(-1.0, 10.01, 45.0, 100.0))) is some(e)
    and "{e}" == "mount.height must be from 0.001 m to 10 m"
}

test "an overlay takes eight panels, and refuses nine or a bad one" {
  last_pixel = Panel { left: 1279, top: 799, width: 1, height: 1 }
  too_wide = Panel { ..last_pixel, width: 2 }
  expect refusal(panels: List.filled(8, last_pixel)) is none
  expect refusal(panels: List.filled(9, last_pixel))?.name == "panels"
  expect refusal(panels: [last_pixel, too_wide, too_wide])?.name == "panels[1]"
}

// It rises all the way, but is too steep to tabulate.
const steep_curve: [F64; 4] = [-0.03, 0.002, 0.0, 5.0]

test "a curve that folds back is named ahead of the mount, and one that's too steep after it" {
  (curve, height, expected): ([F64; 4], F64, Text) = each(
    (steep_curve, 1.0, "lens.curve must be smooth enough to interpolate in 65536 steps"),
    (steep_curve, 100.0, "mount.height must be from 0.001 m to 10 m"),
    (
      [-0.2, 0.0, 0.0, 0.0],
      100.0,
      "lens.curve must be rising all the way across the field of view",
    ),
  )

  camera = Camera { ..at_height(height), lens: Lens { ..readme_camera.lens, curve } }
  expect message(camera: camera) == expected
}

test "a lens that's too steep is named after the car, and ahead of the style and the panels" {
  camera = Camera { ..readme_camera, lens: Lens { ..readme_camera.lens, curve: steep_curve } }
  panel = Panel { left: 0, top: 0, width: 10, height: 10 }
  expect refusal(camera: camera, panels: [Panel { ..panel, width: 0 }])?.name == "lens.curve"
  expect refusal(camera: camera, panels: List.filled(9, panel))?.name == "lens.curve"
  expect refusal(camera: camera, style: Style { line_width: 0.0 })?.name == "lens.curve"
  expect refusal(Car { ..hatchback, width: 0.0 }, camera)?.name == "car.width"
}

// These have a case of each way that a car, a camera, a style or some panels can be refused.
fn any_bad_car() -> Car {
  bad = sim.one_of([0.0, 2700.0, F64.nan()])
  sim.one_of([
    Car { ..hatchback, width: bad },
    Car { ..hatchback, wheelbase: bad },
    Car { ..hatchback, rear_overhang: bad },
    Car { ..hatchback, bumper_height: bad },
  ])
}

fn any_bad_camera() -> Camera {
  var camera = tailgate_camera
  match Sim.below(16) {
    0 => camera.width = 0
    1 => camera.height = 16_385
    2 => camera.lens.focal_x = 1.3
    3 => camera.lens.focal_y = F64.nan()
    4 => camera.lens.center_x = F64.nan()
    5 => camera.lens.center_y = F64.infinity()
    6 => camera.lens.field_of_view_degrees = 361.0
    7 => camera.lens.curve[0] = -0.2
    8 => camera.lens.curve = steep_curve
    9 => camera.mount.height = 100.0
    10 => camera.mount.height = 0.5
    11 => camera.mount.behind = 101.0
    12 => camera.mount.right = 1.0
    13 => camera.mount.pitch_degrees = 361.0
    14 => camera.mount.yaw_degrees = 361.0
    else => camera.mount.roll_degrees = 361.0
  }

  camera
}

fn any_bad_style() -> Style {
  sim.one_of([
    Style { line_width: 7.0 },
    Style { line_opacity: 90.0 },
    Style { fill_opacity: 20.0 },
    Style { bands: [] },
    Style { bands: [Band { until: 300.0, color: 0 }] },
    Style { bands: Style {}.bands.reversed() },
  ])
}

fn any_bad_panels() -> List<Panel> {
  panel = Panel { left: 0, top: 0, width: 10, height: 10 }
  bad = [Panel { ..panel, width: 0 }, Panel { ..panel, height: 0 }, Panel { ..panel, left: -1 }]
  sim.one_of([[sim.one_of(bad)], List.filled(9, panel)])
}

test "any fault of the car is named first, then the camera's, the style's and the panels'" (
  _seed: u32,
) {
  (car, camera, style, panels) =
    (any_bad_car(), any_bad_camera(), any_bad_style(), any_bad_panels())
  expect refusal(car) is some(e) and refusal(car, camera, style, panels) == e
  expect refusal(hatchback, camera) is some(e) and refusal(hatchback, camera, style, panels) == e
  expect refusal(hatchback, tailgate_camera, style) is some(e)
    and refusal(hatchback, tailgate_camera, style, panels) == e
}

type Setting =
  | car_width
  | wheelbase
  | overhang
  | bumper_height
  | focal
  | center
  | curve
  | field_of_view
  | height
  | behind
  | pitch
  | reach
  | line_width
  | steering

test "whatever one number is, it's either refused or the frame is marked" (
  setting: Setting,
  value: F64,
) {
  var car = hatchback, camera = Camera { ..tailgate_camera, width: 81, height: 3 }
  var style = Style {}, steering = 20.0
  camera.lens.center_y = -10.0
  match setting {
    :car_width => car.width = value
    :wheelbase => car.wheelbase = value
    :overhang => car.rear_overhang = value
    :bumper_height => car.bumper_height = value
    :focal => camera.lens.focal_x = value
    :center => camera.lens.center_x = value
    :curve => camera.lens.curve[1] = value
    :field_of_view => camera.lens.field_of_view_degrees = value
    :height => camera.mount.height = value
    :behind => camera.mount.behind = value
    :pitch => camera.mount.pitch_degrees = value
    :reach => style.bands[2].until = value
    :line_width => style.line_width = value
    :steering => steering = value
  }

  marked = Overlay.new(car, camera, style).mark(noisy_picture(camera), steering) catch e {
    expect e is BadSetting(_) | BadSteering(_)
    return
  }

  expect value.is_finite()
  expect marked.hidden.all(hidden => 0.0 <= hidden.from < hidden.to <= style.reach())
}

test "a picture of another size is refused" {
  overlay = Overlay.new(hatchback, tailgate_camera)
  pixels = noisy_picture(tailgate_camera).pixels
  picture = each(
    Picture { width: 121, height: 161, pixels },
    Picture { width: 161, height: 121, pixels: pixels[1..] },
    Picture { width: 161, height: 121, pixels: pixels + [0] },
    Picture { width: 161, height: 121, pixels: [] },
  )

  expect overlay.mark(picture, 0.0) fails WrongSize { width: 161, height: 121 }
}

test "nothing is drawn for a bad stride or steering angle" {
  overlay = Overlay.new(hatchback, tailgate_camera)
  var pixels = noisy_picture(tailgate_camera).pixels
  for stride in [Int.min_value(), -161, 0, 160, 162, Int.max_value()] {
    expect overlay.draw(edit pixels, stride, 0.0) fails WrongSize { .. }
  }

  expect overlay.draw(edit pixels, 161, each(F64.nan(), 450.0)) fails BadSteering { .. }
  expect pixels == noisy_picture(tailgate_camera).pixels
}

test "a bad stride is named ahead of a bad steering angle, and neither changes a pixel" {
  overlay = Overlay.new(hatchback, readme_camera)
  var pixels = flat_picture(readme_camera).pixels
  expect overlay.draw(edit pixels, 1279, 72.0) fails WrongSize(e)
    and "{e}" == "the picture must be 1280 by 800 pixels, as the camera's are"
  expect overlay.draw(edit pixels, 1280, 72.0) fails BadSteering(e)
    and "{e}" == "the car's front wheels can't be turned by 72 degrees"
  expect pixels == flat_picture(readme_camera).pixels
}
