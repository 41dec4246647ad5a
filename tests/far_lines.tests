// Lines that are too far away or too narrow to show, unless they're widened.

import reversing { Band, Camera, Car, Lens, Mount, Overlay, Picture, Style, overlay_past_limits }
import sim
import ./frames { flat_picture }
import ./plain
import ./samples {
  any_bands, any_camera, any_car, any_close_up, any_steering, between, hatchback, low_camera,
  readme_camera,
}
import /core/style { green, red, yellow }

// A black picture, once it's marked.
type Drawing { overlay: Overlay, picture: Picture }

fn Drawing.new(car: Car, camera: Camera, style: Style, steering: F64) -> Drawing {
  overlay = Overlay.new(car, camera, style)
  picture = overlay.mark(flat_picture(camera, 0), steering).picture
  Drawing { overlay, picture }
}

fn Drawing.pixel(self, x: Int, y: Int) -> u32 { @picture.pixels[y * @picture.width + x] }

// Returns none unless the pixel has that color.
fn Drawing.opacity_of(self, color: u32, x: Int, y: Int) -> F64? {
  (found, full) = (@pixel(x, y).le_bytes(), color.le_bytes())
  opacity = F64(found.max() else 0) / F64(full.max() else 0)
  for i in 0..3 {
    if not F64(found[i]).is_near(F64(full[i]) * opacity, 1.5) { return none }
  }

  opacity
}

// Whether the pixel is at least half covered by a line of that color, with the default opacities.
fn Drawing.shows(self, color: u32, x: Int, y: Int) -> Bool {
  @opacity_of(color, x, y) is some(opacity) and opacity >= 0.45
}

fn reaching(red_end: F64, yellow_end: F64, green_end: F64) -> Style {
  Style {
    bands: [
      Band { until: red_end, color: red },
      Band { until: yellow_end, color: yellow },
      Band { until: green_end, color: green },
    ],
  }
}

test "a low camera's far bar shows, and is no wider than it needs to be" {
  drawing = Drawing.new(hatchback, low_camera, Style {}, 0.0)
  expect drawing.shows(green, 319, 241) or drawing.shows(green, 319, 242)
  expect drawing.pixel(319, 238) == 0
  expect drawing.opacity_of(green, 319, 245) is some(tint) and tint.is_near(0.2, 0.004)
}

test "a bar at 10 m shows, and the side lines don't flare out to meet it" {
  drawing = Drawing.new(hatchback, readme_camera, reaching(0.5, 5.0, 10.0), 0.0)
  expect drawing.shows(green, 639, 183) or drawing.shows(green, 639, 184)
  expect drawing.pixel(689, 189) == 0
}

test "where two widened bars fall on one pixel, the nearer one wins" {
  drawing = Drawing.new(hatchback, low_camera, reaching(0.5, 3.0, 3.01), 0.0)
  (above, below) = (drawing.opacity_of(yellow, 319, 241), drawing.opacity_of(yellow, 319, 242))
  expect above is some(a) and below is some(b) and max(a, b) >= 0.45
}

test "a bar at 100 m shows, and doesn't spread to the sky or along the horizon" {
  drawing = Drawing.new(hatchback, low_camera, reaching(0.5, 1.5, 100.0), 0.0)
  expect [(319, 209), (320, 209), (319, 210), (320, 210)].any(
    ((x, y)) => drawing.shows(green, x, y)
  )
  expect drawing.overlay.ground_at(319, 208) is none and drawing.pixel(319, 208) == 0
  expect drawing.overlay.ground_at(340, 209) is not none and drawing.pixel(340, 209) == 0
}

// At each point of a line's middle whose four pixels have ground points, one of them has to show
// its band or a nearer one. Returns how many such squares of pixels there are.
fn expect_unbroken(car: Car, camera: Camera, style: Style, steering: F64) -> Int {
  // A tint would make up for a line that covers less than half.
  drawing = Drawing.new(car, camera, Style { ..style, fill_opacity: 0.0 }, steering)
  var squares = Set<(Int, Int, Int)>()
  for dot in plain.middles(car, camera, steering, style.bands) {
    if dot.spot.is_in_circle
        and dot.spot.x.floor().to_int() is some(x)
        and dot.spot.y.floor().to_int() is some(y) {
      squares.add((x, y, dot.band))
    }
  }

  var count = 0
  for (left, top, band) in squares {
    four = [(left, top), (left + 1, top), (left, top + 1), (left + 1, top + 1)]
    if four.any(((x, y)) => drawing.overlay.ground_at(x, y) is none) { continue }

    nearer = style.bands[..band + 1]
    if not four.any(((x, y)) => nearer.any(near => drawing.shows(near.color, x, y))) {
      panic("band {band} has a gap by ({left}, {top})")
    }

    count += 1
  }

  count
}

test "a low camera's lines are unbroken" {
  (pitch_degrees, steering) = each((8.0, 0.0), (30.0, 0.0), (30.0, 25.0), (30.0, -35.0))
  camera = Camera { ..low_camera, mount: Mount { ..low_camera.mount, pitch_degrees } }
  expect expect_unbroken(hatchback, camera, Style {}, steering) > 1000
}

test "lines that are 5 mm wide are unbroken" {
  style = Style { line_width: 0.005 }
  expect expect_unbroken(hatchback, readme_camera, style, each(0.0, 25.0, -35.0)) > 2000
}

test "a bar that's halfway between two rows shows at every width, from thin to ample" {
  var camera = Camera { ..low_camera, width: 8, height: 8 }
  (camera.lens.focal_x, camera.lens.focal_y) = (20_000.0, 20_000.0)  // A row is 1 mm of ground.
  spot = plain.spot_of(camera, plain.bumper_point(hatchback, 0.0, 0.0, 3.0))
  camera.lens.center_x += 3.5 - spot.x
  camera.lens.center_y += 3.5 - spot.y
  style = Style { line_width: F64(each(10..40)) / 10_000.0 }
  expect expect_unbroken(hatchback, camera, style, 0.0) == 7
}

test "a path that fits between four pixels shows, however wide its lines are" {
  car = Car { ..hatchback, width: 0.001 }
  lens = Lens { ..low_camera.lens, center_x: 3.5, center_y: 3.5, field_of_view_degrees: 10.0 }
  mount = Mount { height: 10.0, pitch_degrees: 90.0 }
  camera = Camera { width: 8, height: 8, is_mirrored: true, lens, mount }
  style = Style { bands: [Band { until: 0.001, color: red }], line_width: F64(each(5..15)) / 100.0 }
  expect expect_unbroken(car, camera, style, 0.0) == 1
}

test "lines that run along the horizon and turn back are unbroken" {
  style = reaching(0.5, 30.0, 100.0)
  expect expect_unbroken(hatchback, low_camera, style, each(0.0, 1.0, -4.0, 35.0)) > 1000
}

test "any line that's in view is unbroken" (_seed: u32) {
  (car, steering, bands) = (any_car(), any_steering(), any_bands())
  camera = if Sim.below(3) == 0 { any_camera(car) } else { any_close_up(car, steering, bands) }
  style = Style { bands, line_width: between(0.001, sim.one_of([0.01, 0.3])) }
  expect expect_unbroken(car, camera, style, steering) >= 0
}

test "a lens that's too extreme to follow doesn't hold up a frame" {
  focal = each(1e-300, 1e9, 1e15, 1e300, F64.max_value())
  var camera = Camera { ..low_camera, width: 8, height: 8 }
  (camera.lens.focal_x, camera.lens.focal_y) = (focal, each(focal, 220.0))
  (camera.lens.center_x, camera.lens.center_y, camera.mount.right) = (4.0, 4.0, 0.9)
  style = reaching(0.5, 1.5, 100.0)
  overlay = if focal < 1.0 {
    overlay_past_limits(hatchback, camera, style)
  } else {
    Overlay.new(hatchback, camera, style)
  }

  expect overlay.mark(flat_picture(camera, 0), 0.0) succeeds
}
