import ./tests/frames { flat_picture, gray_pixel, noisy_picture }
import ./tests/plain
import ./tests/samples {
  any_bands, any_camera, any_car, any_close_up, any_steering, between, hatchback, readme_camera,
  tailgate_camera,
}
import ./tests/stages { rays_of }

// For settings that `Overlay.new` refuses as slips of units, which are the hardest to draw safely.
pub fn overlay_past_limits(car: Car, camera: Camera, style: Style) -> Overlay {
  Overlay.assemble(car, camera, rays_of(camera), style, [])
}

// `band` is the nearest that the point is on, or the number of bands if there's none.
data Mark { band: Int, fill: F64, coverage: F64 }

// The mark that a ground point should get if no line is widened. Returns none if it's so close to
// the edge of a line that the ground's tolerance could change its color.
fn plain_mark(car: Car, camera: Camera, style: Style, steering: F64, point: GroundPoint) -> Mark? {
  half_line = style.line_width / 2.0
  var nearest = style.bands.size, closest = F64.infinity(), fill = 0.0, from = 0.0
  for i, band in style.bands {
    distance = plain.line_distance(car, steering, from, band.until, point)
    if distance.is_near(half_line, 1e-5 * (plain.slant(camera, point) + 10.0)) { return none }

    is_swept = plain.is_swept(car, steering, from, band.until, point)
    if is_swept or distance < half_line { nearest = min(nearest, i) }
    if is_swept { fill = style.fill_opacity }
    (closest, from) = (min(closest, distance), band.until)
  }

  pixel_size = plain.slant(camera, point) / max(camera.lens.focal_x, camera.lens.focal_y)
  coverage = ((half_line - closest) / min(pixel_size, half_line)).clamp(0.0, 1.0)
  Mark { band: nearest, fill, coverage }
}

// For each pixel that's within 3 pixels of some line's middle, how far it is from each band's.
fn distances_to_middles(
  car: Car,
  camera: Camera,
  style: Style,
  steering: F64,
) -> Map<(Int, Int), List<F64>> {
  var distances = Map<(Int, Int), List<F64>>()
  for dot in plain.middles(car, camera, steering, style.bands) {
    (left, top) =
      (dot.spot.x.floor().to_int_clamped(-9, 99_999), dot.spot.y.floor().to_int_clamped(-9, 99_999))
    for y in top - 3..=top + 3 {
      for x in left - 3..=left + 3 {
        distance = (F64(x) - dot.spot.x).hypot(F64(y) - dot.spot.y)
        if distance > 3.0 { continue }

        edit by_band =
          distances.get_or_insert_by((x, y), () => List.filled(style.bands.size, F64.infinity()))
        by_band[dot.band] = min(by_band[dot.band], distance)
      }
    }
  }

  distances
}

// Whether a pixel has the mark, or else one that widening could make of it. That may give it a
// nearer band's color, and cover more of it, by a share that fades to nothing at 3 pixels.
fn has_mark(before: u32, after: u32, style: Style, mark: Mark, distances: [F64]) -> Bool {
  most = (1.5 - (distances.min() else 3.0) / 2.0).clamp(mark.coverage, 1.0)
  opacities =
    [mark.coverage, most].map(share => mark.fill + (style.line_opacity - mark.fill) * share)
  if after == before and opacities[0] == 0.0 { return true }

  for i, band in style.bands {
    may_win = i == mark.band or (i < mark.band and distances.get(i) is some(d) and d <= 3.0)
    is_mixed = [0, 1, 2].all(k => {
      (from, to) = (F64(before.le_bytes()[k]), F64(band.color.le_bytes()[k]))
      (a, b) = (from + (to - from) * opacities[0], from + (to - from) * opacities[1])
      min(a, b) - 2.0 <= F64(after.le_bytes()[k]) <= max(a, b) + 2.0
    })

    if may_win and is_mixed and opacities != [0.0, 0.0] { return true }
  }

  false
}

// Returns how many of the compared pixels were marked.
fn compare_with_plain(
  car: Car,
  camera: Camera,
  style: Style,
  steering: F64,
  every_nth: Int,
) -> Int {
  overlay = Overlay.new(car, camera, style)
  picture = noisy_picture(camera)
  marked = overlay.mark(picture, steering).picture
  distances = distances_to_middles(car, camera, style, steering)
  var count = 0
  for index in 0..picture.pixels.size by every_nth {
    (x, y) = (index % camera.width, index / camera.width)
    (before, after) = (picture.pixels[index], marked.pixels[index])
    seen = plain.seen_at(car, camera, F64(x), F64(y))
    if seen is :ground(point) and overlay.ground_at(x, y) is not none {
      mark = plain_mark(car, camera, style, steering, point) else continue
      expect after >> 24 == before >> 24
      expect has_mark(before, after, style, mark, distances.get((x, y)) else [])
      count += Int(after != before)
    } else {
      expect after == before
    }
  }

  count
}

test "a tailgate camera's picture is marked as the plain calculation would mark it" {
  steering = each(0.0, 35.0, -12.0)
  expect compare_with_plain(hatchback, tailgate_camera, Style {}, steering, every_nth: 1) > 3000
}

test "any picture is marked as the plain calculation would mark it" (_seed: u32) {
  car = any_car()
  style = Style {
    bands: any_bands(),
    line_width: between(0.03, 0.3),
    line_opacity: between(0.0, 1.0),
    fill_opacity: between(0.0, 1.0),
  }

  expect compare_with_plain(car, any_camera(car), style, any_steering(), every_nth: 3) >= 0
}

test "so is a close-up of any line, however thin" (_seed: u32) {
  (car, steering, bands) = (any_car(), any_steering(), any_bands())
  style = Style { bands, line_width: between(0.001, 0.1) }
  camera = any_close_up(car, steering, bands)
  expect compare_with_plain(car, camera, style, steering, every_nth: 3) >= 0
}

test "the sky and the bumper are untouched, even by lines that cover all the ground" {
  style = Style { bands: [Band { until: 100.0, color: 0 }], line_width: 100.0, line_opacity: 1.0 }
  picture = noisy_picture(tailgate_camera)
  marked = overlay_past_limits(hatchback, tailgate_camera, style).mark(picture, 30.0).picture
  var kept = 0, changed = 0
  for index, pixel in marked.pixels {
    (x, y) = (F64(index % picture.width), F64(index / picture.width))
    if plain.seen_at(hatchback, tailgate_camera, x, y) is :ground(_) {
      changed += Int(pixel != picture.pixels[index])
    } else {
      expect pixel == picture.pixels[index]
      kept += 1
    }
  }

  expect kept > 8000 and changed > 8000
}

test "the marked picture comes with the parts that are out of view" {
  marked = Overlay.new(hatchback, tailgate_camera).mark(noisy_picture(tailgate_camera), 0.0)
  expect marked.hidden.map(h => (h.part, h.cause, h.from, h.to.round_to(3)))
    == Part.all.map(part => (part, Cause.behind_bumper, 0.0, 0.14))
}

// A gray picture, with the wheels turned 25 degrees.
fn marked_gray(camera: Camera, style: Style = Style {}) -> Marked {
  Overlay.new(hatchback, camera, style).mark(flat_picture(camera), 25.0)
}

test "a style that can't be seen changes no pixel, and has the same report" {
  marked = marked_gray(readme_camera, Style { line_opacity: 0.0, fill_opacity: 0.0 })
  expect marked.picture.pixels.all(pixel => pixel == gray_pixel)
  expect marked.hidden == marked_gray(readme_camera).hidden
}

test "mirroring moves a line to the picture's other side, and names the same corners" {
  (is_mirrored, on_line, opposite) = each((true, 967, 312), (false, 312, 967))
  camera = Camera { ..readme_camera, is_mirrored }
  Marked { picture, hidden } = marked_gray(camera)
  expect picture.pixels[594 * 1280 + on_line] == 0xef_2e_2e
  expect picture.pixels[594 * 1280 + opposite] == gray_pixel
  expect hidden == marked_gray(readme_camera).hidden
  expect Overlay.new(hatchback, camera).ground_at(on_line, 594) is some(point)
    and (point.right.round_to(3), point.behind.round_to(3)) == (0.976, 0.345)
}

test "padding between rows is left alone, and the last row needs none" {
  overlay = Overlay.new(hatchback, tailgate_camera)
  picture = noisy_picture(tailgate_camera)
  padding = [u32(7); 15]
  var buffer = picture.pixels.chunks(161).map(row => copy row).join(padding)
  var expected =
    overlay.mark(picture, 35.0).picture.pixels.chunks(161).map(row => copy row).join(padding)
  if each(false, true) {
    buffer.extend(padding)
    expected.extend(padding)
  }

  _ = overlay.draw(edit buffer, 176, 35.0)
  expect buffer == expected
}

test "a picture of one row can have any stride" {
  var camera = Camera { ..tailgate_camera, height: 1 }
  camera.lens.center_y = 0.0
  overlay = Overlay.new(hatchback, camera)
  var pixels = noisy_picture(camera).pixels
  _ = overlay.draw(edit pixels, each(161, 1 << 56, Int.max_value()), 10.0)
  expect pixels == overlay.mark(noisy_picture(camera), 10.0).picture.pixels
  expect pixels != noisy_picture(camera).pixels
}
