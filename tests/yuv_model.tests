// Compares every byte of a YUV frame with what a plain model makes of it, a pixel at a time.

import reversing { Band, Camera, Car, Encoding, Mount, Overlay, Style, overlay_past_limits }
import sim
import ./frames { Format, Frame, sized_for }
import ./plain
import ./samples {
  any_bands, any_camera, any_car, any_close_up, any_steering, between, enlarged, hatchback,
  tailgate_camera, usual,
}
import ./stages { Stages, ground_of, stages_of }
import /core/ground { Run }
import /core/lanes { lanes }
import /core/outline { no_band }
import /core/paint { is_worth_threads }
import /core/strokes { widening_at }
import /core/tiles { make_strips }

// The weight is in 256ths.
data Warning { band: Int, weight: Int }

// For each pixel that's on a band. Every one is measured against every line, with no tiles.
fn warnings_of(car: Car, camera: Camera, style: Style, steering: F64) -> List<Warning?> {
  bands = List.filled_by(style.bands.size, i => Band { ..style.bands[i], color: u32(i) })
  Stages { ground, outline, brush } = stages_of(car, camera, Style { ..style, bands }, steering)

  var warnings = List<Warning?>.filled(camera.width * camera.height, none)
  var runs = List.filled(camera.height, Run.no_ground())
  for left in 0..camera.width by lanes {
    ground.trace_runs(left, 0, edit runs)
    for y, run in runs {
      found = outline.measure(run, widening_at(outline.strokes, left, y))
      for k, weight in brush.weigh(run, found, outline.half_line) {
        if run.is_ground(k) and found.tag[k] != no_band {
          warnings[y * camera.width + left + k] = Warning { band: found.tag[k], weight }
        }
      }
    }
  }

  warnings
}

fn Frame.mix(edit self, place: (Int, Int), toward: u8, weight: Int) {
  edit byte = @planes[place.0].bytes[place.1]
  exact = F64(byte) + (F64(toward) - F64(byte)) * F64(weight) / 256.0
  byte = u8(exact.round().to_int_clamped(0, 255))
}

// The pixels that share the U and V of the block whose top left pixel is (x, y).
fn block_at(format: Format, x: Int, y: Int) -> List<(Int, Int)> {
  if format == :nv12 {
    [(x, y), (x + 1, y), (x, y + 1), (x + 1, y + 1)]
  } else {
    [(x, y), (x + 1, y)]
  }
}

// Returns whether anything was drawn.
fn compare_with_model(
  format: Format,
  car: Car,
  camera: Camera,
  style: Style,
  steering: F64,
  encoding: Encoding = usual,
  padding: [Int; 2] = [0, 0],
) -> Bool {
  overlay = Overlay.new(car, camera, style)
  warnings = warnings_of(car, camera, style, steering)
  colors = style.bands.map(band => plain.yuv_of(band.color, encoding))
  before = Frame.of_noise(format, camera, padding)
  var expected = copy before, frame = copy before
  for top in 0..camera.height by block_at(format, 0, 0).size / 2 {
    for left in 0..camera.width by 2 {
      block = block_at(format, left, top)
      var nearest = style.bands.size, greatest = 0
      for (x, y) in block {
        Warning { band, weight } = warnings[y * camera.width + x] else continue
        expected.mix(before.places(x, y)[0], colors[band][0], weight)
        (nearest, greatest) = (min(nearest, band), max(greatest, weight))
      }

      if greatest > 0 and block.all(((x, y)) => overlay.ground_at(x, y) is not none) {
        for i in 1..3 {
          expected.mix(before.places(left, top)[i], colors[nearest][i], greatest)
        }
      }
    }
  }

  hidden = frame.draw(overlay, encoding, steering)
  expect frame == expected

  // A 32-bit frame that has each Y in its low byte gets the same Y and the same report.
  luma_bands =
    style.bands.map(band => Band { ..band, color: plain.yuv_of(band.color, encoding)[0] })
  var pixels = lumas_of(before, camera)
  in_32_bits = Overlay.new(car, camera, Style { ..style, bands: luma_bands })
  expect in_32_bits.draw(edit pixels, camera.width, steering) == hidden
  expect pixels == lumas_of(frame, camera)

  frame != before
}

fn lumas_of(frame: Frame, camera: Camera) -> List<u32> {
  List.filled_by(camera.width * camera.height, at => {
    u32(frame.pixel(at % camera.width, at / camera.width)[0])
  })
}

// Colors repeat, are in no order and may have a top byte, and either opacity may be the greater.
fn any_style(bands: [Band]) -> Style {
  colors: [u32; 4] = [0x00_0000, 0xffff_ffff, 0x00_00ff, u32(Sim.below(1 << 32))]
  Style {
    bands: bands.map(band => Band { ..band, color: sim.one_of(colors) }),
    line_width: between(0.001, sim.one_of([0.02, 0.5])),
    line_opacity: between(0.0, 1.0),
    fill_opacity: between(0.0, 1.0),
  }
}

test "any frame is drawn as the model would draw it" (
  format: Format,
  encoding: Encoding,
  _seed: u32,
) {
  (car, steering, bands) = (any_car(), any_steering(), any_bands())
  view = if Sim.below(2) == 0 { any_camera(car) } else { any_close_up(car, steering, bands) }
  camera = sized_for(format, enlarged(view, sim.one_of([1, 1, 3])))
  padding = [sim.one_of([0, 1, 70]), sim.one_of([0, 3, 64])]
  _ = compare_with_model(format, car, camera, any_style(bands), steering, encoding, padding)
}

test "so is one that's shared among cores, with lines that run off its right and bottom edges" {
  format = each(Format.all)
  mount = Mount { height: 0.7, behind: 0.3, pitch_degrees: 80.0 }
  camera =
    sized_for(format, Camera { ..enlarged(tailgate_camera, 5), width: 646, height: 421, mount })
  expect is_worth_threads(make_strips(ground_of(hatchback, camera), hatchback, Style {}))
  expect compare_with_model(format, hatchback, camera, Style {}, 10.0, padding: [1, 123])
}

test "so are wide lines, and a turn that's too tight for the ground that's kept" {
  format = each(Format.all)
  (line_width, steering) = each((0.5, 15.0), (0.07, -65.0))
  camera = sized_for(format, enlarged(tailgate_camera, 3))
  expect compare_with_model(format, hatchback, camera, Style { line_width }, steering)
}

test "so are hundreds of bands, whose colors are in no order" {
  format = each(Format.all)
  bands = List.filled_by(300, i => Band { until: F64(i + 1) / 100.0, color: u32(i) *% 0x9e37_79b1 })
  style = Style { bands, line_width: 0.002 }
  expect compare_with_model(format, hatchback, sized_for(format, tailgate_camera), style, 20.0)
}

test "no byte of the sky or the bumper changes, even under lines that cover all the ground" {
  style = Style {
    bands: [Band { until: 100.0, color: 0xff }],
    line_width: 100.0,
    line_opacity: 1.0,
  }

  format = each(Format.all)
  camera = sized_for(format, tailgate_camera)
  before = Frame.of_noise(format, camera)
  var frame = copy before, kept = 0, changed = 0
  _ = frame.draw(overlay_past_limits(hatchback, camera, style), usual, 30.0)
  for y in 0..camera.height {
    for x in 0..camera.width {
      if plain.seen_at(hatchback, camera, F64(x), F64(y)) is :ground(_) {
        changed += Int(frame.pixel(x, y) != before.pixel(x, y))
      } else {
        expect frame.pixel(x, y) == before.pixel(x, y)
        kept += 1
      }
    }
  }

  expect kept > 8000 and changed > 8000
}
