// Times a dashboard's reversing sessions, for three cars and each format. It takes two usual sizes
// of picture, or the one that's given.
//
// The checksum covers each report and a sample of each frame, or with `every-pixel` all of it.

import math { pi }
import reversing { Camera, Car, Encoding, Hidden, Lens, Mount, Overlay, Picture, Side }

data Model { name: Text, car: Car, mount: Mount }

const models: List<Model> = [
  Model {
    name: "hatchback",
    car: Car { width: 1.8, wheelbase: 2.7, rear_overhang: 0.9, bumper_height: 0.55 },
    mount: Mount { height: 1.0, behind: -0.1, pitch_degrees: 34.0 },
  },
  Model {
    name: "saloon",
    car: Car { width: 1.85, wheelbase: 2.9, rear_overhang: 1.1, bumper_height: 0.5 },
    mount: Mount {
      height: 0.65,
      behind: -0.03,
      right: 0.3,
      pitch_degrees: 25.0,
      yaw_degrees: -3.0,
    },
  },
  Model {
    name: "van",
    car: Car { width: 2.05, wheelbase: 3.65, rear_overhang: 1.25, bumper_height: 0.6 },
    mount: Mount { height: 2.4, behind: -0.08, pitch_degrees: 55.0 },
  },
]

table Format | title: Str {
  argb       | "32-bit"
  nv12       | "NV12"
  yuyv       | "YUYV"
  uyvy       | "UYVY"
}

const encoding = Encoding { standard: :bt601, range: :limited }
const usual_sizes: List<(Side, Side)> = [(1920, 1080), (1280, 800)]
const frames = 600
const full_lock = 35.0

// Only the package's calls are timed, and not the making of frames.
data Totals { setup: Duration = 0s, marking: Duration = 0s, checksum: u64 = 0 }

fn main() -> u8 {
  match Env.args() {
    [] => run_sessions(usual_sizes, is_every_pixel: false)
    ["every-pixel"] => run_sessions(usual_sizes, is_every_pixel: true)
    [width, height] => {
      size = (
        even_side(width.to_int()) else return usage(),
        even_side(height.to_int()) else return usage(),
      )
      run_sessions([size], is_every_pixel: false)
    }
    else => return usage()
  }

  0
}

// NV12 needs both sides to be even.
fn even_side(number: Int?) -> Side? {
  side = try Side.of(try number)
  if side % 2 == 0 { side } else { none }
}

fn usage() -> u8 {
  Log.line("usage: sessions [every-pixel | EVEN_WIDTH EVEN_HEIGHT]")
  2
}

fn run_sessions(sizes: [(Side, Side)], is_every_pixel: Bool) {
  (rounds, sample_step) = if is_every_pixel { (1, 1) } else { (3, 4099) }
  var in_package = 0s
  for model in models {
    for (width, height) in sizes {
      camera = camera_for(model, width, height)
      for format in Format.all {
        var totals = Totals {}
        for _ in 0..rounds {
          run_session(model.car, camera, format, sample_step, edit totals)
        }

        in_package += totals.setup + totals.marking
        name = "{model.name} {width} x {height} {format.title}"
        times = "setup {totals.setup / rounds}, frame {totals.marking / (rounds * frames)}"
        Console.print("{name}: {times}, checksum {totals.checksum.hex(16)}")
      }
    }
  }

  Console.print("in the package: {in_package}")
}

// The lens's 190 degrees just span the picture's width.
fn camera_for(model: Model, width: Side, height: Side) -> Camera {
  lens = Lens {
    focal_x: F64(width) * 0.323,
    focal_y: F64(width) * 0.323,
    center_x: F64(width) / 2.0 + 2.3,
    center_y: F64(height) / 2.0 - 1.8,
    curve: [-0.03, 0.002, 0.0, 0.0],
    field_of_view_degrees: 190.0,
  }

  Camera { width, height, is_mirrored: true, lens, mount: model.mount }
}

fn run_session(car: Car, camera: Camera, format: Format, sample_step: Int, edit totals: Totals) {
  require sample_step > 0

  start = Clock.monotonic()
  overlay = Overlay.new(car, camera)
  totals.setup += Clock.monotonic() - start

  if format == :argb {
    mark_pictures(overlay, camera, sample_step, edit totals)
  } else {
    draw_yuv_frames(overlay, camera, format, sample_step, edit totals)
  }
}

fn mark_pictures(overlay: Overlay, camera: Camera, sample_step: Int, edit totals: Totals) {
  require sample_step > 0

  pixels = List.filled(camera.width * camera.height, u32(0))
  var picture = Picture { width: camera.width, height: camera.height, pixels }
  for frame in 0..frames {
    capture(frame, edit picture.pixels)
    frame_start = Clock.monotonic()
    marked = overlay.mark(picture, steering_at(frame))
    totals.marking += Clock.monotonic() - frame_start

    totals.note_report(marked.hidden)
    picture = marked.picture
    for at in 0..picture.pixels.size by sample_step { totals.note(picture.pixels[at]) }
  }
}

// NV12's planes are in one buffer, as a camera's often are.
fn draw_yuv_frames(
  overlay: Overlay,
  camera: Camera,
  format: Format,
  sample_step: Int,
  edit totals: Totals,
) {
  require sample_step > 0

  (width, area) = (camera.width, camera.width * camera.height)
  var bytes = List.filled(if format == :nv12 { area * 3 / 2 } else { area * 2 }, u8(0))
  for frame in 0..frames {
    capture_bytes(frame, edit bytes)
    steering = steering_at(frame)
    frame_start = Clock.monotonic()
    report = if format == :nv12 {
      overlay.draw_nv12(edit bytes[..area], width, edit bytes[area..], width, encoding, steering)
    } else if format == :yuyv {
      overlay.draw_yuyv(edit bytes, 2 * width, encoding, steering)
    } else {
      overlay.draw_uyvy(edit bytes, 2 * width, encoding, steering)
    }

    totals.marking += Clock.monotonic() - frame_start

    totals.note_report(report)
    for at in 0..bytes.size / 8 by sample_step { totals.note(bytes.load_le64(8 * at)) }
  }
}

fn Totals.note_report(edit self, report: [Hidden]) {
  for hidden in report {
    @note(u64(Int(hidden.part) * 2 + Int(hidden.cause)))
    @note(hidden.from.bits())
    @note(hidden.to.bits())
  }
}

fn Totals.note(edit self, value: u64) {
  @checksum = (@checksum.rotate_left(5) ^ value) *% 0x517c_c1b7_2722_0a95
}

// Stands in for the camera, which writes a new picture over the last one.
simd fn capture(frame: Int, edit pixels: [u32]) {
  for at in 0..pixels.size { pixels[at] = u32.wrap(at) *% 0x9e37_79b1 +% u32.wrap(frame) }
}

simd fn capture_bytes(frame: Int, edit bytes: [u8]) {
  for at in 0..bytes.size { bytes[at] = u8.wrap(at) *% 0x9d +% u8.wrap(frame) }
}

// The wheel sweeps to each lock and back. It's held still for the last 50 frames of every 150.
fn steering_at(frame: Int) -> F64 {
  moving_frames = frame / 150 * 100 + min(frame % 150, 100)
  full_lock * (F64(moving_frames) * 2.0 * pi / 360.0).sin()
}
