// Times the setup and a frame, for a few sizes of picture, or for the one that's given.

import reversing { Camera, Car, Lens, Mount, Overlay, Side }

const car = Car { width: 1.8, wheelbase: 2.7, rear_overhang: 0.9, bumper_height: 0.55 }
const full_lock = 35

fn main() -> u8 {
  match Env.args() {
    [] => for (width, height) in [(1280, 800), (1920, 1080), (3840, 2160)] { time(width, height) }
    [width, height] =>
      time(side(width.to_int()) else return usage(), side(height.to_int()) else return usage())
    else => return usage()
  }

  0
}

fn side(number: Int?) -> Side? { Side.of(try number) }

fn usage() -> u8 {
  Log.line("usage: bench [WIDTH HEIGHT]")
  2
}

fn time(width: Side, height: Side) {
  lens = Lens {
    focal_x: F64(width) * 0.34,
    focal_y: F64(width) * 0.34,
    center_x: F64(width - 1) / 2.0,
    center_y: F64(height - 1) / 2.0,
    curve: [-0.03, 0.002, 0.0, 0.0],
    field_of_view_degrees: 220.0,
  }

  mount = Mount { height: 1.0, behind: -0.1, pitch_degrees: 34.0 }
  start = Clock.monotonic()
  overlay = Overlay.new(car, Camera { width, height, is_mirrored: true, lens, mount })
  setup = Clock.monotonic() - start

  // One frame for each degree from lock to lock.
  var pixels = List.filled(width * height, u32(0x60_60_60)), frames = List<Duration>()
  for degrees in -full_lock..=full_lock {
    frame_start = Clock.monotonic()
    _ = overlay.draw(edit pixels, width, F64(degrees))
    frames.push(Clock.monotonic() - frame_start)
  }

  frames.sort()
  checksum = pixels.sum(pixel => Int(pixel))
  Console.print(
    "{width} x {height}: setup {setup}, median frame {frames[full_lock]}, checksum {checksum}"
  )
}
