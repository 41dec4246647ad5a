// Makes up a rear camera's view of a parking lot, marks the path on it, and saves it as a BMP file.

import io
import reversing { Camera, Car, GroundPoint, Lens, Mount, Overlay, Picture }

const car = Car { width: 1.8, wheelbase: 2.7, rear_overhang: 0.9, bumper_height: 0.55 }

const camera = Camera {
  width: 1280,
  height: 800,
  is_mirrored: true,
  lens: Lens {
    focal_x: 440.0,
    focal_y: 440.0,
    center_x: 639.5,
    center_y: 399.5,
    curve: [-0.03, 0.002, 0.0, 0.0],
    field_of_view_degrees: 220.0,
  },
  mount: Mount { height: 1.0, behind: -0.1, pitch_degrees: 34.0 },
}

fn main() -> u8 {
  [angle, file] = Env.args() else return usage()
  steering = angle.to_float() else return usage()

  overlay = Overlay.new(car, camera)
  marked = overlay.mark(parking_lot(overlay), steering)
  io.save("{file}", bmp(marked.picture))
  for hidden in marked.hidden { Console.print("{hidden}") }
  0
}

fn usage() -> u8 {
  Log.line("usage: demo STEERING_DEGREES OUT.bmp")
  2
}

// This stands in for a frame from the camera.
fn parking_lot(overlay: Overlay) -> Picture {
  var pixels = List<u32>()
  for y in 0..camera.height {
    for x in 0..camera.width {
      pixels.push(match overlay.ground_at(x, y) {
        some(point) => pavement(point)
        none => if y < camera.height * 2 / 3 { sky(y) } else { 0x1c_2c_48 }
      })
    }
  }

  Picture { width: camera.width, height: camera.height, pixels }
}

fn sky(y: Int) -> u32 { 0x70_a8_f0 + u32(min(y / 8, 50)) * 0x02_01_00 }

// A row of bays that are 2.6 m wide, with a curb and grass beyond them.
fn pavement(point: GroundPoint) -> u32 {
  is_bay_line = point.behind > 0.8 and (point.right + 1.35).floor_mod(2.6) < 0.1
  is_dark_slab = (point.right.floor() + point.behind.floor()).floor_mod(2.0) == 0.0
  if point.behind > 6.0 or point.right.abs() > 9.5 {
    0x4c_78_40
  } else if point.behind > 5.6 {
    0xb4_b4_aa
  } else if is_bay_line {
    0xe6_e6_e6
  } else if is_dark_slab {
    0x55_57_5a
  } else {
    0x5c_5e_61
  }
}

fn bmp(picture: Picture) -> List<u8> {
  header_size: u32 = 54
  var out = copy "BM".bytes
  for n in [header_size + u32(picture.pixels.size * 4), 0, header_size, 40] { out.put_le32(n) }
  out.put_le32(u32(picture.width))
  out.put_le32(u32.wrap(-picture.height))  // A negative height puts the top row first.
  out.put_le16(1)                          // One plane,
  out.put_le16(32)                         // of 32 bits a pixel.
  out.grow_to(header_size, 0)
  for pixel in picture.pixels { out.put_le32(pixel) }
  out
}
