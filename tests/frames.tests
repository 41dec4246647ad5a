// 32-bit pictures, and YUV frames in each format, which the tests read and write by a pixel's
// position.

import reversing { Camera, Encoding, Hidden, Overlay, Panel, Picture, Style }
import ./samples { hatchback, noise, usual }

pub const gray_pixel: u32 = 0x60_60_60

pub fn flat_picture(camera: Camera, pixel: u32 = gray_pixel) -> Picture {
  pixels = List.filled(camera.width * camera.height, pixel)
  Picture { width: camera.width, height: camera.height, pixels }
}

pub fn noisy_picture(camera: Camera) -> Picture {
  Picture {
    width: camera.width,
    height: camera.height,
    pixels: noise(camera.width * camera.height),
  }
}

pub type Format = nv12 | yuyv | uyvy

pub const gray: [u8; 3] = [60, 128, 128]

pub fn sized_for(format: Format, camera: Camera) -> Camera {
  height = if format == :nv12 { camera.height.round_up(2) } else { camera.height }
  Camera { ..camera, width: camera.width.round_up(2), height }
}

pub data Buffer { bytes: List<u8>, stride: Int }

// Every row but the last is padded. No byte is like its neighbors, and all values come up.
fn Buffer.of_noise(row_length: Int, rows: Int, padding: Int) -> Buffer {
  stride = row_length + padding
  bytes = noise(rows + stride * rows - padding)[rows..].map(pixel => u8(pixel >> 24))
  Buffer { bytes, stride }
}

// NV12 has its Y plane and then its UV plane.
pub data Frame { format: Format, planes: List<Buffer> }

pub fn Frame.of_noise(format: Format, camera: Camera, padding: [Int; 2] = [0, 0]) -> Frame {
  if format == :nv12 {
    y = Buffer.of_noise(camera.width, camera.height, padding[0])
    uv = Buffer.of_noise(camera.width, camera.height / 2, padding[1])
    return Frame { format, planes: [y, uv] }
  }

  Frame { format, planes: [Buffer.of_noise(2 * camera.width, camera.height, padding[0])] }
}

// Every pixel is (60, 128, 128).
pub fn Frame.gray(format: Format, camera: Camera) -> Frame {
  if format == :nv12 {
    y = Buffer { bytes: List.filled(camera.width * camera.height, 60), stride: camera.width }
    uv = Buffer { bytes: List.filled(y.bytes.size / 2, 128), stride: camera.width }
    return Frame { format, planes: [y, uv] }
  }

  pixel: [u8; 2] = if format == :yuyv { [60, 128] } else { [128, 60] }
  bytes = pixel.repeat(camera.width * camera.height)
  Frame { format, planes: [Buffer { bytes, stride: 2 * camera.width }] }
}

// The plane and the index of a pixel's Y, its U and its V.
pub fn Frame.places(self, x: Int, y: Int) -> [(Int, Int); 3] {
  pair = y * @planes[0].stride + x / 2 * 4
  match @format {
    :nv12 => {
      u = y / 2 * @planes[1].stride + x / 2 * 2
      [(0, y * @planes[0].stride + x), (1, u), (1, u + 1)]
    }
    :yuyv => [(0, pair + x % 2 * 2), (0, pair + 1), (0, pair + 3)]
    :uyvy => [(0, pair + x % 2 * 2 + 1), (0, pair), (0, pair + 2)]
  }
}

pub fn Frame.pixel(self, x: Int, y: Int) -> [u8; 3] {
  [luma, u, v] = @places(x, y)
  [@byte_at(luma), @byte_at(u), @byte_at(v)]
}

// A sample that has changed from gray may be 1 off.
pub fn Frame.shows(self, x: Int, y: Int, expected: [u8; 3]) -> Bool {
  found = @pixel(x, y)
  [0, 1, 2].all(i => (Int(found[i]) - expected[i]).abs() <= Int(expected[i] != gray[i]))
}

fn Frame.byte_at(self, place: (Int, Int)) -> u8 { @planes[place.0].bytes[place.1] }

pub fn Frame.draw(edit self, overlay: Overlay, encoding: Encoding, steering: F64) -> List<Hidden> {
  stride = @planes[0].stride
  match @format {
    :nv12 => @planes.edit_two(0, 1, (y, uv) => {
      overlay.draw_nv12(edit y.bytes, stride, edit uv.bytes, uv.stride, encoding, steering)
    })
    :yuyv => overlay.draw_yuyv(edit @planes[0].bytes, stride, encoding, steering)
    :uyvy => overlay.draw_uyvy(edit @planes[0].bytes, stride, encoding, steering)
  }
}

// A gray frame once the hatchback's path is drawn on it, with the wheels straight.
pub fn drawn(
  format: Format,
  camera: Camera,
  style: Style = Style {},
  encoding: Encoding = usual,
  panels: [Panel] = [],
) -> Frame {
  var frame = Frame.gray(format, camera)
  _ = frame.draw(Overlay.new(hatchback, camera, style, panels), encoding, 0.0)
  frame
}
