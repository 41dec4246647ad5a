// YUV frames in each format, which the tests read and write by a pixel's position.

import arrays
import reversing { Camera, Encoding, Hidden, Overlay }

pub type Format = yuyv | uyvy

pub data Buffer { bytes: List<u8>, stride: Int }

// Every row but the last is padded. No byte is like its neighbors, and all values come up.
fn Buffer.of_noise(row_length: Int, rows: Int, padding: Int) -> Buffer {
  stride = row_length + padding
  bytes = List.filled_by(stride * rows - padding, at => u8((u32(at + rows) *% 0x9e37_79b1) >> 24))
  Buffer { bytes, stride }
}

pub data Frame { format: Format, planes: List<Buffer> }

pub fn Frame.of_noise(format: Format, camera: Camera, padding: Int = 0) -> Frame {
  Frame { format, planes: [Buffer.of_noise(2 * camera.width, camera.height, padding)] }
}

// Every pixel is (60, 128, 128).
pub fn Frame.gray(format: Format, camera: Camera) -> Frame {
  pixel: [u8; 2] = if format == :yuyv { [60, 128] } else { [128, 60] }
  bytes = pixel.repeat(camera.width * camera.height)
  Frame { format, planes: [Buffer { bytes, stride: 2 * camera.width }] }
}

// The plane and the index of a pixel's Y, its U and its V.
pub fn Frame.places(self, x: Int, y: Int) -> [(Int, Int); 3] {
  pair = y * @planes[0].stride + x / 2 * 4
  match @format {
    :yuyv => [(0, pair + x % 2 * 2), (0, pair + 1), (0, pair + 3)]
    :uyvy => [(0, pair + x % 2 * 2 + 1), (0, pair), (0, pair + 2)]
  }
}

pub fn Frame.pixel(self, x: Int, y: Int) -> [u8; 3] {
  arrays.map(@places(x, y), ((plane, at)) => @planes[plane].bytes[at])
}

pub fn Frame.draw(edit self, overlay: Overlay, encoding: Encoding, steering: F64) -> List<Hidden> {
  edit first = @planes[0]
  match @format {
    :yuyv => overlay.draw_yuyv(edit first.bytes, first.stride, encoding, steering)
    :uyvy => overlay.draw_uyvy(edit first.bytes, first.stride, encoding, steering)
  }
}
