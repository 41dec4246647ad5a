// Mixes a tile's coats into the bytes of a plane.

import ./blend { mix }
import ./coats { Coat, Coats, TileCoats }
import ./ground { lanes }
import ./planes { Plane }
import ./tiles { tile_height }

// Where a tile is in its strip, and how much of it is in the picture, which may be none. It's all
// in pixels.
pub data Area { left: Size, top: Size, width: Int, height: Int }

// `bytes` starts at the strip's top left.
pub inline fn blend_tile(
  coats: TileCoats,
  plane: Plane,
  area: Area,
  edit bytes: [u8],
  stride: Size,
) {
  if area.width < lanes or area.height < tile_height {
    blend_by_bytes(coats, plane, area, edit bytes, stride)
  } else {
    blend_whole_tile(coats, plane, area, edit bytes, stride)
  }
}

// For a tile that's all in the picture. Calling this directly keeps an even tile's coats in
// registers, without which a frame of plain fill takes half as long again.
pub inline fn blend_whole_tile(
  coats: TileCoats,
  plane: Plane,
  area: Area,
  edit bytes: [u8],
  stride: Size,
) {
  // Each arm is compiled for its own plane.
  match plane {
    :y => blend_by_runs(coats, :y, area, edit bytes, stride)
    :uv => blend_by_runs(coats, :uv, area, edit bytes, stride)
    :yuyv => blend_by_runs(coats, :yuyv, area, edit bytes, stride)
    :uyvy => blend_by_runs(coats, :uyvy, area, edit bytes, stride)
  }
}

// For a tile that the picture's edge cuts off.
fn blend_by_bytes(coats: TileCoats, plane: Plane, area: Area, edit bytes: [u8], stride: Size) {
  if area.width <= 0 { return }

  (across, down) = (plane.bytes_across(), plane.rows_down())
  for row in 0..area.height / down {
    edit run = bytes[(area.top / down + row) * stride + area.left * across..][..area.width * across]
    for column, edit byte in run {
      coat = if plane.is_luma(column) { coats[row * down].luma } else { coats[row * down].chroma }
      byte = u8(mix(byte, coat.values[column / across], coat.weights[column / across]) >> 8)
    }
  }
}

inline fn blend_by_runs(
  coats: TileCoats,
  plane: Plane,
  area: Area,
  edit bytes: [u8],
  stride: Size,
) {
  (across, down) = (plane.bytes_across(), plane.rows_down())
  for row in 0..tile_height / down {
    edit run = bytes[(area.top / down + row) * stride + area.left * across..][..lanes * across]
    blend_run(coats[row * down], plane, edit run)
  }
}

inline fn blend_run(coats: Coats, plane: Plane, edit run: [u8]) {
  match plane {
    :y => blend_singles(coats.luma, edit run)
    :uv => blend_singles(coats.chroma, edit run)
    :yuyv => blend_pairs(coats.luma, coats.chroma, edit run)
    :uyvy => blend_pairs(coats.chroma, coats.luma, edit run)
  }
}

inline fn blend_singles(coat: Coat, edit run: [u8]) {
  require run.size == lanes

  var samples = [u16(0); lanes]
  for k in 0..lanes { samples[k] = run[k] }
  for k in 0..lanes {
    samples[k] = mix(samples[k], coat.values[k], coat.weights[k])
  }

  for k in 0..lanes { run[k] = u8(samples[k] >> 8) }
}

// Each pixel has two bytes, and there's a coat for each.
inline fn blend_pairs(first: Coat, second: Coat, edit run: [u8]) {
  require run.size == 2 * lanes

  var pairs = [u16(0); lanes]
  for k in 0..lanes { pairs[k] = run.load_le16(2 * k) }
  for k in 0..lanes {
    low = mix(pairs[k] & 0xff, first.values[k], first.weights[k])
    high = mix(pairs[k] >> 8, second.values[k], second.weights[k])
    pairs[k] = (low >> 8) | (high & 0xff00)
  }

  for k in 0..lanes { run.store_le16(2 * k, pairs[k]) }
}
