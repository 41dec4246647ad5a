// Mixes a tile's coats into the bytes of a plane.

part proofs/blend_planes

import ./blend { high_bytes_join, mix }
import ./coats { Coat, Coats, TileCoats }
import ./lanes { lanes }
import ./planes { Plane }
import ./tiles { tile_height }

// Where a tile is in its strip, and how much of it is in the picture, which may be none. It's all
// in pixels.
pub data TileArea { left: Size, top: Size, width: Int, height: Int }

pub inline fn TileArea.is_whole(self) -> Bool { @width == lanes and @height == tile_height }

// `bytes` starts at the strip's top left.
pub inline fn blend_tile(
  coats: TileCoats,
  plane: Plane,
  area: TileArea,
  edit bytes: [u8],
  stride: Size,
) {
  proved require area.is_in(plane, bytes, stride)

  claim has_blended(coats, plane, area, old bytes, bytes, stride)

  if area.is_whole() {
    blend_whole_tile(coats, plane, area, edit bytes, stride)
  } else {
    blend_by_bytes(coats, plane, area, edit bytes, stride)
  }
}

// For a tile that's all in the picture. Calling this directly keeps an even tile's coats in
// registers, without which a frame of plain fill takes half as long again.
pub inline fn blend_whole_tile(
  coats: TileCoats,
  plane: Plane,
  area: TileArea,
  edit bytes: [u8],
  stride: Size,
) {
  proved require area.is_in(plane, bytes, stride), area.is_whole()

  claim has_blended(coats, plane, area, old bytes, bytes, stride)

  // Each arm is compiled for its own plane.
  match plane {
    :y => blend_by_runs(coats, :y, area, edit bytes, stride)
    :uv => blend_by_runs(coats, :uv, area, edit bytes, stride)
    :yuyv => blend_by_runs(coats, :yuyv, area, edit bytes, stride)
    :uyvy => blend_by_runs(coats, :uyvy, area, edit bytes, stride)
  }
}

// For a tile that the picture's edge cuts off.
fn blend_by_bytes(coats: TileCoats, plane: Plane, area: TileArea, edit bytes: [u8], stride: Size) {
  proved require area.is_in(plane, bytes, stride)

  claim has_blended(coats, plane, area, old bytes, bytes, stride)

  if area.width <= 0 { return }

  (across, down) = (plane.bytes_across(), plane.rows_down())
  for row in 0..area.height / down {
    edit run = bytes[(area.top / down + row) * stride + area.left * across..][..area.width * across]
    for column, edit byte in run {
      is_luma = if across == 1 { plane is :y } else { (column % 2 == 0) == (plane is :yuyv) }
      coat = if is_luma { coats[row * down].luma } else { coats[row * down].chroma }
      byte = u8(mix(byte, coat.values[column / across], coat.weights[column / across]) >> 8)
    }
  }
}

inline fn blend_by_runs(
  coats: TileCoats,
  plane: Plane,
  area: TileArea,
  edit bytes: [u8],
  stride: Size,
) {
  proved require area.is_in(plane, bytes, stride), area.is_whole()

  claim has_blended(coats, plane, area, old bytes, bytes, stride)

  (across, down) = (plane.bytes_across(), plane.rows_down())
  for row in 0..tile_height / down {
    edit run = bytes[(area.top / down + row) * stride + area.left * across..][..lanes * across]
    blend_run(coats[row * down], plane, edit run)
  }
}

inline fn blend_run(coats: Coats, plane: Plane, edit run: [u8]) {
  require run.size == lanes * plane.bytes_across()

  claim every column, byte in old run { run[column] == coated(coats, plane, column, byte) }

  match plane {
    :y => blend_singles(coats.luma, edit run)
    :uv => blend_singles(coats.chroma, edit run)
    :yuyv => blend_pairs(coats.luma, coats.chroma, edit run)
    :uyvy => blend_pairs(coats.chroma, coats.luma, edit run)
  }
}

inline fn blend_singles(coat: Coat, edit run: [u8]) {
  require run.size == lanes

  claim every k in 0..lanes { run[k] == coat.on(k, (old run)[k]) }

  var samples = [u16(0); lanes]
  for k in 0..lanes { samples[k] = run[k] }
  for k in 0..lanes {
    samples[k] = mix(samples[k], coat.values[k], coat.weights[k])
  }

  for k in 0..lanes { run[k] = u8(samples[k] >> 8) }
}

// Each pixel has two bytes, and there's a coat for each.
inline fn blend_pairs(first: Coat, second: Coat, edit run: [u8]) {
  require run.size == 2 * lanes

  claim every k in 0..lanes {
    run[2 * k] == first.on(k, (old run)[2 * k])
      and run[2 * k + 1] == second.on(k, (old run)[2 * k + 1])
  }

  var pairs = [u16(0); lanes], blended = [u16(0); lanes]
  for k in 0..lanes { pairs[k] = run.load_le16(2 * k) }
  for k in 0..lanes {
    invariant every j in 0..k {
      blended[j] == first.on(j, run[2 * j]) + second.on(j, run[2 * j + 1]) * 256
    }

    prove pairs[k] & 0xff == run[2 * k] and pairs[k] >> 8 == run[2 * k + 1]
    low = mix(pairs[k] & 0xff, first.values[k], first.weights[k])
    high = mix(pairs[k] >> 8, second.values[k], second.weights[k])
    blended[k] = (low >> 8) | (high & 0xff00)
    proof high_bytes_join(low, high)
  }

  for k in 0..lanes { run.store_le16(2 * k, blended[k]) }
}
