// Blends the bands into the planes of a YUV frame.

import masks { Lane16 }
import parallel
import ./blend { mix }
import ./brush { Brush }
import ./coats { Coat, Coats, Palette, even_coats, tile_coats }
import ./ground { Ground, lanes }
import ./outline { Outline, Plans }
import ./paint { even_mark, is_worth_threads, measure_marks, plan_strip }
import ./planes { Plane }
import ./tiles { Group, Strip, set_bits, strip_height, tile_height, tile_left, tile_top }

// What's to be drawn on one frame. The outline's bands are `numbered`.
pub data Drawing {
  ground: read Ground,
  strips: [Strip],
  outline: Outline,
  brush: Brush,
  palette: Palette,
}

// Each row of a plane starts its stride's number of bytes after the one above it.
pub fn Drawing.paint_nv12(self, edit y: [u8], y_stride: Size, edit uv: [u8], uv_stride: Size) {
  if @strips.is_empty() { return }

  (y_size, uv_size) = (strip_height * y_stride, strip_height / 2 * uv_stride)
  edit y_strips = y[@strips[0].top * y_stride..]
  edit uv_strips = uv[@strips[0].top / 2 * uv_stride..]
  if is_worth_threads(@strips) {
    parallel.each_index(@strips.size, i => {
      edit y_part = y_strips.chunk_up_to(i, y_size)
      edit uv_part = uv_strips.chunk_up_to(i, uv_size)
      @paint_nv12_strip(@strips[i], edit y_part, y_stride, edit uv_part, uv_stride)
    })
  } else {
    for i, strip in @strips {
      edit y_part = y_strips.chunk_up_to(i, y_size)
      edit uv_part = uv_strips.chunk_up_to(i, uv_size)
      @paint_nv12_strip(strip, edit y_part, y_stride, edit uv_part, uv_stride)
    }
  }
}

// For YUYV or UYVY.
pub fn Drawing.paint_packed(self, plane: Plane, edit bytes: [u8], stride: Size) {
  if @strips.is_empty() { return }

  strip_size = strip_height * stride
  edit covered = bytes[@strips[0].top * stride..]
  if is_worth_threads(@strips) {
    parallel.each_index(@strips.size, i => {
      @paint_packed_strip(@strips[i], plane, edit covered.chunk_up_to(i, strip_size), stride)
    })
  } else {
    for i, strip in @strips {
      @paint_packed_strip(strip, plane, edit covered.chunk_up_to(i, strip_size), stride)
    }
  }
}

// Each plane starts at the strip's top left.
simd fn Drawing.paint_nv12_strip(
  self,
  strip: Strip,
  edit y: [u8],
  y_stride: Size,
  edit uv: [u8],
  uv_stride: Size,
) {
  for i, plans in plan_strip(strip, @outline, @brush) {
    group = strip.groups[i]
    for tile in set_bits(plans.touched()) {
      coats = @coats_of(strip.top, group, plans, tile, shares_rows: true)
      (left, top) = (group.left + tile_left(tile), tile_top(tile))
      @blend_tile(coats, :y, left, top, @ground.height - strip.top, edit y, y_stride)
      @blend_tile(coats, :uv, left, top, @ground.height - strip.top, edit uv, uv_stride)
    }
  }
}

// `bytes` starts at the strip's top left.
simd fn Drawing.paint_packed_strip(
  self,
  strip: Strip,
  plane: Plane,
  edit bytes: [u8],
  stride: Size,
) {
  for i, plans in plan_strip(strip, @outline, @brush) {
    group = strip.groups[i]
    for tile in set_bits(plans.touched()) {
      coats = @coats_of(strip.top, group, plans, tile, shares_rows: false)
      (left, top) = (group.left + tile_left(tile), tile_top(tile))
      @blend_tile(coats, plane, left, top, @ground.height - strip.top, edit bytes, stride)
    }
  }
}

// `top` is the strip's.
inline fn Drawing.coats_of(
  self,
  top: Size,
  group: Group,
  plans: Plans,
  tile: Lane16,
  shares_rows: Bool,
) -> [Coats; tile_height] {
  if even_mark(group, plans, tile, @outline, @brush) is some(mark) {
    return [even_coats(mark, @palette); tile_height]
  }

  tile_coats(
    measure_marks(@ground, top, group, plans, tile, @outline, @brush),
    @palette,
    shares_rows,
  )
}

// (left, top) is the tile's top left pixel in its strip, and the picture ends `height` rows below
// the strip's top.
inline fn Drawing.blend_tile(
  self,
  coats: [Coats; tile_height],
  plane: Plane,
  left: Size,
  top: Size,
  height: Size,
  edit bytes: [u8],
  stride: Size,
) {
  if left >= @ground.width { return }

  count = min(lanes, @ground.width - left)
  (across, down) = (plane.bytes_across(), plane.rows_down())
  for row in 0..tile_height {
    if top + row >= height { return }
    if row % down != 0 { continue }

    edit run = bytes[(top + row) / down * stride + across * left..][..across * count]
    if count == lanes {
      blend_run(coats[row], plane, edit run)
    } else {
      // A run that's cut off by the picture's edge is blended in a copy.
      var padded = [u8(0); 2 * lanes]
      padded[..run.size].copy_from(run)
      blend_run(coats[row], plane, edit padded[..across * lanes])
      run.copy_from(padded[..run.size])
    }
  }
}

inline fn blend_run(coats: Coats, plane: Plane, edit run: [u8]) {
  match plane {
    :y => blend_bytes(coats.luma, edit run)
    :uv => blend_bytes(coats.chroma, edit run)
    :yuyv => blend_pairs(coats.luma, coats.chroma, edit run)
    :uyvy => blend_pairs(coats.chroma, coats.luma, edit run)
  }
}

inline fn blend_bytes(coat: Coat, edit run: [u8]) {
  require run.size == lanes

  var samples = [u16(0); lanes]
  for k in 0..lanes { samples[k] = run[k] }
  for k in 0..lanes {
    samples[k] = mix(samples[k], coat.values[k], coat.weights[k])
  }

  for k in 0..lanes { run[k] = u8(samples[k] >> 8) }
}

// Each pixel has two bytes, and there's a coat for each.
inline fn blend_pairs(first: Coat, second: Coat, edit run: [u8]) {
  require run.size == 2 * lanes

  var pairs = [u16(0); lanes]
  for k in 0..lanes { pairs[k] = run.load_le16(2 * k) }
  for k in 0..lanes {
    low = mix(pairs[k] & 0xff, first.values[k], first.weights[k])
    high = mix(pairs[k] >> 8, second.values[k], second.weights[k])
    pairs[k] = (low >> 8) | (high & 0xff00)
  }

  for k in 0..lanes { run.store_le16(2 * k, pairs[k]) }
}
