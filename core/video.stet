// Blends the bands into the planes of a YUV frame.

import masks { Lane16 }
import parallel
import ./blend { mix }
import ./brush { Brush }
import ./coats { Coat, Coats, Palette, even_coats, tile_coats }
import ./ground { Ground, lanes }
import ./outline { Outline, Plans }
import ./paint { even_mark, is_worth_threads, measure_marks, plan_strip }
import ./planes { Plane }
import ./tiles { Group, Strip, set_bits, strip_height, tile_height, tile_left, tile_top }

// What's to be drawn on one frame. The outline's bands are `numbered`.
pub data Drawing {
  ground: read Ground,
  strips: [Strip],
  outline: Outline,
  brush: Brush,
  palette: Palette,
}

// For YUYV or UYVY. Each row starts `stride` bytes after the one above it.
pub fn Drawing.paint_packed(self, plane: Plane, edit bytes: [u8], stride: Size) {
  if @strips.is_empty() { return }

  strip_size = strip_height * stride
  edit covered = bytes[@strips[0].top * stride..]
  if is_worth_threads(@strips) {
    parallel.each_index(@strips.size, i => {
      @paint_packed_strip(@strips[i], plane, edit covered.chunk_up_to(i, strip_size), stride)
    })
  } else {
    for i, strip in @strips {
      @paint_packed_strip(strip, plane, edit covered.chunk_up_to(i, strip_size), stride)
    }
  }
}

// `bytes` starts at the strip's top left.
simd fn Drawing.paint_packed_strip(
  self,
  strip: Strip,
  plane: Plane,
  edit bytes: [u8],
  stride: Size,
) {
  for i, plans in plan_strip(strip, @outline, @brush) {
    group = strip.groups[i]
    for tile in set_bits(plans.touched()) {
      coats = @coats_of(strip.top, group, plans, tile)
      (left, top) = (group.left + tile_left(tile), tile_top(tile))
      @blend_tile(coats, plane, left, top, @ground.height - strip.top, edit bytes, stride)
    }
  }
}

// `top` is the strip's.
inline fn Drawing.coats_of(
  self,
  top: Size,
  group: Group,
  plans: Plans,
  tile: Lane16,
) -> [Coats; tile_height] {
  if even_mark(group, plans, tile, @outline, @brush) is some(mark) {
    return [even_coats(mark, @palette); tile_height]
  }

  tile_coats(measure_marks(@ground, top, group, plans, tile, @outline, @brush), @palette)
}

// (left, top) is the tile's top left pixel in its strip, and the picture ends `height` rows below
// the strip's top.
inline fn Drawing.blend_tile(
  self,
  coats: [Coats; tile_height],
  plane: Plane,
  left: Size,
  top: Size,
  height: Size,
  edit bytes: [u8],
  stride: Size,
) {
  if left >= @ground.width { return }

  count = min(lanes, @ground.width - left)
  for row in 0..tile_height {
    if top + row >= height { return }

    edit run = bytes[(top + row) * stride + 2 * left..][..2 * count]
    if count == lanes {
      blend_packed(coats[row], plane, edit run)
    } else {
      // A run that's cut off by the picture's edge is blended in a copy.
      var padded = [u8(0); 2 * lanes]
      padded[..run.size].copy_from(run)
      blend_packed(coats[row], plane, edit padded)
      run.copy_from(padded[..run.size])
    }
  }
}

inline fn blend_packed(coats: Coats, plane: Plane, edit run: [u8]) {
  if plane is :yuyv {
    blend_pairs(coats.luma, coats.chroma, edit run)
  } else {
    blend_pairs(coats.chroma, coats.luma, edit run)
  }
}

// Each pixel has two bytes, and there's a coat for each.
inline fn blend_pairs(first: Coat, second: Coat, edit run: [u8]) {
  require run.size == 2 * lanes

  var pairs = [u16(0); lanes]
  for k in 0..lanes { pairs[k] = run.load_le16(2 * k) }
  for k in 0..lanes {
    low = mix(pairs[k] & 0xff, first.values[k], first.weights[k])
    high = mix(pairs[k] >> 8, second.values[k], second.weights[k])
    pairs[k] = (low >> 8) | (high & 0xff00)
  }

  for k in 0..lanes { run.store_le16(2 * k, pairs[k]) }
}
