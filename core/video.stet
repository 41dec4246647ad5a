// Blends the bands into the planes of a YUV frame.

import masks { Lane16 }
import parallel
import ./blend_planes { Area, blend_tile, blend_whole_tile }
import ./brush { Brush }
import ./coats { Palette, even_coats, tile_coats }
import ./ground { Ground, lanes }
import ./outline { Outline, Plans }
import ./paint { even_mark, is_worth_threads, measure_marks, plan_strip }
import ./planes { Plane }
import ./tiles { Group, Strip, set_bits, strip_height, tile_height, tile_left, tile_top }

// What's to be drawn on one frame. The outline's bands are `numbered`.
pub data Drawing {
  ground: read Ground,
  strips: [Strip],
  outline: Outline,
  brush: Brush,
  palette: Palette,
}

// Each row of a plane starts its stride's number of bytes after the one above it.
pub fn Drawing.paint_nv12(self, edit y: [u8], y_stride: Size, edit uv: [u8], uv_stride: Size) {
  if @strips.is_empty() { return }

  (y_size, uv_size) = (strip_height * y_stride, strip_height / 2 * uv_stride)
  edit y_strips = y[@strips[0].top * y_stride..]
  edit uv_strips = uv[@strips[0].top / 2 * uv_stride..]
  if is_worth_threads(@strips) {
    parallel.each_index(@strips.size, i => {
      edit y_part = y_strips.chunk_up_to(i, y_size)
      edit uv_part = uv_strips.chunk_up_to(i, uv_size)
      @paint_nv12_strip(@strips[i], edit y_part, y_stride, edit uv_part, uv_stride)
    })
  } else {
    for i, strip in @strips {
      edit y_part = y_strips.chunk_up_to(i, y_size)
      edit uv_part = uv_strips.chunk_up_to(i, uv_size)
      @paint_nv12_strip(strip, edit y_part, y_stride, edit uv_part, uv_stride)
    }
  }
}

// For YUYV or UYVY.
pub fn Drawing.paint_packed(self, plane: Plane, edit bytes: [u8], stride: Size) {
  if @strips.is_empty() { return }

  strip_size = strip_height * stride
  edit covered = bytes[@strips[0].top * stride..]
  if is_worth_threads(@strips) {
    parallel.each_index(@strips.size, i => {
      @paint_packed_strip(@strips[i], plane, edit covered.chunk_up_to(i, strip_size), stride)
    })
  } else {
    for i, strip in @strips {
      @paint_packed_strip(strip, plane, edit covered.chunk_up_to(i, strip_size), stride)
    }
  }
}

// Each plane starts at the strip's top left.
simd fn Drawing.paint_nv12_strip(
  self,
  strip: Strip,
  edit y: [u8],
  y_stride: Size,
  edit uv: [u8],
  uv_stride: Size,
) {
  for i, plans in plan_strip(strip, @outline, @brush) {
    group = strip.groups[i]
    for tile in set_bits(plans.touched()) {
      area = @area_of(strip.top, group, tile)
      if even_mark(group, plans, tile, @outline, @brush) is some(mark) {
        coats = even_coats(mark, @palette)
        blend_whole_tile(coats, :y, area, edit y, y_stride)
        blend_whole_tile(coats, :uv, area, edit uv, uv_stride)
      } else {
        marks = measure_marks(@ground, strip.top, group, plans, tile, @outline, @brush)
        coats = tile_coats(marks, @palette, shares_rows: true)
        blend_tile(coats, :y, area, edit y, y_stride)
        blend_tile(coats, :uv, area, edit uv, uv_stride)
      }
    }
  }
}

// `bytes` starts at the strip's top left.
simd fn Drawing.paint_packed_strip(
  self,
  strip: Strip,
  plane: Plane,
  edit bytes: [u8],
  stride: Size,
) {
  for i, plans in plan_strip(strip, @outline, @brush) {
    group = strip.groups[i]
    for tile in set_bits(plans.touched()) {
      area = @area_of(strip.top, group, tile)
      if even_mark(group, plans, tile, @outline, @brush) is some(mark) {
        blend_whole_tile(even_coats(mark, @palette), plane, area, edit bytes, stride)
      } else {
        marks = measure_marks(@ground, strip.top, group, plans, tile, @outline, @brush)
        blend_tile(tile_coats(marks, @palette, shares_rows: false), plane, area, edit bytes, stride)
      }
    }
  }
}

inline fn Drawing.area_of(self, top: Size, group: Group, tile: Lane16) -> Area {
  left = group.left + tile_left(tile)
  Area {
    left,
    top: tile_top(tile),
    width: min(lanes, @ground.width - left),
    height: min(tile_height, @ground.height - top - tile_top(tile)),
  }
}
