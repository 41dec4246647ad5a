// Blends the bands into the planes of a YUV frame.

part drawn, proofs/video

import masks { Lane16 }
import parallel
import ./blend { mixed_byte }
import ./blend_planes { Area, blend_tile, blend_whole_tile, has_blended }
import ./brush { Brush }
import ./coats { Palette, TileCoats, even_coats, partner, tile_coats }
import ./ground { Ground, lanes }
import ./outline { Outline, Plans, has_bit }
import ./paint {
  Mark, are_plans_for, enter_group, even_mark, even_tile, has_marks_of, is_even, is_in_rows,
  is_pending, is_strip_in, is_within, is_worth_threads, mark_at, measure_marks, nothing_is_pending,
  plan_strip, strips_are_bounded, unplanned_is_unmarked,
}
import ./planes { Plane, has_share }
import ./tiles {
  Group, Strip, are_strips_of, group_width, set_bits, strip_height, tile_height, tile_left,
  tile_top,
}

// What's to be drawn on one frame. The outline is tagged `:by_index`.
pub data Drawing {
  ground: read Ground,
  strips: [Strip],
  outline: Outline,
  brush: Brush,
  palette: Palette,
}

// Each row of a plane starts its stride's number of bytes after the one above it.
pub fn Drawing.paint_nv12(self, edit y: [u8], y_stride: Size, edit uv: [u8], uv_stride: Size) {
  proved require are_strips_of(@ground, @strips)
  proved require y_stride <= y.size, uv_stride <= uv.size
  proved require @has_rows(:y, 0, @ground.height, y.size, y_stride)
  proved require @has_rows(:uv, 0, @ground.height, uv.size, uv_stride)

  claim @has_drawn(:y, old y, y, y_stride, 0) and @has_drawn(:uv, old uv, uv, uv_stride, 0)

  proof strips_are_bounded(@ground, @strips)
  proof outside_strips(self, :y)
  proof outside_strips(self, :uv)
  if @strips.is_empty() { return }

  (y_size, uv_size) = (strip_height * y_stride, strip_height / 2 * uv_stride)
  edit y_strips = y[@strips[0].top * y_stride..]
  edit uv_strips = uv[@strips[0].top / 2 * uv_stride..]
  spec luma = Job {
    drawing: self,
    strip: @strips[0],
    plane: :y,
    before: y_strips,
    stride: y_stride,
  }

  spec chroma = Job {
    drawing: self,
    strip: @strips[0],
    plane: :uv,
    before: uv_strips,
    stride: uv_stride,
  }

  if is_worth_threads(@strips) {
    parallel.each_index(@strips.size, i => {
      invariant luma.has_done_strips(i, y_strips) and chroma.has_done_strips(i, uv_strips)

      proof enter_strip(luma, i)
      proof enter_strip(chroma, i)
      edit y_part = y_strips.chunk_up_to(i, y_size)
      edit uv_part = uv_strips.chunk_up_to(i, uv_size)
      @paint_nv12_strip(@strips[i], edit y_part, y_stride, edit uv_part, uv_stride)
    })
  } else {
    for i, strip in @strips {
      invariant luma.has_done_strips(i, y_strips) and chroma.has_done_strips(i, uv_strips)

      proof enter_strip(luma, i)
      proof enter_strip(chroma, i)
      edit y_part = y_strips.chunk_up_to(i, y_size)
      edit uv_part = uv_strips.chunk_up_to(i, uv_size)
      @paint_nv12_strip(strip, edit y_part, y_stride, edit uv_part, uv_stride)
    }
  }

  proof strips_make_plane(luma, old y, y)
  proof strips_make_plane(chroma, old uv, uv)
}

// For YUYV or UYVY.
pub fn Drawing.paint_packed(self, plane: Plane, edit bytes: [u8], stride: Size) {
  proved require are_strips_of(@ground, @strips), plane is :yuyv | :uyvy
  proved require stride <= bytes.size, @has_rows(plane, 0, @ground.height, bytes.size, stride)

  claim @has_drawn(plane, old bytes, bytes, stride, 0)

  if @strips.is_empty() { return }

  strip_size = strip_height * stride
  edit covered = bytes[@strips[0].top * stride..]
  spec job = Job { drawing: self, strip: @strips[0], plane, before: covered, stride }
  if is_worth_threads(@strips) {
    parallel.each_index(@strips.size, i => {
      // The cores get what the loop below would, since each has only its own strip.
      invariant job.has_done_strips(i, covered)

      proof enter_strip(job, i)
      @paint_packed_strip(@strips[i], plane, edit covered.chunk_up_to(i, strip_size), stride)
    })
  } else {
    for i, strip in @strips {
      invariant job.has_done_strips(i, covered)

      proof enter_strip(job, i)
      @paint_packed_strip(strip, plane, edit covered.chunk_up_to(i, strip_size), stride)
    }
  }

  proof strips_make_plane(job, old bytes, bytes)
}

// Each plane starts at the strip's top left.
simd fn Drawing.paint_nv12_strip(
  self,
  strip: Strip,
  edit y: [u8],
  y_stride: Size,
  edit uv: [u8],
  uv_stride: Size,
) {
  spec luma = Job { drawing: self, strip, plane: :y, before: old y, stride: y_stride }
  spec chroma = Job { drawing: self, strip, plane: :uv, before: old uv, stride: uv_stride }

  proved require luma.is_valid(), chroma.is_valid()

  claim luma.is_done(y) and chroma.is_done(uv)

  // The strip has a box for each group, which planning it needs.
  proof unfold strip.is_of(@ground)
  proof start_job(luma)
  proof start_job(chroma)
  for i, plans in plan_strip(strip, @outline, @brush) {
    invariant luma.is_partway(i - 1, 0, y) and chroma.is_partway(i - 1, 0, uv)

    proof enter_group(@ground, @strips, strip, @outline, @brush, i)
    for tile in set_bits(plans.touched()) {
      invariant is_within(_rest.mask, plans.touched())
      invariant luma.is_partway(i, _rest.mask, y) and chroma.is_partway(i, _rest.mask, uv)

      @paint_nv12_tile(strip, strip.groups[i], plans, tile, edit y, y_stride, edit uv, uv_stride)
    }
  }

  proof nothing_is_pending(strip, @outline, @brush)
}

inline fn Drawing.paint_nv12_tile(
  self,
  strip: Strip,
  group: Group,
  plans: Plans,
  tile: Lane16,
  edit y: [u8],
  y_stride: Size,
  edit uv: [u8],
  uv_stride: Size,
) {
  spec luma = Job { drawing: self, strip, plane: :y, before: old y, stride: y_stride }
  spec chroma = Job { drawing: self, strip, plane: :uv, before: old uv, stride: uv_stride }

  proved require luma.is_valid(), chroma.is_valid(), @is_planned(strip, group, plans, tile)

  claim if @goes_by(strip, group, plans) {
    luma.has_done_tile(group, tile, y) and chroma.has_done_tile(group, tile, uv)
  }

  area = @area_of(strip.top, group, tile)
  if is_even(group, plans, tile) {
    coats = @coat_evenly(strip, group, plans, tile)
    blend_whole_tile(coats, :y, area, edit y, y_stride)
    blend_whole_tile(coats, :uv, area, edit uv, uv_stride)
    proof blended_is_drawn(luma, group, tile, coats, true, y)
    proof blended_is_drawn(chroma, group, tile, coats, true, uv)
  } else {
    coats = @coat_by_measuring(strip, group, plans, tile, shares_rows: true)
    blend_tile(coats, :y, area, edit y, y_stride)
    blend_tile(coats, :uv, area, edit uv, uv_stride)
    proof blended_is_drawn(luma, group, tile, coats, true, y)
    proof blended_is_drawn(chroma, group, tile, coats, true, uv)
  }
}

// `bytes` starts at the strip's top left.
simd fn Drawing.paint_packed_strip(
  self,
  strip: Strip,
  plane: Plane,
  edit bytes: [u8],
  stride: Size,
) {
  spec job = Job { drawing: self, strip, plane, before: old bytes, stride }

  proved require job.is_valid(), plane is :yuyv | :uyvy

  claim job.is_done(bytes)

  proof start_job(job)
  for i, plans in plan_strip(strip, @outline, @brush) {
    invariant job.is_partway(i - 1, 0, bytes)

    proof enter_group(@ground, @strips, strip, @outline, @brush, i)
    for tile in set_bits(plans.touched()) {
      invariant is_within(_rest.mask, plans.touched())
      invariant job.is_partway(i, _rest.mask, bytes)

      @paint_packed_tile(strip, strip.groups[i], plans, tile, plane, edit bytes, stride)
    }
  }
}

inline fn Drawing.paint_packed_tile(
  self,
  strip: Strip,
  group: Group,
  plans: Plans,
  tile: Lane16,
  plane: Plane,
  edit bytes: [u8],
  stride: Size,
) {
  spec job = Job { drawing: self, strip, plane, before: old bytes, stride }

  proved require job.is_valid(), plane is :yuyv | :uyvy, @is_planned(strip, group, plans, tile)

  claim if @goes_by(strip, group, plans) { job.has_done_tile(group, tile, bytes) }

  area = @area_of(strip.top, group, tile)
  if is_even(group, plans, tile) {
    coats = @coat_evenly(strip, group, plans, tile)
    blend_whole_tile(coats, plane, area, edit bytes, stride)
    proof blended_is_drawn(job, group, tile, coats, false, bytes)
  } else {
    coats = @coat_by_measuring(strip, group, plans, tile, shares_rows: false)
    blend_tile(coats, plane, area, edit bytes, stride)
    proof blended_is_drawn(job, group, tile, coats, false, bytes)
  }
}

inline fn Drawing.coat_evenly(
  self,
  strip: Strip,
  group: Group,
  plans: Plans,
  tile: Lane16,
) -> TileCoats {
  spec left = group.left + tile_left(tile)
  spec top = strip.top + tile_top(tile)

  proved require @is_planned(strip, group, plans, tile), is_even(group, plans, tile)

  claim if @goes_by(strip, group, plans) {
    @are_coats_at(result, left, top, true) and @are_coats_at(result, left, top, false)
  }

  claim left + lanes <= @ground.width and top + tile_height <= @ground.height

  mark = even_mark(plans, tile, @outline, @brush)
  proof even_tile(@ground, strip.top, group, plans, tile, @outline, @brush)
  prove every x in left..left + lanes, y in top..top + tile_height {
    @ground.sees(x, y) and if @goes_by(strip, group, plans) { @mark(x, y) == mark }
  } by {
    prove is_in_rows(tile, tile_height, x - group.left, y - strip.top)
  }

  prove @ground.sees(left + lanes - 1, top + tile_height - 1)
  even_coats(mark, @palette)
}

inline fn Drawing.coat_by_measuring(
  self,
  strip: Strip,
  group: Group,
  plans: Plans,
  tile: Lane16,
  shares_rows: Bool,
) -> TileCoats {
  spec left = group.left + tile_left(tile)
  spec top = strip.top + tile_top(tile)

  proved require @is_planned(strip, group, plans, tile), not is_even(group, plans, tile)

  claim if @goes_by(strip, group, plans) { @are_coats_at(result, left, top, shares_rows) }

  marks = measure_marks(@ground, strip.top, group, plans, tile, @outline, @brush)
  prove every row in 0..tile_height, k in 0..lanes {
    if @goes_by(strip, group, plans) {
      marks[row].has(k, @mark(left + k, top + row), @ground.sees(left + k, top + row))
    }
  }

  tile_coats(marks, @palette, shares_rows)
}

inline fn Drawing.area_of(self, top: Size, group: Group, tile: Lane16) -> Area {
  require top < @ground.height, group.left < @ground.width

  left = group.left + tile_left(tile)
  Area {
    left,
    top: tile_top(tile),
    width: min(lanes, @ground.width - left),
    height: min(tile_height, @ground.height - top - tile_top(tile)),
  }
}
