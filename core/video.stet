// Blends the bands into the planes of a YUV frame.

part drawn, proofs/video

import masks { Lane16 }
import parallel
import ./blend { mixed_byte }
import ./blend_planes { TileArea, blend_tile, blend_whole_tile, has_blended }
import ./brush { Brush }
import ./camera { max_side }
import ./coats { Palette, TileCoats, even_coats, partner, tile_coats }
import ./ground { Ground }
import ./lanes { has_bit, lanes, set_bits }
import ./outline { Outline, Plans }
import ./paint {
  Mark, are_plans_for, enter_group, even_mark, even_tile, has_marks_of, is_even, is_in_rows,
  is_pending, is_strip_in, is_within, is_worth_threads, mark_at, measure_marks, nothing_is_pending,
  plan_strip, strips_are_bounded, unplanned_is_unmarked,
}
import ./planes { Plane, has_share }
import ./tiles {
  Group, Strip, are_strips_of, group_width, strip_height, tile_height, tile_left, tile_top,
}

// What's to be drawn on one frame. The outline is tagged `:by_index`.
pub data Drawing {
  ground: read Ground,
  strips: [Strip],
  outline: Outline,
  brush: Brush,
  palette: Palette,
}

// Each row of a plane starts its stride's number of bytes after the one above it.
pub fn Drawing.paint_nv12(self, edit y: [u8], y_stride: Size, edit uv: [u8], uv_stride: Size) {
  proved require are_strips_of(@ground, @strips)
  proved require y_stride <= y.size, uv_stride <= uv.size
  proved require @has_rows(:y, 0, @ground.height, y.size, y_stride)
  proved require @has_rows(:uv, 0, @ground.height, uv.size, uv_stride)

  claim @has_drawn(:y, old y, y, y_stride, 0) and @has_drawn(:uv, old uv, uv, uv_stride, 0)

  proof strips_are_bounded(@ground, @strips)
  proof outside_strips(self, :y)
  proof outside_strips(self, :uv)
  if @strips.is_empty() { return }

  count = strips_per_task(@strips)
  (y_size, uv_size) = (count * strip_size(:y, y_stride), count * strip_size(:uv, uv_stride))
  edit y_strips = y[@strips[0].top * y_stride..]
  edit uv_strips = uv[@strips[0].top / 2 * uv_stride..]
  spec luma = @job(0, :y, y_strips, y_stride)
  spec chroma = @job(0, :uv, uv_strips, uv_stride)
  proof strips_fit(luma, count)
  proof strips_fit(chroma, count)
  parallel.each_index(@strips.size / count, task => {
    invariant luma.has_done_strips(task * count, y_strips)
    invariant chroma.has_done_strips(task * count, uv_strips)

    proof enter_strips(luma, 0, task * count, count)
    proof enter_strips(chroma, 0, task * count, count)
    edit y_part = y_strips.chunk_up_to(task, y_size)
    edit uv_part = uv_strips.chunk_up_to(task, uv_size)
    @paint_strips(task * count, count, :y, edit y_part, y_stride, edit uv_part, uv_stride)
  })

  proof strips_make_plane(luma, old y, y)
  proof strips_make_plane(chroma, old uv, uv)
}

// For YUYV or UYVY.
pub fn Drawing.paint_packed(self, plane: Plane, edit bytes: [u8], stride: Size) {
  proved require are_strips_of(@ground, @strips), plane is :yuyv | :uyvy
  proved require stride <= bytes.size, @has_rows(plane, 0, @ground.height, bytes.size, stride)

  claim @has_drawn(plane, old bytes, bytes, stride, 0)

  proof strips_are_bounded(@ground, @strips)
  if @strips.is_empty() { return }

  count = strips_per_task(@strips)
  size = count * strip_size(plane, stride)
  edit covered = bytes[@strips[0].top * stride..]
  spec job = @job(0, plane, covered, stride)
  proof strips_fit(job, count)
  parallel.each_index(@strips.size / count, task => {
    invariant job.has_done_strips(task * count, covered)

    proof enter_strips(job, 0, task * count, count)
    edit part = covered.chunk_up_to(task, size)
    var no_uv = [u8(0); 0]
    @paint_strips(task * count, count, plane, edit part, stride, edit no_uv, 0)
  })

  proof strips_make_plane(job, old bytes, bytes)
}

// A small picture is all one task, so it stays on this core.
inline fn strips_per_task(strips: [Strip]) -> Size {
  proved require strips.size <= max_side, every strip in strips { strip.groups.size <= max_side }

  claim result == 1 or result == strips.size

  if is_worth_threads(strips) { 1 } else { strips.size }
}

// How many bytes it is from the top of one strip to the top of the next.
inline fn strip_size(plane: Plane, stride: Size) -> Int {
  strip_height / plane.rows_down() * stride
}

// Paints `count` strips, from the one whose index is `first`. Each plane starts at that one's top
// left. `bytes` is the plane that has the Ys, and `uv` is empty unless the frame is NV12.
simd fn Drawing.paint_strips(
  self,
  first: Size,
  count: Size,
  plane: Plane,
  edit bytes: [u8],
  stride: Size,
  edit uv: [u8],
  uv_stride: Size,
) {
  spec job = @job(first, plane, old bytes, stride)
  spec uv_job = @job(first, :uv, old uv, uv_stride)

  proved require are_strips_of(@ground, @strips), first < first + count <= @strips.size
  proved require stride <= max_stride, uv_stride <= max_stride
  proved require plane is not :uv, job.holds(count), if plane is :y { uv_job.holds(count) }

  claim job.is_done(bytes) and if plane is :y { uv_job.is_done(uv) }

  for i, strip in @strips[first..][..count] {
    invariant job.has_done_strips(i, bytes) and if plane is :y { uv_job.has_done_strips(i, uv) }

    proof enter_strips(job, first, i, 1)
    edit part = bytes.chunk_up_to(i, strip_size(plane, stride))

    // NV12 is compiled apart from the packed formats, or it would take up to 5% longer.
    if plane is :y {
      proof enter_strips(uv_job, first, i, 1)
      edit uv_part = uv.chunk_up_to(i, strip_size(:uv, uv_stride))
      @paint_strip(strip, :y, edit part, stride, edit uv_part, uv_stride)
    } else {
      @paint_strip(strip, plane, edit part, stride, edit uv, uv_stride)
    }
  }
}

// Here each plane starts at the strip's top left.
inline fn Drawing.paint_strip(
  self,
  strip: Strip,
  plane: Plane,
  edit bytes: [u8],
  stride: Size,
  edit uv: [u8],
  uv_stride: Size,
) {
  spec job = Job { drawing: self, strip, plane, before: old bytes, stride }
  spec uv_job = Job { drawing: self, strip, plane: :uv, before: old uv, stride: uv_stride }

  proved require plane is not :uv, job.holds(1), if plane is :y { uv_job.holds(1) }

  claim job.is_done(bytes) and if plane is :y { uv_job.is_done(uv) }

  // The strip has a box for each group, which planning it needs.
  proof unfold strip.is_of(@ground)
  proof start_job(job)
  proof if plane is :y { start_job(uv_job) }
  for i, plans in plan_strip(strip, @outline, @brush) {
    invariant job.is_partway(i - 1, 0, bytes)
    invariant if plane is :y { uv_job.is_partway(i - 1, 0, uv) }

    proof enter_group(@ground, @strips, strip, @outline, @brush, i)
    group = strip.groups[i]
    for tile in set_bits(plans.touched()) {
      invariant is_within(_rest.mask, plans.touched())
      invariant job.is_partway(i, _rest.mask, bytes)
      invariant if plane is :y { uv_job.is_partway(i, _rest.mask, uv) }

      @paint_tile(strip, group, plans, tile, plane, edit bytes, stride, edit uv, uv_stride)
    }
  }

  proof nothing_is_pending(strip, @outline, @brush)
}

inline fn Drawing.paint_tile(
  self,
  strip: Strip,
  group: Group,
  plans: Plans,
  tile: Lane16,
  plane: Plane,
  edit bytes: [u8],
  stride: Size,
  edit uv: [u8],
  uv_stride: Size,
) {
  spec job = Job { drawing: self, strip, plane, before: old bytes, stride }
  spec uv_job = Job { drawing: self, strip, plane: :uv, before: old uv, stride: uv_stride }

  proved require plane is not :uv, job.holds(1), if plane is :y { uv_job.holds(1) }
  proved require @is_planned(strip, group, plans, tile)

  claim if @goes_by(strip, group, plans) {
    job.has_done_tile(group, tile, bytes)
      and if plane is :y { uv_job.has_done_tile(group, tile, uv) }
  }

  (area, is_nv12) = (@area_of(strip.top, group, tile), plane is :y)
  if is_even(group, plans, tile) {
    coats = @coat_evenly(strip, group, plans, tile)
    blend_whole_tile(coats, plane, area, edit bytes, stride)
    if is_nv12 { blend_whole_tile(coats, :uv, area, edit uv, uv_stride) }
    proof blended_is_drawn(job, group, tile, coats, is_nv12, bytes)
    proof if is_nv12 { blended_is_drawn(uv_job, group, tile, coats, true, uv) }
  } else {
    coats = @coat_by_measuring(strip, group, plans, tile, shares_rows: is_nv12)
    blend_tile(coats, plane, area, edit bytes, stride)
    if is_nv12 { blend_tile(coats, :uv, area, edit uv, uv_stride) }
    proof blended_is_drawn(job, group, tile, coats, is_nv12, bytes)
    proof if is_nv12 { blended_is_drawn(uv_job, group, tile, coats, true, uv) }
  }
}

inline fn Drawing.coat_evenly(
  self,
  strip: Strip,
  group: Group,
  plans: Plans,
  tile: Lane16,
) -> TileCoats {
  spec left = group.left + tile_left(tile)
  spec top = strip.top + tile_top(tile)

  proved require @is_planned(strip, group, plans, tile), is_even(group, plans, tile)

  claim if @goes_by(strip, group, plans) {
    @are_coats_at(result, left, top, true) and @are_coats_at(result, left, top, false)
  }

  claim left + lanes <= @ground.width and top + tile_height <= @ground.height

  mark = even_mark(plans, tile, @outline, @brush)
  proof even_tile(@ground, strip.top, group, plans, tile, @outline, @brush)
  prove every x in left..left + lanes, y in top..top + tile_height {
    @ground.sees(x, y) and if @goes_by(strip, group, plans) { @mark(x, y) == mark }
  }

  prove @ground.sees(left + lanes - 1, top + tile_height - 1)
  even_coats(mark, @palette)
}

inline fn Drawing.coat_by_measuring(
  self,
  strip: Strip,
  group: Group,
  plans: Plans,
  tile: Lane16,
  shares_rows: Bool,
) -> TileCoats {
  spec left = group.left + tile_left(tile)
  spec top = strip.top + tile_top(tile)

  proved require @is_planned(strip, group, plans, tile), not is_even(group, plans, tile)

  claim if @goes_by(strip, group, plans) { @are_coats_at(result, left, top, shares_rows) }

  marks = measure_marks(@ground, strip.top, group, plans, tile, @outline, @brush)
  prove every row in 0..tile_height, k in 0..lanes {
    if @goes_by(strip, group, plans) {
      marks[row].has(k, @mark(left + k, top + row), @ground.sees(left + k, top + row))
    }
  }

  tile_coats(marks, @palette, shares_rows)
}

inline fn Drawing.area_of(self, top: Size, group: Group, tile: Lane16) -> TileArea {
  require top < @ground.height, group.left < @ground.width

  left = group.left + tile_left(tile)
  TileArea {
    left,
    top: tile_top(tile),
    width: min(lanes, @ground.width - left),
    height: min(tile_height, @ground.height - top - tile_top(tile)),
  }
}
