// The terms and lemmas that the proofs about painting use.

part of paint

pub spec fn is_within(tiles: u16, others: u16) -> Bool {
  every k in 0..lanes {
    if has_bit(tiles, k) { has_bit(others, k) }
  }
}

// Whether a pixel of a group is in the first few rows of a tile.
pub spec fn is_in_rows(tile: Lane16, rows: Int, x: Int, y: Int) -> Bool {
  0 <= x - tile_left(tile) < lanes and 0 <= y - tile_top(tile) < rows
}

spec fn has_room_for_strip(ground: Ground, top: Int, pixels: [u32], stride: Int) -> Bool {
  ground.width <= stride
    and (min(strip_height, ground.height - top) - 1) * stride + ground.width <= pixels.size
}

spec fn has_room_for_group(pixels: [u32], stride: Int) -> Bool {
  group_width <= stride and (strip_height - 1) * stride + group_width <= pixels.size
}

// What `paint_group` is given.
spec data GroupJob {
  ground: Ground,
  top: Size,
  group: Group,
  plans: Plans,
  outline: Outline,
  brush: Brush,
}

spec fn GroupJob.painted(self, x: Int, y: Int, pixel: u32) -> u32 {
  mark_in_group(@ground, @top, @group, @plans, @outline, @brush, x, y).on(pixel)
}

spec fn GroupJob.has_painted(self, before: [u32], after: [u32], stride: Int) -> Bool {
  after.size == before.size
    and stride > 0
    and every at, pixel in before { after[at] == @painted(at % stride, at / stride, pixel) }
}

spec fn Measuring.is_ready(self) -> Bool {
  @plans.is_for(@outline) and @group.left < max_side and @top < max_side and every k in 0..lanes {
    if has_bit(@tiles(), k) { rank(@traced.tiles, k) < @traced.runs.size }
  }
}

// Whether just these tiles have been measured and marked.
spec fn Measuring.has_done(self, tiles: u16, before: [u32], after: [u32], stride: Int) -> Bool {
  after.size == before.size
    and stride > 0
    and every at, pixel in before { after[at] == @marked(tiles, at % stride, at / stride, pixel) }
}

spec fn after_tinting(
  tiles: u16,
  plans: Plans,
  outline: Outline,
  brush: Brush,
  x: Int,
  y: Int,
  pixel: u32,
) -> u32 {
  if is_in_tiles(tiles, x, y) {
    tint_of(plans, outline, brush, tile_at(x, y)).on(pixel)
  } else {
    pixel
  }
}

spec fn Measuring.marked(self, tiles: u16, x: Int, y: Int, pixel: u32) -> u32 {
  if not is_in_tiles(tiles, x, y) { return pixel }

  tile = tile_at(x, y)
  runs = @traced.runs.get(rank(@traced.tiles, tile)) else return pixel
  run = runs[y % tile_height]
  found = measured(@plans, @outline, tile, @group.left, @top, run, y % tile_height)
  @brush.marked(run, found, @outline.half_line, x % lanes, pixel)
}

// Where a pixel is, in a slice that starts at a later column.
proof fn columns_from(stride: Size, left: Size) {
  require left < stride
  claim every at: Size {
    if at % stride >= left {
      at >= left
        and (at - left) % stride == at % stride - left
        and (at - left) / stride == at / stride
    } else {
      at < left or (at - left) % stride == at % stride - left + stride
    }
  }
}

proof fn columns_of_group(ground: Ground, strip: Strip, i: Int) {
  require strip.is_of(ground), 0 <= i < strip.groups.size
  claim strip.groups[i].left < ground.width
  claim every x: Int {
    (group_at(strip, x) == i) == (0 <= x - strip.groups[i].left < group_width)
  }
}

proof fn whole_pixel(ground: Ground, top: Int, group: Group, x: Int, y: Int) {
  require group.is_of(ground, top), is_in_tiles(group.whole, x, y)
  claim ground.sees(group.left + x, top + y)
}

proof fn filled_group(
  ground: Ground,
  top: Int,
  group: Group,
  plans: Plans,
  outline: Outline,
  brush: Brush,
) {
  require group.is_of(ground, top), plans.is_for(outline), is_one_fill(group, plans)

  claim group.left + group_width <= ground.width and top + strip_height <= ground.height
  claim every x: Int, y: Int, pixel: u32 {
    mark_in_group(ground, top, group, plans, outline, brush, x, y).on(pixel)
      == if is_in_group(x, y) {
        mixed(pixel, outline.tag_at(plans.stations[0]), brush.weight(1.0, 0.0))
      } else {
        pixel
      }
  } by {
    if is_in_group(x, y) { whole_pixel(ground, top, group, x, y) }
  }
}

proof fn group_pixel(
  ground: Ground,
  top: Size,
  group: Group,
  traced: Traced,
  plans: Plans,
  outline: Outline,
  brush: Brush,
  x: Int,
  y: Int,
  pixel: u32,
) {
  spec even = even_tiles(plans, group.whole)
  spec rest = plans.touched() & ~even
  spec measuring = Measuring { group, top, traced, plans, outline, brush }

  require group.is_of(ground, top), traced.is_of(ground, group.left, top)
  require is_within(plans.solid, group.whole)

  require is_within(rest, traced.tiles)

  claim mark_in_group(ground, top, group, plans, outline, brush, x, y).on(pixel)
    == measuring.marked(rest, x, y, after_tinting(even, plans, outline, brush, x, y, pixel))

  if not is_in_group(x, y) { return }
  tile = tile_at(x, y)
  if has_bit(even, tile) {
    whole_pixel(ground, top, group, x, y)
  } else if has_bit(rest, tile) {
    runs = traced.runs[rank(traced.tiles, tile)]
    unfold is_tile(ground, group.left, top, tile, runs)
    prove identical(runs[y % tile_height], ground.run_at(group.left + tile_left(tile), top + y))
  }
}

// The tiles that are tinted and those that are measured make up the group.
proof fn tiles_make_group(
  job: GroupJob,
  traced: Traced,
  before: [u32],
  middle: [u32],
  after: [u32],
  stride: Size,
) {
  spec even = even_tiles(job.plans, job.group.whole)
  spec rest = job.plans.touched() & ~even
  spec measuring = Measuring {
    group: job.group,
    top: job.top,
    traced,
    plans: job.plans,
    outline: job.outline,
    brush: job.brush,
  }

  require job.group.is_of(job.ground, job.top), traced.is_of(job.ground, job.group.left, job.top)
  require is_within(job.plans.solid, job.group.whole), is_within(rest, traced.tiles)
  require stride > 0, middle.size == before.size, measuring.has_done(rest, middle, after, stride)
  require every at, pixel in before {
    middle[at]
      == after_tinting(even, job.plans, job.outline, job.brush, at % stride, at / stride, pixel)
  }

  claim job.has_painted(before, after, stride)

  GroupJob { ground, top, group, plans, outline, brush } = job
  prove every at, pixel in before { after[at] == job.painted(at % stride, at / stride, pixel) } by {
    group_pixel(ground, top, group, traced, plans, outline, brush, at % stride, at / stride, pixel)
  }
}
