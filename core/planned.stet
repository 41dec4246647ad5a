// Says what becomes of each pixel of a frame, for the claims on `paint`.
//
// It goes by a pixel's position, and knows nothing of buffers, strides, edges or cores.

part of paint

// The pixel at (x, y), once the frame is painted.
pub spec fn painted(
  ground: Ground,
  strips: [Strip],
  outline: Outline,
  brush: Brush,
  x: Int,
  y: Int,
  pixel: u32,
) -> u32 {
  claim result >> 24 == pixel >> 24
  claim result == pixel or ground.sees(x, y)

  mark_at(ground, strips, outline, brush, x, y).on(pixel)
}

spec fn Mark.on(self, pixel: u32) -> u32 {
  claim result >> 24 == pixel >> 24
  claim result == pixel or @weight > 0

  mixed(pixel, @tag, @weight)
}

spec fn no_mark() -> Mark { Mark { tag: no_band, weight: 0 } }

// What the pixel at (x, y) gets, in a frame of any format.
pub spec fn mark_at(
  ground: Ground,
  strips: [Strip],
  outline: Outline,
  brush: Brush,
  x: Int,
  y: Int,
) -> Mark {
  opaque

  claim result.weight == 0 or ground.sees(x, y)

  if strips.is_empty() or y < strips[0].top { return no_mark() }

  below_first = y - strips[0].top
  strip = strips.get(below_first / strip_height) else return no_mark()
  mark_in_strip(ground, strip, outline, brush, x, y - strip.top)
}

// Here y is from the strip's top.
spec fn mark_in_strip(
  ground: Ground,
  strip: Strip,
  outline: Outline,
  brush: Brush,
  x: Int,
  y: Int,
) -> Mark {
  opaque

  claim result.weight == 0 or (0 <= y < strip_height and ground.sees(x, strip.top + y))

  i = group_at(strip, x)
  if not (0 <= i < strip.groups.size and i / lanes < strip.boxes.size) { return no_mark() }

  (group, plans) = (strip.groups[i], group_plans(strip, outline, brush, i))
  mark_in_group(ground, strip.top, group, plans, outline, brush, x - group.left, y)
}

// The plans for the tiles of one of a strip's groups.
pub spec fn group_plans(strip: Strip, outline: Outline, brush: Brush, i: Int) -> Plans {
  require 0 <= i < strip.groups.size, i / lanes < strip.boxes.size

  outer = plan_groups(strip, i / lanes, outline)
  tile_plans(outline, brush, strip.top, strip.groups[i], outer, i % lanes)
}

// The index of the group that has a column, or -1.
spec fn group_at(strip: Strip, x: Int) -> Int {
  opaque

  strip.groups.find_where(group => group.left <= x < group.left + group_width) else -1
}

// The plans for a group's tiles, given that its own is in one lane of `outer`.
spec fn tile_plans(
  outline: Outline,
  brush: Brush,
  top: Size,
  group: Group,
  outer: Plans,
  lane: Lane16,
) -> Plans {
  opaque

  if not (has_bit(outer.touched(), lane) and outer.is_for(outline)) {
    return Plans { stations: [0; lanes] }
  }

  if has_bit(outer.fill, lane) and group.whole == 0xffff {
    return Plans { fill: 0xffff, stations: [outer.stations[lane]; lanes] }
  }

  refined = outline.refine(outer, lane, group.boxes, brush.soft_edges(group))
  refined.measuring(group.widened_tiles(top, outline.strokes, refined))
}

// Here (x, y) is from the group's top left.
pub spec fn mark_in_group(
  ground: Ground,
  top: Int,
  group: Group,
  plans: Plans,
  outline: Outline,
  brush: Brush,
  x: Int,
  y: Int,
) -> Mark {
  opaque

  claim result.weight == 0 or (is_in_group(x, y) and ground.sees(group.left + x, top + y))

  if not (is_in_tiles(plans.touched(), x, y) and ground.sees(group.left + x, top + y)) {
    return no_mark()
  }

  tile = tile_at(x, y)
  if has_bit(even_tiles(plans, group.whole), tile) { return tint_of(plans, outline, brush, tile) }

  run = ground.run_at(group.left + tile_left(tile), top + y)
  found = measured(plans, outline, tile, group.left, top, run, y % tile_height)
  k = x % lanes
  Mark { tag: found.tag[k], weight: brush.weight_at(run, found, outline.half_line, k) }
}

spec fn tint_of(plans: Plans, outline: Outline, brush: Brush, tile: Lane16) -> Mark {
  opaque

  if not outline.has_station(plans.stations[tile]) { return no_mark() }

  coverage: F32 = if has_bit(plans.solid, tile) { 1.0 } else { 0.0 }
  Mark { tag: outline.tag_at(plans.stations[tile]), weight: brush.weight(1.0, coverage) }
}

type TileRow = Int where 0 <= it < tile_height

// A run of a tile, measured against the lines that the tile is near. (left, top) is its group's
// top left pixel.
spec fn measured(
  plans: Plans,
  outline: Outline,
  tile: Lane16,
  left: Int,
  top: Int,
  run: Run,
  row: TileRow,
) -> Measures {
  opaque

  station = plans.stations[tile]
  widening = widening_of(outline, left + tile_left(tile), top + tile_top(tile), row)
  if has_bit(plans.measure, tile) or not outline.has_station(station) {
    return outline.measure(run, widening)
  }

  if has_bit(plans.bar, tile) {
    return outline.bar_at(station).measure(run, widening.coverage)
  }

  if has_bit(plans.fill, tile) { return Measures.inside(outline.tag_at(station)) }
  outline.measure_by_arc(run, has_bit(plans.left_arc, tile), outline.tag_at(station))
}

spec fn widening_of(outline: Outline, left: Int, top: Int, row: TileRow) -> Widening {
  if Size.of(left) is none or Size.of(top) is none { return Widening {} }
  outline.strokes.widening(left, top)[row]
}

spec fn is_in_group(x: Int, y: Int) -> Bool { 0 <= x < group_width and 0 <= y < strip_height }

spec fn is_in_tiles(tiles: u16, x: Int, y: Int) -> Bool {
  is_in_group(x, y) and has_bit(tiles, tile_at(x, y))
}

spec fn tile_at(x: Int, y: Int) -> Int {
  claim if is_in_group(x, y) { 0 <= result < lanes }

  y / tile_height * group_side + x / lanes
}
