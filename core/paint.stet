// Blends the bands into a picture.

part marks, planned, proofs/marks, proofs/paint

import masks { Lane16, bitmask_x16 }
import ./blend { Weight, blend, mixed, tint }
import ./boxes { Boxes }
import ./brush { Brush }
import ./camera { max_side }
import ./ground { Ground, Run }
import ./lanes { has_bit, lanes, set_bits }
import ./outline { Lines, Measures, Outline, Plans, Tag, no_band }
import ./strokes { Widening }
import ./tiles {
  Group, Strip, TileRuns, Traced, are_strips_of, group_side, group_width, is_all_ground, is_tile,
  rank, strip_height, tile_height, tile_left, tile_top,
}

// Waking other cores takes longer than painting a picture with fewer groups of tiles than this.
const min_groups_for_threads = 200

pub inline fn is_worth_threads(strips: [Strip]) -> Bool {
  proved require strips.size <= max_side, every strip in strips { strip.groups.size <= max_side }

  strips.sum(strip => strip.groups.size) >= min_groups_for_threads
}

// Each row of the picture starts `stride` pixels after the one above it. The outline is tagged
// `:by_color`.
pub fn paint(
  ground: Ground,
  strips: [Strip],
  outline: Outline,
  brush: Brush,
  edit pixels: [u32],
  stride: Size,
) {
  require ground.width <= stride, (ground.height - 1) * stride + ground.width <= pixels.size
  proved require are_strips_of(ground, strips)

  claim every at, pixel in old pixels {
    pixels[at] == painted(ground, strips, outline, brush, at % stride, at / stride, pixel)
  }

  if strips.is_empty() { return }

  spec top = strips[0].top
  proof strips_are_bounded(ground, strips)
  if not is_worth_threads(strips) {
    for _done, strip in strips {
      invariant every at, pixel in old pixels {
        pixels[at]
          == if at / stride < top + _done * strip_height {
            painted(ground, strips, outline, brush, at % stride, at / stride, pixel)
          } else {
            pixel
          }
      }

      paint_strip(ground, strip, outline, brush, edit pixels[strip.top * stride..], stride)
    }

    return
  }

  // Strips differ in their work, and chunks are balanced among the cores better than parts are.
  strip_size = strip_height * stride
  edit covered = pixels[strips[0].top * stride..].first_items(strips.size * strip_size)
  spec before = covered
  covered.parallel_chunks(strip_size, (start, edit part) => {
    invariant every at, pixel in before {
      covered[at]
        == if at < start {
          painted(ground, strips, outline, brush, at % stride, top + at / stride, pixel)
        } else {
          pixel
        }
    }

    paint_strip(ground, strips[start / strip_size], outline, brush, edit part, stride)
  })
}

// `pixels` starts at the strip's top left.
simd fn paint_strip(
  ground: Ground,
  strip: Strip,
  outline: Outline,
  brush: Brush,
  edit pixels: [u32],
  stride: Size,
) {
  proved require strip.is_of(ground), has_room_for_strip(ground, strip.top, pixels, stride)

  claim every at, pixel in old pixels {
    pixels[at] == mark_in_strip(ground, strip, outline, brush, at % stride, at / stride).on(pixel)
  }

  // Looping over `plan_strip` instead takes up to 4% longer, as it lists the untouched groups too.
  for i, boxes in strip.boxes {
    invariant every at, pixel in old pixels {
      pixels[at]
        == if group_at(strip, at % stride) < i * lanes {
          mark_in_strip(ground, strip, outline, brush, at % stride, at / stride).on(pixel)
        } else {
          pixel
        }
    }

    outer = plan_groups(strip, i, outline)
    for lane in set_bits(outer.touched()) {
      invariant is_within(_rest.mask, outer.touched())
      invariant every at, pixel in old pixels {
        k = group_at(strip, at % stride) - i * lanes
        pixels[at]
          == if k < 0 or (k < lanes and not has_bit(_rest.mask, k)) {
            mark_in_strip(ground, strip, outline, brush, at % stride, at / stride).on(pixel)
          } else {
            pixel
          }
      }

      prove identical(
        boxes.right[lane],
        strip.boxes[(i * lanes + lane) / lanes].right[(i * lanes + lane) % lanes],
      )
      group = strip.groups[i * lanes + lane]
      proof columns_of_group(ground, strip, i * lanes + lane)
      proof columns_from(stride, group.left)
      plans = plan_tiles(outline, brush, strip.top, group, outer, lane)
      edit corner = pixels[group.left..]
      paint_clipped(ground, strip.top, group, plans, outline, brush, edit corner, stride)
    }
  }
}

// Paints as much of a group as is in the picture. `pixels` starts at its top left.
inline fn paint_clipped(
  ground: Ground,
  top: Size,
  group: Group,
  plans: Plans,
  outline: Outline,
  brush: Brush,
  edit pixels: [u32],
  stride: Size,
) {
  spec job = GroupJob { ground, top, group, plans, outline, brush }

  proved require top < ground.height, group.is_of(ground, top), ground.width <= stride
  proved require (min(strip_height, ground.height - top) - 1) * stride + ground.width - group.left
    <= pixels.size
  proved require are_plans_for(plans, group, outline)

  claim job.has_painted(old pixels, pixels, stride)

  if is_one_fill(group, plans) {
    proof filled_group(ground, top, group, plans, outline, brush)
    fill_group(outline.tag_at(plans.stations[0]), brush, edit pixels, stride)
    return
  }

  width = min(group_width, ground.width - group.left)
  height = min(strip_height, ground.height - top)
  if width == group_width and height == strip_height {
    paint_group(ground, top, group, plans, outline, brush, edit pixels, stride)
  } else {
    // A group that runs off the picture is painted in a copy.
    var padded = [u32(0); group_width * strip_height]
    copy_rows(pixels, stride, edit padded, group_width, width, height)
    paint_group(ground, top, group, plans, outline, brush, edit padded, group_width)
    copy_rows(padded, group_width, edit pixels, stride, width, height)
  }
}

fn copy_rows(
  from: [u32],
  from_stride: Size,
  edit to: [u32],
  to_stride: Size,
  width: Size,
  height: Size,
) {
  proved require 0 < width <= min(from_stride, to_stride)
  proved require (height - 1) * from_stride + width <= from.size,
    (height - 1) * to_stride + width <= to.size

  claim every at, pixel in old to {
    (x, y) = (at % to_stride, at / to_stride)
    if x < width and y < height { from.get(y * from_stride + x) == to[at] } else { to[at] == pixel }
  }

  for row in 0..height {
    to[row * to_stride..][..width].copy_from(from[row * from_stride..][..width])
  }
}

// Whether all of a group is ground that's inside one stretch, and near no line.
inline fn is_one_fill(group: Group, plans: Plans) -> Bool {
  plans.fill & group.whole == 0xffff
    and bitmask_x16(k => plans.stations[k] != plans.stations[0]) == 0
}

inline fn fill_group(color: u32, brush: Brush, edit pixels: [u32], stride: Size) {
  proved require has_room_for_group(pixels, stride)

  claim every at, pixel in old pixels {
    pixels[at]
      == if is_in_group(at % stride, at / stride) {
        mixed(pixel, color, brush.weight(1.0, 0.0))
      } else {
        pixel
      }
  }

  weight = brush.weight(1.0, 0.0)
  for y in 0..strip_height {
    edit row = pixels[y * stride..][..group_width]
    for i in 0..group_side { tint(edit row[i * lanes..][..lanes], color, weight) }
  }
}

// The tiles that get one color and weight all over.
inline fn even_tiles(plans: Plans, whole: u16) -> u16 { plans.solid | (plans.fill & whole) }

// `pixels` starts at the group's top left.
simd fn paint_group(
  ground: Ground,
  top: Size,
  group: Group,
  plans: Plans,
  outline: Outline,
  brush: Brush,
  edit pixels: [u32],
  stride: Size,
) {
  spec job = GroupJob { ground, top, group, plans, outline, brush }

  proved require has_room_for_group(pixels, stride), top < ground.height, group.is_of(ground, top)
  proved require plans.is_for(outline)
  proved require is_within(plans.solid, group.whole)

  claim job.has_painted(old pixels, pixels, stride)

  proof unfold group.is_of(ground, top)

  // The rest need their ground positions, which can load while the even tiles are tinted.
  even = even_tiles(plans, group.whole)
  rest = plans.touched() & ~even
  for tile in set_bits(rest & group.kept.tiles) {
    invariant is_within(_rest.mask, group.kept.tiles)

    for row in 0..tile_height { group.kept.runs_of(tile).prefetch(row) }
  }

  tint_tiles(even, plans, outline, brush, edit pixels, stride)
  spec middle = pixels
  if rest == 0 {
    proof tiles_make_group(job, group.kept, old pixels, middle, pixels, stride)

    return
  }

  if rest & ~group.kept.tiles == 0 {
    Measuring { group, top, traced: group.kept, plans, outline, brush }.paint(edit pixels, stride)
    proof tiles_make_group(job, group.kept, old pixels, middle, pixels, stride)
  } else {
    traced = Traced.new(ground, group.left, top, rest)
    Measuring { group, top, traced, plans, outline, brush }.paint(edit pixels, stride)
    proof tiles_make_group(job, traced, old pixels, middle, pixels, stride)
  }
}

inline fn tint_tiles(
  tiles: u16,
  plans: Plans,
  outline: Outline,
  brush: Brush,
  edit pixels: [u32],
  stride: Size,
) {
  proved require has_room_for_group(pixels, stride)
  proved require every k in 0..lanes {
    if has_bit(tiles, k) { outline.has_station(plans.stations[k]) }
  }

  claim every at, pixel in old pixels {
    pixels[at] == after_tinting(tiles, plans, outline, brush, at % stride, at / stride, pixel)
  }

  (fill_weight, line_weight) = (brush.weight(1.0, 0.0), brush.weight(1.0, 1.0))
  for tile in set_bits(tiles) {
    invariant is_within(_rest.mask, tiles)
    invariant every at, pixel in old pixels {
      (x, y) = (at % stride, at / stride)
      pixels[at]
        == if is_in_tiles(_rest.mask, x, y) {
          pixel
        } else {
          after_tinting(tiles, plans, outline, brush, x, y, pixel)
        }
    }

    weight = if has_bit(plans.solid, tile) { line_weight } else { fill_weight }
    tint_tile(tile, outline.tag_at(plans.stations[tile]), weight, edit pixels, stride)
  }
}

inline fn tint_tile(tile: Lane16, color: u32, weight: Weight, edit pixels: [u32], stride: Size) {
  proved require has_room_for_group(pixels, stride)

  claim every at, pixel in old pixels {
    pixels[at]
      == if is_in_rows(tile, tile_height, at % stride, at / stride) {
        mixed(pixel, color, weight)
      } else {
        pixel
      }
  }

  for row in 0..tile_height {
    tint(edit pixels[(tile_top(tile) + row) * stride + tile_left(tile)..][..lanes], color, weight)
  }
}

// What's needed to paint those of a group's tiles that aren't even. `top` is its strip's.
data Measuring {
  group: read Group,
  top: Size,
  traced: read Traced,
  plans: read Plans,
  outline: read Outline,
  brush: read Brush,
}

inline fn Measuring.tiles(self) -> u16 { @plans.touched() & ~even_tiles(@plans, @group.whole) }

simd fn Measuring.paint(self, edit pixels: [u32], stride: Size) {
  proved require has_room_for_group(pixels, stride), @is_ready()

  claim @has_done(@tiles(), old pixels, pixels, stride)

  // Each call is compiled for its own kind of tile, which is about 2% faster than one loop.
  @paint_near(:one_arc, edit pixels, stride)
  @paint_near(:one_bar, edit pixels, stride)
  @paint_near(:no_line, edit pixels, stride)
  @paint_near(:every_line, edit pixels, stride)
}

inline fn Measuring.paint_near(self, lines: Lines, edit pixels: [u32], stride: Size) {
  proved require has_room_for_group(pixels, stride), @is_ready()

  claim @has_done(@tiles() & @plans.boxes_near(lines), old pixels, pixels, stride)

  tiles = @tiles() & @plans.boxes_near(lines)
  for tile in set_bits(tiles) {
    invariant is_within(_rest.mask, tiles)
    invariant @has_done(tiles & ~_rest.mask, old pixels, pixels, stride)

    runs = @traced.runs_of(tile)
    found = measure_tile(runs, @group.left, @top, @plans, tile, lines, @outline)
    paint_tile(@brush, runs, found, tile, @outline.half_line, edit pixels, stride)
  }
}

inline fn paint_tile(
  brush: Brush,
  runs: TileRuns,
  found: [Measures; tile_height],
  tile: Lane16,
  half_line: F32,
  edit pixels: [u32],
  stride: Size,
) {
  proved require has_room_for_group(pixels, stride)

  claim every at, pixel in old pixels {
    (x, y) = (at % stride, at / stride)
    pixels[at]
      == if is_in_rows(tile, tile_height, x, y) {
        brush.marked(runs[y % tile_height], found[y % tile_height], half_line, x % lanes, pixel)
      } else {
        pixel
      }
  }

  // Each stage is done for all the rows before the next, so that their long waits overlap.
  var weights = [[Weight(0); lanes]; tile_height]
  for row in 0..tile_height { weights[row] = brush.weigh(runs[row], found[row], half_line) }
  for row in 0..tile_height {
    start = (tile_top(tile) + row) * stride + tile_left(tile)
    blend(edit pixels[start..][..lanes], found[row].tag, weights[row])
  }
}
