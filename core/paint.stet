// Blends the bands into a picture.

import masks { Lane16 }
import ./blend { Weight, blend, tint }
import ./brush { Brush }
import ./ground { Ground, Run, lanes }
import ./outline { Measures, Outline, Plans, has_bit }
import ./tiles {
  Group, Strip, Traced, for_each_bit, group_side, group_width, strip_height, tile_height, tile_left,
  tile_top,
}

// Waking other cores takes longer than painting a picture with fewer groups of tiles than this.
const min_groups_for_threads = 200

// Each row of the picture starts `stride` pixels after the one above it. The strips have to
// follow one another.
pub fn paint(
  ground: Ground,
  strips: [Strip],
  outline: Outline,
  brush: Brush,
  edit pixels: [u32],
  stride: Size,
) {
  require ground.width <= stride, (ground.height - 1) * stride + ground.width <= pixels.size

  tested claim every at in 0..pixels.size {
    pixels[at] == (old pixels)[at] or ground.at(at % stride, at / stride) is not none
  }

  if strips.sum(strip => strip.groups.size) < min_groups_for_threads {
    for strip in strips {
      paint_strip(ground, strip, outline, brush, edit pixels[strip.top * stride..], stride)
    }

    return
  }

  // Strips differ in their work, and chunks are balanced among the cores better than parts are.
  strip_size = strip_height * stride
  edit painted = pixels[strips[0].top * stride..].first_items(strips.size * strip_size)
  painted.parallel_chunks(strip_size, (start, edit part) => {
    paint_strip(ground, strips[start / strip_size], outline, brush, edit part, stride)
  })
}

// `pixels` starts at the strip's top left.
simd fn paint_strip(
  ground: Ground,
  strip: Strip,
  outline: Outline,
  brush: Brush,
  edit pixels: [u32],
  stride: Size,
) {
  height = min(strip_height, ground.height - strip.top)
  for i, boxes in strip.boxes {
    plans = outline.plan(boxes)
    for_each_bit(plans.touched(), lane => {
      group = strip.groups[i * lanes + lane]
      edit corner = pixels[group.left..]
      if has_bit(plans.fill, lane) and group.whole == 0xffff {
        fill_group(outline.color_at(plans.stations[lane]), brush, edit corner, stride)
        return
      }

      tiles = outline.refine(plans, lane, group.boxes, brush.soft_edges(group))
      width = min(group_width, ground.width - group.left)
      if width == group_width and height == strip_height {
        paint_group(ground, strip.top, group, tiles, outline, brush, edit corner, stride)
      } else {
        // A group that runs off the picture is painted in a copy.
        var padded = [u32(0); group_width * strip_height]
        copy_rows(corner, stride, edit padded, group_width, width, height)
        paint_group(ground, strip.top, group, tiles, outline, brush, edit padded, group_width)
        copy_rows(padded, group_width, edit corner, stride, width, height)
      }
    })
  }
}

fn copy_rows(
  from: [u32],
  from_stride: Size,
  edit to: [u32],
  to_stride: Size,
  width: Size,
  height: Size,
) {
  for y in 0..height {
    to[y * to_stride..][..width].copy_from(from[y * from_stride..][..width])
  }
}

inline fn fill_group(color: u32, brush: Brush, edit pixels: [u32], stride: Size) {
  weight = brush.weight(1.0, 0.0)
  for y in 0..strip_height {
    edit row = pixels[y * stride..][..group_width]
    for i in 0..group_side { tint(edit row[i * lanes..][..lanes], color, weight) }
  }
}

// `pixels` starts at the group's top left.
simd fn paint_group(
  ground: Ground,
  top: Size,
  group: Group,
  plans: Plans,
  outline: Outline,
  brush: Brush,
  edit pixels: [u32],
  stride: Size,
) {
  // The rest need their ground positions, which can load while the even tiles are tinted.
  even = plans.solid | (plans.fill & group.whole)
  rest = plans.touched() & ~even
  for_each_bit(rest & group.kept.tiles, tile => {
    for row in 0..tile_height { group.kept.runs_of(tile).prefetch(row) }
  })

  (fill_weight, line_weight) = (brush.weight(1.0, 0.0), brush.weight(1.0, 1.0))
  for_each_bit(even, tile => {
    weight = if has_bit(plans.solid, tile) { line_weight } else { fill_weight }
    color = outline.color_at(plans.stations[tile])
    for row in 0..tile_height {
      edit run = pixels[(tile_top(tile) + row) * stride + tile_left(tile)..][..lanes]
      tint(edit run, color, weight)
    }
  })

  if rest == 0 { return }
  if rest & ~group.kept.tiles == 0 {
    measure_tiles(group.kept, plans, group.whole, outline, brush, edit pixels, stride)
  } else {
    traced = Traced.new(ground, group.left, top, rest)
    measure_tiles(traced, plans, group.whole, outline, brush, edit pixels, stride)
  }
}

simd fn measure_tiles(
  traced: Traced,
  plans: Plans,
  whole: u16,
  outline: Outline,
  brush: Brush,
  edit pixels: [u32],
  stride: Size,
) {
  half_line = outline.half_line
  for_each_bit(plans.left_arc | plans.right_arc, tile => {
    is_left = has_bit(plans.left_arc, tile)
    color = outline.color_at(plans.stations[tile])
    paint_tile(brush, traced, tile, half_line, edit pixels, stride, run => {
      outline.measure_by_arc(run, is_left, color)
    })
  })

  for_each_bit(plans.bar, tile => {
    bar = outline.bar_at(plans.stations[tile])
    paint_tile(brush, traced, tile, half_line, edit pixels, stride, run => bar.measure(run))
  })

  for_each_bit(plans.fill & ~whole, tile => {
    inside = Measures.inside(outline.color_at(plans.stations[tile]))
    paint_tile(brush, traced, tile, half_line, edit pixels, stride, _ => inside)
  })

  for_each_bit(plans.measure, tile => {
    paint_tile(brush, traced, tile, half_line, edit pixels, stride, run => outline.measure(run))
  })
}

inline fn paint_tile(
  brush: Brush,
  traced: Traced,
  tile: Lane16,
  half_line: F32,
  edit pixels: [u32],
  stride: Size,
  measure: fn(Run) -> Measures,
) {
  // Each stage is done for all the rows before the next, so that their long waits overlap.
  runs = traced.runs_of(tile)
  var found = [Measures.blank(); tile_height], weights = [[Weight(0); lanes]; tile_height]
  for row in 0..tile_height { found[row] = measure(runs[row]) }
  for row in 0..tile_height { weights[row] = brush.weigh(runs[row], found[row], half_line) }
  for row in 0..tile_height {
    at = (tile_top(tile) + row) * stride + tile_left(tile)
    blend(edit pixels[at..][..lanes], found[row].color, weights[row])
  }
}
