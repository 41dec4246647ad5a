// Works out the color and weight that `paint` would give each pixel, without blending them in.
//
// It's for frames whose pixels share bytes, and so can't be blended one at a time.

part of paint

// What one pixel gets. Its color is `no_band` if it's on none, unless its tile has a shortcut.
pub data Mark { color: u32, weight: Weight }

// What each pixel of a run gets.
pub data Marks { color: [u32; lanes], weight: [Weight; lanes], is_ground: [u32; lanes] }

// Returns the plans for the tiles of each of a strip's groups.
pub simd fn plan_strip(strip: Strip, outline: Outline, brush: Brush) -> List<Plans> {
  var outer = Plans { stations: [0; lanes] }, all = List<Plans>()
  all.reserve(strip.groups.size)
  for i, group in strip.groups {
    if i % lanes == 0 {
      outer = plan_groups(outline, strip.boxes[i / lanes], strip.widened_groups(i, outline.strokes))
    }

    all.push(plan_tiles(outline, brush, strip.top, group, outer, i % lanes))
  }

  all
}

// The group's own plan is in one lane of `outer`.
inline fn plan_tiles(
  outline: Outline,
  brush: Brush,
  top: Size,
  group: Group,
  outer: Plans,
  lane: Lane16,
) -> Plans {
  proved require outer.is_for(outline)

  if not has_bit(outer.touched(), lane) { return Plans { stations: [0; lanes] } }
  if has_bit(outer.fill, lane) and group.whole == 0xffff {
    return Plans { fill: 0xffff, stations: [outer.stations[lane]; lanes] }
  }

  refined = outline.refine(outer, lane, group.boxes, brush.soft_edges(group))
  refined.measuring(group.widened_tiles(top, outline.strokes, refined))
}

// The mark of a tile that's all ground and has one all over, or none if it has to be measured.
pub inline fn even_mark(
  group: Group,
  plans: Plans,
  tile: Lane16,
  outline: Outline,
  brush: Brush,
) -> Mark? {
  if not has_bit(even_tiles(plans, group.whole), tile) { return none }

  coverage: F32 = if has_bit(plans.solid, tile) { 1.0 } else { 0.0 }
  Mark { color: outline.color_at(plans.stations[tile]), weight: brush.weight(1.0, coverage) }
}

// For any other tile that the plans touch. `top` is its strip's.
pub inline fn measure_marks(
  ground: Ground,
  top: Size,
  group: Group,
  plans: Plans,
  tile: Lane16,
  outline: Outline,
  brush: Brush,
) -> [Marks; tile_height] {
  (x, y) = (group.left + tile_left(tile), top + tile_top(tile))
  var runs = [Run.no_ground(); tile_height], found = [Measures.blank(); tile_height]
  if has_bit(group.kept.tiles, tile) {
    for row in 0..tile_height { runs[row] = group.kept.runs_of(tile)[row] }
  } else {
    ground.trace_runs(x, y, edit runs)
  }

  station = plans.stations[tile]
  if has_bit(plans.measure, tile) {
    widening = outline.strokes.widening(x, y)
    for row in 0..tile_height { found[row] = outline.measure(runs[row], widening[row]) }
  } else if has_bit(plans.bar, tile) {
    (bar, widening) = (outline.bar_at(station), outline.strokes.widening(x, y))
    for row in 0..tile_height { found[row] = bar.measure(runs[row], widening[row].coverage) }
  } else if has_bit(plans.fill, tile) {
    found = [Measures.inside(outline.color_at(station)); tile_height]
  } else {
    (is_left, color) = (has_bit(plans.left_arc, tile), outline.color_at(station))
    for row in 0..tile_height {
      found[row] = outline.measure_by_arc(runs[row], is_left, color)
    }
  }

  var marks = [Marks { color: [0; lanes], weight: [0; lanes], is_ground: [0; lanes] }; tile_height]
  for row in 0..tile_height {
    marks[row].color = found[row].color
    marks[row].weight = brush.weigh(runs[row], found[row], outline.half_line)
    for k in 0..lanes { marks[row].is_ground[k] = u32(runs[row].is_ground(k)) }
  }

  marks
}
