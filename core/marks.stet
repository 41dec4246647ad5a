// Plans and measures a strip's tiles, for frames of every format.
//
// A YUV frame's pixels share bytes, and can't be blended one at a time. So it takes their marks
// from here, and blends those in itself.

part of paint

// What one pixel gets. Its tag is `no_band` if it's on none, unless its tile has a shortcut.
pub data Mark { tag: Tag, weight: Weight }

// What each pixel of a run gets.
pub data Marks { tag: [Tag; lanes], weight: [Weight; lanes], is_ground: [u32; lanes] }

// Whether one lane has a pixel's mark. Only a pixel that sees the ground has a tag.
pub spec fn Marks.has(self, k: Lane16, mark: Mark, sees_ground: Bool) -> Bool {
  @weight[k] == mark.weight
    and (@is_ground[k] != 0) == sees_ground
    and if sees_ground { @tag[k] == mark.tag }
}

// Whether each tile has at most one plan, and only those that are all ground are solid.
pub spec fn are_plans_for(plans: Plans, group: Group, outline: Outline) -> Bool {
  plans.is_for(outline) and is_within(plans.solid, group.whole)
}

// Returns the plans for the tiles of each of a strip's groups.
pub simd fn plan_strip(strip: Strip, outline: Outline, brush: Brush) -> List<Plans> {
  proved require strip.has_a_box_for_each_group()

  claim result.size == strip.groups.size
  claim every i, plans in result {
    identical(plans, group_plans(strip, outline, brush, i))
      and are_plans_for(plans, strip.groups[i], outline)
  }

  var outer = Plans { stations: [0; lanes] }, all = List<Plans>()
  all.reserve(strip.groups.size)
  for i, group in strip.groups {
    invariant all.size == i and outer.is_for(outline)
    invariant if i % lanes != 0 { identical(outer, plan_groups(strip, i / lanes, outline)) }

    if i % lanes == 0 { outer = plan_groups(strip, i / lanes, outline) }
    all.push(plan_tiles(outline, brush, strip.top, group, outer, i % lanes))
  }

  all
}

// Returns the plans for one vector of a strip's groups.
inline fn plan_groups(strip: Strip, vector: Int, outline: Outline) -> Plans {
  require 0 <= vector < strip.boxes.size

  // A group that strokes reach can't be skipped or filled. If it's near a line, its tiles are going
  // to be planned anyway, and that's quicker with the plan that it has.
  widened = strip.widened_groups(vector * lanes, outline.strokes)
  plans = outline.plan(strip.boxes[vector])
  plans.measuring(widened & ~(plans.left_arc | plans.right_arc | plans.bar))
}

// The group's own plan is in one lane of `outer`.
inline fn plan_tiles(
  outline: Outline,
  brush: Brush,
  top: Size,
  group: Group,
  outer: Plans,
  lane: Lane16,
) -> Plans {
  proved require outer.is_for(outline)

  claim identical(result, tile_plans(outline, brush, top, group, outer, lane))
  claim are_plans_for(result, group, outline)

  if not has_bit(outer.touched(), lane) { return Plans { stations: [0; lanes] } }
  if has_bit(outer.fill, lane) and group.whole == 0xffff {
    return Plans { fill: 0xffff, stations: [outer.stations[lane]; lanes] }
  }

  refined = outline.refine(outer, lane, group.boxes, brush.soft_edges(group))
  refined.measuring(group.widened_tiles(top, outline.strokes, refined))
}

// Whether a tile is all ground, and has one mark all over.
pub inline fn is_even(group: Group, plans: Plans, tile: Lane16) -> Bool {
  has_bit(even_tiles(plans, group.whole), tile)
}

pub inline fn even_mark(plans: Plans, tile: Lane16, outline: Outline, brush: Brush) -> Mark {
  proved require plans.is_for(outline), has_bit(plans.fill | plans.solid, tile)

  claim result == tint_of(plans, outline, brush, tile)

  coverage: F32 = if has_bit(plans.solid, tile) { 1.0 } else { 0.0 }
  Mark { tag: outline.tag_at(plans.stations[tile]), weight: brush.weight(1.0, coverage) }
}

// For a tile that the plans touch, and that isn't even. `top` is its strip's.
pub inline fn measure_marks(
  ground: Ground,
  top: Size,
  group: Group,
  plans: Plans,
  tile: Lane16,
  outline: Outline,
  brush: Brush,
) -> [Marks; tile_height] {
  proved require top < ground.height, group.is_of(ground, top), plans.is_for(outline)
  proved require has_bit(plans.touched(), tile), not is_even(group, plans, tile)

  claim every row in 0..tile_height, k in 0..lanes {
    (x, y) = (tile_left(tile) + k, tile_top(tile) + row)
    mark = mark_in_group(ground, top, group, plans, outline, brush, x, y)
    result[row].has(k, mark, ground.sees(group.left + x, top + y))
  }

  runs = tile_runs(ground, top, group, tile)
  found = measure_tile(runs, group.left, top, plans, tile, plans.lines_near(tile), outline)
  var marks = [Marks { tag: [0; lanes], weight: [0; lanes], is_ground: [0; lanes] }; tile_height]
  for row in 0..tile_height {
    invariant every done in 0..row, k in 0..lanes {
      marks[done].tag[k] == found[done].tag[k]
        and marks[done].weight[k] == brush.weight_at(runs[done], found[done], outline.half_line, k)
        and (marks[done].is_ground[k] != 0) == runs[done].is_ground(k)
    }

    marks[row] = Marks.of(runs[row], found[row], brush, outline.half_line)
  }

  marks
}

inline fn Marks.of(run: Run, found: Measures, brush: Brush, half_line: F32) -> Marks {
  claim every k in 0..lanes {
    result.tag[k] == found.tag[k]
      and result.weight[k] == brush.weight_at(run, found, half_line, k)
      and (result.is_ground[k] != 0) == run.is_ground(k)
  }

  var is_ground = [u32(0); lanes]
  for k in 0..lanes { is_ground[k] = u32(run.is_ground(k)) }
  Marks { tag: found.tag, weight: brush.weigh(run, found, half_line), is_ground }
}

inline fn tile_runs(ground: Ground, top: Size, group: Group, tile: Lane16) -> TileRuns {
  proved require top < ground.height, group.is_of(ground, top)

  claim every row, run in result {
    identical(run, ground.run_at(group.left + tile_left(tile), top + tile_top(tile) + row))
  }

  proof unfold group.is_of(ground, top)
  var runs = [Run.no_ground(); tile_height]
  if has_bit(group.kept.tiles, tile) {
    kept = group.kept.runs_of(tile)
    for row in 0..tile_height { runs[row] = kept[row] }
  } else {
    ground.trace_runs(group.left + tile_left(tile), top + tile_top(tile), edit runs)
  }

  runs
}

// (left, top) is the group's top left pixel.
inline fn measure_tile(
  runs: TileRuns,
  left: Size,
  top: Size,
  plans: Plans,
  tile: Lane16,
  lines: Lines,
  outline: Outline,
) -> [Measures; tile_height] {
  proved require left < max_side, top < max_side
  proved require plans.is_lane_for(outline, tile), has_bit(plans.boxes_near(lines), tile)

  claim every row, found in result {
    identical(found, measured(plans, outline, tile, left, top, runs[row], row))
  }

  (x, y) = (left + tile_left(tile), top + tile_top(tile))
  var found = [Measures.blank(); tile_height]
  station = plans.stations[tile]
  match lines {
    :one_arc => {
      (is_left, tag) = (has_bit(plans.left_arc, tile), outline.tag_at(station))
      for row in 0..tile_height { found[row] = outline.measure_by_arc(runs[row], is_left, tag) }
    }
    :one_bar => {
      (bar, widening) = (outline.bar_at(station), outline.strokes.widening(x, y))
      for row in 0..tile_height { found[row] = bar.measure(runs[row], widening[row].coverage) }
    }
    :no_line => found = [Measures.inside(outline.tag_at(station)); tile_height]
    :every_line => {
      widening = outline.strokes.widening(x, y)
      for row in 0..tile_height { found[row] = outline.measure(runs[row], widening[row]) }
    }
  }

  found
}
