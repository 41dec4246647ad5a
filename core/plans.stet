// Decides what a frame has to do with each of a vector of boxes.
//
// It follows `Outline.measure`, but each number has some play, which is the most that it can differ
// by inside the box. A box gets a shortcut only if every point of it would be measured that way.

part of outline

// Each mask has a bit for each box. A box that's in none of them is outside every band.
pub data Plans {
  fill: u16 = 0,      // It's in the stretch that ends at its station, and near no line.
  solid: u16 = 0,     // It's all on a line of that stretch, and clear of the line's soft edges.
  left_arc: u16 = 0,  // It's level with that stretch, and near just this line.
  right_arc: u16 = 0,
  bar: u16 = 0,            // It's between the arcs, and near just its station's bar.
  measure: u16 = 0,        // Any other, such as one where two lines meet, or a line is widened.
  stations: [u32; lanes],  // For each box, the first station that some of it isn't past.
}

pub inline fn Plans.touched(self) -> u16 {
  @fill | @solid | @left_arc | @right_arc | @bar | @measure
}

// What a box's points have to be measured against.
pub type Lines = one_arc | one_bar | no_line | every_line

pub inline fn Plans.boxes_near(self, lines: Lines) -> u16 {
  match lines {
    :one_arc => @left_arc | @right_arc
    :one_bar => @bar
    :no_line => @fill
    :every_line => @measure
  }
}

pub inline fn Plans.lines_near(self, lane: Lane16) -> Lines {
  for lines in [Lines.every_line, :one_bar, :no_line] {
    if has_bit(@boxes_near(lines), lane) { return lines }
  }

  :one_arc
}

// Takes away the shortcuts of some boxes, so that all of their pixels are measured.
pub inline fn Plans.measuring(self, boxes: u16) -> Plans {
  Plans {
    fill: @fill & ~boxes,
    solid: @solid & ~boxes,
    left_arc: @left_arc & ~boxes,
    right_arc: @right_arc & ~boxes,
    bar: @bar & ~boxes,
    measure: @measure | boxes,
    stations: @stations,
  }
}

// No box has two plans, and one that goes by its station has a station.
pub spec fn Plans.is_for(self, outline: Outline) -> Bool {
  every k in 0..lanes { @is_lane_for(outline, k) }
}

pub spec fn Plans.is_lane_for(self, outline: Outline, k: Lane16) -> Bool {
  shortcuts = Int(has_bit(@fill, k))
    + Int(has_bit(@solid, k))
    + Int(has_bit(@left_arc, k))
    + Int(has_bit(@right_arc, k))
    + Int(has_bit(@bar, k))
  shortcuts == 0
    or (shortcuts == 1 and not has_bit(@measure, k) and outline.has_station(@stations[k]))
}

// How each box lies against the corners' arcs. A flag is 1 or 0.
type Sides {
  is_near_left: [u32; lanes],
  is_near_right: [u32; lanes],
  is_between: [u32; lanes],  // This is of its center.
  farthest: Lanes,           // All of the box is within this distance of one of the arcs.
}

// How each box lies against the stations.
type Progress {
  passed: [u32; lanes],            // How many stations it's past, in a row from the first.
  is_short_of_next: [u32; lanes],  // Of the station after those.
  short_of: [u32; lanes],          // How many stations it's short of.
  is_near_bar: [u32; lanes],
  is_by_center: [u32; lanes],  // Some of it may be level with the turn's center, or beyond it.
}

pub inline fn Outline.plan(self, boxes: Boxes) -> Plans {
  claim result.is_for(self) and result.solid == 0
  claim every k in 0..lanes {
    if boxes.right[k].is_nan() { not has_bit(result.touched(), k) }
  }

  sides = @sides(boxes)
  progress = @progress(boxes)
  count = u32(@stations.size)

  near_left = mask_of(sides.is_near_left)
  near_right = mask_of(sides.is_near_right)
  near_arc = near_left | near_right
  off_path = bitmask_x16(k => (progress.passed[k] == count) | (progress.short_of[k] == count))
  in_stretch = mask_of(progress.is_short_of_next)
    & ~mask_of(progress.is_near_bar)
    & bitmask_x16(k => progress.passed[k] > 0)

  touched = (near_arc | mask_of(sides.is_between)) & ~off_path
  fill = touched & in_stretch & ~near_arc
  left_arc = touched & in_stretch & near_left & ~near_right
  right_arc = touched & in_stretch & near_right & ~near_left

  at_one_station = bitmask_x16(k => progress.passed[k] + progress.short_of[k] + 1 == count)
    & ~mask_of(progress.is_short_of_next)
    & ~mask_of(progress.is_by_center)
  bar = if @has_only_bars { touched & at_one_station & ~near_arc } else { 0 }
  measure = touched & ~(fill | left_arc | right_arc | bar)
  Plans { fill, left_arc, right_arc, bar, measure, stations: progress.passed }
}

// Plans the parts of the box in one lane of `outer`. If that's near just one line, so are they.
// `edges` says how far in from a line's sides each part has to be, to count as solid.
pub inline fn Outline.refine(
  self,
  outer: Plans,
  lane: Lane16,
  parts: Boxes,
  edges: Lanes,
) -> Plans {
  proved require outer.is_for(self)

  claim result.is_for(self)
  claim every k in 0..lanes {
    if has_bit(result.solid, k) { edges[k] < F32.infinity() }
  }

  prove outer.is_lane_for(self, lane)
  station = outer.stations[lane]
  if has_bit(outer.bar, lane) { return @plan_by_bar(station, parts, edges) }
  if not has_bit(outer.left_arc | outer.right_arc, lane) { return @plan(parts) }

  sides = @sides(parts)
  near_arc = mask_of(sides.is_near_left) | mask_of(sides.is_near_right)
  solid = bitmask_x16(k => sides.farthest[k] + edges[k] < @half_line)
  is_left = has_bit(outer.left_arc, lane)
  Plans {
    fill: mask_of(sides.is_between) & ~near_arc & ~solid,
    solid,
    left_arc: if is_left { near_arc & ~solid } else { 0 },
    right_arc: if is_left { 0 } else { near_arc & ~solid },
    stations: [station; lanes],
  }
}

inline fn Outline.plan_by_bar(self, index: u32, boxes: Boxes, edges: Lanes) -> Plans {
  require index < @stations.size

  claim result.is_for(self)
  claim every k in 0..lanes {
    if has_bit(result.solid, k) { edges[k] < F32.infinity() }
  }

  station = @stations[index]
  next = if index == @stations.size - 1 { index } else { index + 1 }
  var least = [F32(0); lanes], most = [F32(0); lanes], stations = [u32(0); lanes]
  for k in 0..lanes {
    (_, along) = station.locate(boxes.right[k], boxes.behind[k])
    (_, play) = station.play(boxes.half_width[k], boxes.half_depth[k])
    (least[k], most[k]) = (along - play, along + play)
    stations[k] = if least[k] > @half_line { next } else { index }
  }

  short = if index == 0 { 0 } else { bitmask_x16(k => most[k] < -@half_line) }
  past = if next == index { 0 } else { bitmask_x16(k => least[k] > @half_line) }
  near = bitmask_x16(k => (most[k] >= -@half_line) & (least[k] <= @half_line))
  solid = bitmask_x16(k => greater(-least[k], most[k]) + edges[k] < @half_line)
  Plans { fill: (short | past) & ~solid, solid, bar: near & ~solid, stations }
}

// Returns the play in each of `locate`'s answers, for a box with these half sizes.
inline fn Station.play(self, width: F32, depth: F32) -> (F32, F32) {
  (width * @cos.abs() + depth * @sin.abs(), width * @sin.abs() + depth * @cos.abs())
}

inline fn mask_of(flags: [u32; lanes]) -> u16 {
  claim every k in 0..lanes { has_bit(result, k) == (flags[k] != 0) }

  bitmask_x16(k => flags[k] != 0)
}

// A box that's around nothing is near neither arc and not between them, as its center is NaN.
inline fn Outline.sides(self, boxes: Boxes) -> Sides {
  claim every k in 0..lanes {
    if boxes.right[k].is_nan() {
      result.is_near_left[k] == 0 and result.is_near_right[k] == 0 and result.is_between[k] == 0
    }
  }

  var sides = Sides {
    is_near_left: [0; lanes],
    is_near_right: [0; lanes],
    is_between: [0; lanes],
    farthest: [0.0; lanes],
  }

  for k in 0..lanes {
    right = boxes.right[k] - @axle_right
    behind = boxes.behind[k] - @axle_behind
    (width, depth) = (boxes.half_width[k], boxes.half_depth[k])
    arc = arc_offset(@curvature, right, behind)

    // The offset changes along the line from the turn's center, plus a little for the bend. On the
    // center itself that's NaN or infinite, and the box's size is the limit.
    x = @curvature * right - 1.0
    y = @curvature * behind
    bend = @curvature.abs() * (square(width) + square(depth)) * 0.5
    play =
      lesser((x.abs() * width + y.abs() * depth + bend) / (x * x + y * y).sqrt(), width + depth)
    (to_left, to_right) = ((arc - @left.arc).abs(), (arc - @right.arc).abs())
    sides.is_near_left[k] = u32(to_left <= play + @half_line)
    sides.is_near_right[k] = u32(to_right <= play + @half_line)
    sides.farthest[k] = lesser(to_left, to_right) + play
    sides.is_between[k] = u32((@left.arc < arc) & (arc < @right.arc))
  }

  sides
}

// To be past a station or short of it, a box has to be clear of its bar.
//
// That settles the corners' leads too. A point on a corner's line is within half a line of that
// corner's circle, so if it's more than that behind the bumper, it's farther around the circle than
// the corner is. If it's that far ahead of the bumper, and beside the center, it's less far around.
inline fn Outline.progress(self, boxes: Boxes) -> Progress {
  claim every k in 0..lanes {
    result.passed[k] + result.is_short_of_next[k] <= @stations.size
      and result.short_of[k] <= @stations.size
  }

  var passed = [u32(0); lanes], is_passing = [u32(1); lanes], is_short_of_next = [u32(0); lanes]
  var short_of = [u32(0); lanes], is_near_bar = [u32(0); lanes], is_by_center = [u32(0); lanes]
  for _done, station in @stations {
    for k in 0..lanes {
      invariant every j in 0..lanes {
        is_passing[j] <= 1
          and is_short_of_next[j] + is_passing[j] <= 1
          and passed[j] + is_short_of_next[j] <= _done + Int(j < k)
          and short_of[j] <= _done + Int(j < k)
      }

      (across, along) = station.locate(boxes.right[k], boxes.behind[k])
      (across_play, along_play) = station.play(boxes.half_width[k], boxes.half_depth[k])
      is_clear = along.abs() > along_play + @half_line
      is_beside_center = @curvature * across + @curvature.abs() * across_play < 1.0

      is_past = is_clear & (along > 0.0)
      is_short = is_clear & (along < 0.0) & is_beside_center
      is_short_of_next[k] = if is_short {
        is_short_of_next[k] | is_passing[k]
      } else {
        is_short_of_next[k]
      }

      is_passing[k] = if is_past { is_passing[k] } else { 0 }
      passed[k] += is_passing[k]
      short_of[k] += u32(is_short)
      is_near_bar[k] = if is_clear { is_near_bar[k] } else { 1 }
      is_by_center[k] = if is_beside_center { is_by_center[k] } else { 1 }
    }
  }

  Progress { passed, is_short_of_next, short_of, is_near_bar, is_by_center }
}
