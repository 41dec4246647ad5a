// The shape of the bands for one steering angle, and how ground points lie against it.
//
// A band is the ground that the bumper sweeps between two distances. Its lines are the corners'
// two arcs, and a bar along the bumper at each end. Positions are measured from below the camera,
// as a `Run`'s are.

part plans, precedence

import masks { Lane16, bitmask_x16 }
import ./boxes { Boxes }
import ./car { GroundPoint }
import ./ground { Run }
import ./lanes { Lanes, greater, has_bit, lanes, lesser }
import ./path { Course }
import ./pen { Pen }
import ./strokes { Strokes, Widening }
import ./style { Band, max_bands }

// What stands for a band while a frame is drawn. A 32-bit frame blends the band's color straight
// in. A YUV frame needs its index, since shared samples go to the nearest band, which has the
// least.
pub type Tag = u32
pub type Tagging = by_color | by_index

// No band's tag has a top byte.
pub const no_band: Tag = 0xff00_0000

fn Tagging.tag_of(self, index: Size, band: Band) -> Tag {
  require index <= max_bands

  claim result == if self is :by_color { band.color & 0xff_ffff } else { index }

  match self {
    :by_color => band.color & ~no_band
    :by_index => u32(index)
  }
}

// The bumper's pose at some point of the path. `tag` is that of the stretch that ends here.
type Station { travel: F64, right: F32, behind: F32, cos: F32, sin: F32, tag: Tag, has_bar: Bool }

// A corner's offset from the bumper's middle, the direction that it moves in as (across, along)
// from the car, and its arc as an `arc_offset`.
type Corner { offset: F32, across: F32, along: F32, arc: F32 }

pub type Outline {
  curvature: F32,
  axle_right: F32,
  axle_behind: F32,
  left: Corner,
  right: Corner,
  stations: List<Station>,  // From the nearest to the farthest.
  has_only_bars: Bool,      // False if a band turns so far that it has stations inside it.
  pub readonly half_line: F32,
  pub readonly strokes: Strokes,  // There are none until it's `widened`.
} where 1 <= stations.size <= 1 + 5 * max_bands
  claim every station in @stations { station.tag != no_band }

pub spec fn Outline.has_station(self, index: Int) -> Bool { 0 <= index < @stations.size }

// What's been found out about each point of a run.
pub data Measures {
  tag: [Tag; lanes],  // Of the nearest band whose lines or inside the point is on, or `no_band`.
  filled: [F32; lanes],  // 1 inside a band, and 0 outside them all.
  line_distance: [F32; lanes],  // To the middle of the closest line.
  least_coverage: [F32; lanes],  // What a widened line covers of its pixel.
}

// `foot` is the point below the camera. The bands must have passed `check_style`.
pub fn Outline.new(
  course: Course,
  bands: [Band],
  line_width: F64,
  foot: GroundPoint,
  tagging: Tagging = :by_color,
) -> Outline {
  require 1 <= bands.size <= max_bands

  claim result.has_bands(course, bands, foot, tagging)

  var stations: List<Station> = [
    station_at(course, foot, 0.0, tagging.tag_of(0, bands[0]), has_bar: true),
  ]
  var start = 0.0
  for i, band in bands {
    tag = tagging.tag_of(i, band)

    // `measure` can only tell what's between stations that are up to a quarter turn apart. After
    // four quarters, a band only covers the same ground again.
    for quarters in 1..=4 {
      invariant bars_in(stations) == i + 1
        and are_stations_of(stations, course, bands, foot, tagging)

      travel = start + F64(quarters) * course.quarter_turn()
      if travel < band.until {
        stations.push(station_at(course, foot, travel, tag, has_bar: false))
      }
    }

    stations.push(station_at(course, foot, band.until, tag, has_bar: true))
    start = band.until
  }

  prove every station in stations { station.tag != no_band }

  Outline {
    curvature: F32(course.curvature),
    axle_right: F32(-foot.right),
    axle_behind: F32(-foot.behind - course.car.rear_overhang),
    left: corner_at(course, -course.car.width / 2.0),
    right: corner_at(course, course.car.width / 2.0),
    has_only_bars: stations.all(station => station.has_bar),
    stations,
    half_line: F32(line_width / 2.0),
    strokes: Strokes.new(),
  }
}

// Adds strokes along the lines, wherever they may be too thin to show.
pub fn Outline.widened(take self, course: Course, pen: Pen) -> Outline {
  claim identical(result, Outline { ..old self, strokes: result.strokes })

  var strokes = Strokes.new(), start = 0.0
  for i, station in @stations {
    // A stretch is only longer than a quarter turn if its band has already gone all the way around.
    // Following the rest would only add strokes over the same lines, again for every turn.
    end = min(station.travel, start + course.quarter_turn())
    if i > 0 { pen.follow_arcs(course, start, end, u32(i), edit strokes) }
    if station.has_bar { pen.follow_bar(course, station.travel, u32(i), edit strokes) }
    start = station.travel
  }

  Outline { ..self, strokes }
}

fn station_at(course: Course, foot: GroundPoint, travel: F64, tag: Tag, has_bar: Bool) -> Station {
  pose = course.pose_after(travel)
  Station {
    travel,
    right: F32(pose.bumper.right - foot.right),
    behind: F32(pose.bumper.behind - foot.behind),
    cos: F32(pose.cos),
    sin: F32(pose.sin),
    tag,
    has_bar,
  }
}

fn corner_at(course: Course, offset: F64) -> Corner {
  overhang = course.car.rear_overhang
  Corner {
    offset: F32(offset),
    across: F32(course.curvature * overhang),
    along: F32(1.0 - course.curvature * offset),
    arc: arc_offset(F32(course.curvature), F32(offset), F32(overhang)),
  }
}

// How far a point is to the right of the circle that the rear axle's middle follows. The point is
// measured from there too. Subtracting one radius from another would lose every digit as the
// wheels straighten, so this is that difference with the large terms canceled out.
inline fn arc_offset(curvature: F32, right: F32, behind: F32) -> F32 {
  x = curvature * right - 1.0
  y = curvature * behind
  (2.0 * right - curvature * (right * right + behind * behind)) / (1.0 + (x * x + y * y).sqrt())
}

// Returns how far a point is to the right of the bumper's middle, and how far behind its edge.
inline fn Station.locate(self, right: F32, behind: F32) -> (F32, F32) {
  (x, y) = (right - @right, behind - @behind)
  (x * @cos - y * @sin, x * @sin + y * @cos)
}

// The tag of the stretch that ends at a station.
pub inline fn Outline.tag_at(self, station: Int) -> Tag {
  require 0 <= station < @stations.size

  @stations[station].tag
}

// It's negative until a point is level with the corner, and then positive for half a turn.
inline fn Corner.lead(self, across: F32, along: F32) -> F32 {
  (across - @offset) * @across + along * @along
}

// A point that isn't ground is in no band, since its NaNs fail every comparison.
pub inline fn Outline.measure(self, run: Run, widening: Widening) -> Measures {
  claim every k in 0..lanes {
    result.tag[k] == @first_tag(run.right[k], run.behind[k], widening.station[k], @stations.size)
      and result.filled[k] == @filled_by(run.right[k], run.behind[k], @stations.size)
      and identical(result.least_coverage[k], widening.coverage[k])
  }

  var arc = [F32(0); lanes]
  for k in 0..lanes {
    arc[k] = arc_offset(@curvature, run.right[k] - @axle_right, run.behind[k] - @axle_behind)
  }

  // How far each point is past the last station's corners and bumper. A point is in a stretch if
  // it's past the station that starts it, and not past the one that ends it.
  var past_left = [F32(-1); lanes], past_right = [F32(-1); lanes], past_bumper = [F32(-1); lanes]
  var tag = [no_band; lanes], filled = [F32(0); lanes], closest = [F32.infinity(); lanes]
  for i, station in @stations {
    no_bar = if station.has_bar { F32(0) } else { F32.infinity() }
    for k in 0..lanes {
      invariant every j in 0..lanes {
        @has_measured(
          run.right[j],
          run.behind[j],
          widening.station[j],
          i + Int(j < k),
          tag[j],
          filled[j],
          (past_left[j], past_right[j], past_bumper[j]),
        )
      }

      (across, along) = station.locate(run.right[k], run.behind[k])
      left_lead = @left.lead(across, along)
      right_lead = @right.lead(across, along)

      // Ground beyond the turn's center is reached later too, though it isn't behind the bumper.
      bumper_lead = greater(@curvature * across - 1.0, along)

      // These distances are squared. A bar's ends also round off the ends of the arcs.
      to_left = if is_reached(past_left[k], left_lead) {
        square(arc[k] - @left.arc)
      } else {
        F32.infinity()
      }

      to_right = if is_reached(past_right[k], right_lead) {
        square(arc[k] - @right.arc)
      } else {
        F32.infinity()
      }

      to_bar = square(greater(across.abs() - @right.offset, 0.0)) + square(along) + no_bar
      to_line = lesser(to_bar, lesser(to_left, to_right))
      is_inside =
        is_reached(past_bumper[k], bumper_lead) & (@left.arc <= arc[k]) & (arc[k] <= @right.arc)

      // The stations come nearest first, so keeping the first tag lets the nearer warning win.
      is_touched = is_inside | (to_line < square(@half_line))
      prove is_inside == @is_inside(i, run.right[k], run.behind[k])
      prove is_touched == @is_touched(i, run.right[k], run.behind[k])
      is_widened = widening.station[k] == u32(i)
      tag[k] = if (is_touched | is_widened) & (tag[k] == no_band) { station.tag } else { tag[k] }

      filled[k] = if is_inside { 1.0 } else { filled[k] }
      closest[k] = lesser(to_line, closest[k])
      (past_left[k], past_right[k], past_bumper[k]) = (left_lead, right_lead, bumper_lead)
    }
  }

  for k in 0..lanes { closest[k] = closest[k].sqrt() }
  Measures { tag, filled, line_distance: closest, least_coverage: widening.coverage }
}

// The next two give the same marks as `measure` does, for a run whose box has that plan and which
// no other line's stroke reaches. They leave out the lines that are too far away to show, and may
// give a tag to a point that's in no band, where it has no weight. The root of a square is
// exactly the number's absolute value.
pub inline fn Outline.measure_by_arc(self, run: Run, is_left: Bool, tag: Tag) -> Measures {
  line = if is_left { @left.arc } else { @right.arc }
  var found = Measures.blank()
  for k in 0..lanes {
    arc = arc_offset(@curvature, run.right[k] - @axle_right, run.behind[k] - @axle_behind)
    is_inside = (@left.arc <= arc) & (arc <= @right.arc)
    found.tag[k] = tag
    found.filled[k] = if is_inside { 1.0 } else { 0.0 }
    found.line_distance[k] = (arc - line).abs()
  }

  found
}

// `widened` is what the bar's own strokes cover of each pixel.
pub inline fn Bar.measure(self, run: Run, widened: Lanes) -> Measures {
  // All of a line that two bands share has the nearer one's tag.
  claim every k in 0..lanes {
    if result.line_distance[k] < @half_line or result.least_coverage[k] > 0.0 {
      result.tag[k] == @station.tag
    }
  }

  var found = Measures.blank()
  for k in 0..lanes {
    (_, along) = @station.locate(run.right[k], run.behind[k])
    is_nearer = (along < @half_line) | (widened[k] > 0.0)
    found.tag[k] = if is_nearer { @station.tag } else { @far_tag }
    found.filled[k] = if along < 0.0 { @near_filled } else { @far_filled }
    found.line_distance[k] = along.abs()
    found.least_coverage[k] = widened[k]
  }

  found
}

// A station, and what's on each side of it.
pub type Bar { station: Station, near_filled: F32, far_filled: F32, far_tag: Tag, half_line: F32 }

pub inline fn Outline.bar_at(self, station: Int) -> Bar {
  require 0 <= station < @stations.size

  claim identical(result.station, @stations[station]) and identical(result.half_line, @half_line)

  is_last = station == @stations.size - 1
  Bar {
    station: @stations[station],
    near_filled: if station == 0 { 0.0 } else { 1.0 },
    far_filled: if is_last { 0.0 } else { 1.0 },
    far_tag: if is_last { no_band } else { @tag_at(station + 1) },
    half_line: @half_line,
  }
}

// For a run that's inside a band, and near no line.
pub inline fn Measures.inside(tag: Tag) -> Measures {
  Measures {
    tag: [tag; lanes],
    filled: [1.0; lanes],
    line_distance: [F32.infinity(); lanes],
    least_coverage: [0.0; lanes],
  }
}

pub inline fn Measures.blank() -> Measures {
  Measures {
    tag: [no_band; lanes],
    filled: [0.0; lanes],
    line_distance: [0.0; lanes],
    least_coverage: [0.0; lanes],
  }
}

inline fn is_reached(past_start: F32, past_end: F32) -> Bool {
  (past_start >= 0.0) & (past_end < 0.0)
}

inline fn square(x: F32) -> F32 { x * x }
