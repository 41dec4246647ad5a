// Divides the picture into tiles, so that a frame only measures the pixels that are near a line.
//
// Tiles come in groups of four by four, and a row of groups is a strip. A frame plans a vector of
// groups at a time, and then the tiles of each group that a line comes near.

part proofs/tiles

import masks { Lane16, bitmask_x16 }
import parallel
import ./boxes { Bounds, Boxes, Disk, markable_ground }
import ./car { Car }
import ./ground { Ground, Run }
import ./lanes { has_bit, lanes }
import ./outline { Outline, Plans }
import ./path { Course }
import ./strokes { Strokes, no_station }
import ./style { Style, max_bands }

// A tile is one run wide.
pub const tile_height = 4
pub type TileRuns = [Run; tile_height]

// A group has a tile for each lane, row by row.
pub const group_side = 4
pub const group_width = group_side * lanes
pub const strip_height = group_side * tile_height

// Ground positions are kept for the tiles that a line can cross while the wheels are turned by up
// to this many degrees, which is about a road car's full lock. A frame works out any others that it
// needs, so this only trades memory for time.
const usual_lock = 40
const sample_degrees = 5

// A mask has a bit for each tile.
pub data Group {
  left: Size,  // In pixels.
  boxes: Boxes,
  whole: u16,  // The tiles whose every pixel sees ground.
  kept: Traced,
}

// The ground that some of a group's tiles see, in the order of their bits.
pub data Traced { tiles: u16, runs: List<TileRuns> }

// Tiles that see no ground that can be marked are left out, and so are groups of them.
pub data Strip {
  top: Size,
  groups: List<Group>,
  boxes: List<Boxes>,  // Those of the groups, a vector at a time.
}

// Whether the strips follow one another down the picture, and all that they say of it is true.
pub spec fn are_strips_of(ground: Ground, strips: [Strip]) -> Bool {
  every i, strip in strips {
    strip.top == strips[0].top + i * strip_height and strip.is_of(ground)
  }
}

// Returns the strips in order, from the highest that has a group to the lowest.
pub fn make_strips(ground: Ground, car: Car, style: Style) -> List<Strip> {
  require 1 <= style.bands.size <= max_bands

  claim are_strips_of(ground, result)

  markable = markable_ground(car, style, ground)
  var samples = List<Outline>()
  for degrees in -usual_lock..=usual_lock by sample_degrees {
    course = Course.new(car, F64(degrees)) catch _ { continue }  // This car can't turn so far.
    samples.push(Outline.new(course, style.bands, style.line_width, ground.foot))
  }

  var strips = parallel.filled_by(
    ground.height.ceil_div(strip_height),
    i => Strip.new(ground, markable, samples, i * strip_height),
  )

  first = strips.find_where(strip => not strip.groups.is_empty()) else return []
  last = strips.find_last_where(strip => not strip.groups.is_empty()) else return []
  strips.truncate(last + 1)
  strips.remove_range(0, first)
  strips
}

simd fn Strip.new(ground: Ground, markable: Disk, samples: [Outline], top: Size) -> Strip {
  require top < ground.height, top % strip_height == 0

  claim result.top == top and result.is_of(ground)

  var strip = Strip { top, groups: [], boxes: [] }
  var runs = [[Run.no_ground(); tile_height]; lanes]
  range = markable.range()
  for left in 0..ground.width by group_width {
    invariant strip.top == top and strip.is_of(ground) and left % group_width == 0
    invariant strip.groups.size <= left and every group in strip.groups { group.left < left }

    if not ground.may_see(left, top, group_width, strip_height, range) { continue }

    var boxes = Boxes {}, whole: u16 = 0, group_bounds = Bounds {}
    for tile in 0..lanes {
      invariant every done in 0..tile { is_tile(ground, left, top, done, runs[done]) }
      invariant every done in 0..lanes {
        if has_bit(whole, done) { is_all_ground(ground, left, top, done) }
      }

      trace_tile(ground, left, top, tile, edit runs[tile])
      if not markable.has_any(runs[tile]) { continue }

      bounds = Bounds.around(runs[tile])
      boxes.set(tile, bounds)
      if is_whole(runs[tile]) {
        proof whole_tile(ground, left, top, tile, runs[tile])
        whole |= u16(1) << tile
      }

      group_bounds = group_bounds.union(bounds)
    }

    if group_bounds.is_empty() { continue }

    kept = Traced.pick(tiles_to_keep(boxes, whole, samples), runs)
    group = Group { left, boxes, whole, kept }
    strip.add(group, group_bounds)
    prove strip.is_of(ground)
  }

  strip
}

fn Strip.add(edit self, take group: Group, bounds: Bounds) {
  proved require @has_a_box_for_each_group()

  claim @has_a_box_for_each_group() and @top == old @top
  claim @groups.size == old @groups.size + 1 and identical(@groups[@groups.size - 1], old group)
  claim every i, earlier in old @groups { identical(@groups[i], earlier) }

  if @groups.size % lanes == 0 { @boxes.push(Boxes {}) }
  @boxes[@groups.size / lanes].set(@groups.size % lanes, bounds)
  @groups.push(group)
}

inline fn is_whole(runs: TileRuns) -> Bool {
  claim result == every run in runs {
    every k in 0..lanes { run.is_ground(k) }
  }

  var missing: u16 = 0
  for run in runs { missing |= bitmask_x16(k => not run.is_ground(k)) }
  missing == 0
}

inline fn trace_tile(ground: Ground, left: Size, top: Size, tile: Lane16, edit runs: TileRuns) {
  require left < ground.width, top < ground.height, left % group_width == 0

  claim is_tile(ground, left, top, tile, runs)

  ground.trace_runs(left + tile_left(tile), top + tile_top(tile), edit runs)
}

// If a tile is in one band for some angle and not for another, a line crosses it in between. So it
// can only do without its positions if it's always left alone, or always filled with one color.
inline fn tiles_to_keep(boxes: Boxes, whole: u16, samples: [Outline]) -> u16 {
  var touched: u16 = 0, always_filled = whole, stations = [u32(0); lanes]
  for i, outline in samples {
    plans = outline.plan(boxes)
    if i == 0 { stations = plans.stations }
    touched |= plans.touched()
    always_filled &= plans.fill & bitmask_x16(k => plans.stations[k] == stations[k])
  }

  touched & ~always_filled
}

fn Traced.with_room(tiles: u16) -> Traced {
  var runs = List<TileRuns>()
  runs.reserve(tiles.count_ones())
  Traced { tiles, runs }
}

// Keeps some of a group's tiles.
inline fn Traced.pick(tiles: u16, all: [TileRuns; lanes]) -> Traced {
  claim every tile in 0..lanes {
    if has_bit(tiles, tile) {
      rank(tiles, tile) < result.runs.size and identical(result.runs[rank(tiles, tile)], all[tile])
    }
  }

  claim result.tiles == tiles

  var traced = Traced.with_room(tiles)
  for tile in 0..lanes {
    invariant traced.tiles == tiles and traced.runs.size == rank(tiles, tile)

    proof next_rank(tiles, tile)
    if has_bit(tiles, tile) { traced.runs.push(all[tile]) }
  }

  traced
}

// (left, top) is the group's top left pixel.
pub fn Traced.new(ground: Ground, left: Size, top: Size, tiles: u16) -> Traced {
  require left < ground.width, top < ground.height, left % group_width == 0

  claim result.tiles == tiles and result.is_of(ground, left, top)

  var traced = Traced.with_room(tiles), runs = [Run.no_ground(); tile_height]
  for tile in 0..lanes {
    invariant traced.tiles == tiles and traced.runs.size == rank(tiles, tile)

    proof next_rank(tiles, tile)
    if not has_bit(tiles, tile) { continue }

    trace_tile(ground, left, top, tile, edit runs)
    traced.runs.push(runs)
  }

  traced
}

pub inline fn Traced.runs_of(self, tile: Lane16) -> read TileRuns {
  proved require rank(@tiles, tile) < @runs.size

  claim identical(result, @runs[rank(@tiles, tile)])

  @runs[(@tiles & ((u16(1) << tile) - 1)).count_ones()]
}

// Which of a vector of a strip's groups the strokes reach. It starts at the group `first`.
pub inline fn Strip.widened_groups(self, first: Size, strokes: Strokes) -> u16 {
  claim every k in 0..lanes {
    if has_bit(result, k) { first + k < @groups.size }
  }

  if not strokes.are_in_strip(@top) { return 0 }

  var lefts = [F32(0); lanes]
  for k in 0..lanes {
    if @groups.get(first + k) is some(group) { lefts[k] = F32(group.left) }
  }

  strokes.reached(@top, lefts, [F32(@top); lanes], group_width, strip_height)
    & bitmask_x16(k => first + k < @groups.size)
}

// Which of its tiles the strokes reach, apart from a bar's own strokes in a tile that's planned to
// be measured against that bar. `top` is its strip's.
pub inline fn Group.widened_tiles(self, top: Size, strokes: Strokes, plans: Plans) -> u16 {
  if not strokes.are_in_strip(top) { return 0 }

  var lefts = [F32(0); lanes], tops = [F32(0); lanes], bars = [no_station; lanes]
  for k in 0..lanes {
    bars[k] = if u32(plans.bar) & (u32(1) << k) != 0 { plans.stations[k] } else { no_station }
    (lefts[k], tops[k]) = (F32(@left) + F32(tile_left(k)), F32(top) + F32(tile_top(k)))
  }

  strokes.reached(top, lefts, tops, lanes, tile_height, ignored: bars)
}

// These two say where a tile is in its group, in pixels.
pub inline fn tile_left(tile: Lane16) -> Size { tile % group_side * lanes }
pub inline fn tile_top(tile: Lane16) -> Size { tile / group_side * tile_height }
