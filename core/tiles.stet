// Divides the picture into tiles, so that a frame only measures the pixels that are near a line.
//
// Tiles come in groups of four by four, and a row of groups is a strip. A frame plans a vector of
// groups at a time, and then the tiles of each group that a line comes near.

import masks { Lane16, bitmask_x16, clear_first_set_bit, first_set_bit }
import parallel
import ./boxes { Bounds, Boxes, Disk, markable_ground }
import ./car { Car }
import ./ground { Ground, Run, lanes }
import ./outline { Outline }
import ./path { Course }
import ./style { Style }

// A tile is one run wide.
pub const tile_height = 4
pub type TileRuns = [Run; tile_height]

// A group has a tile for each lane, row by row.
pub const group_side = 4
pub const group_width = group_side * lanes
pub const strip_height = group_side * tile_height

// Ground positions are kept for the tiles that a line can cross while the wheels are turned by up
// to this many degrees, which is about a road car's full lock. A frame works out any others that it
// needs, so this only trades memory for time.
const usual_lock = 40
const sample_degrees = 5

// A mask has a bit for each tile.
pub data Group {
  left: Size,  // In pixels.
  boxes: Boxes,
  whole: u16,  // The tiles whose every pixel sees ground.
  kept: Traced,
}

// The ground that some of a group's tiles see, in the order of their bits.
pub data Traced { tiles: u16, runs: List<TileRuns> }

// Tiles that see no ground that can be marked are left out, and so are groups of them.
pub data Strip {
  top: Size,
  groups: List<Group>,
  boxes: List<Boxes>,  // Those of the groups, a vector at a time.
}

// Returns the strips in order, from the highest that has a group to the lowest.
pub fn make_strips(ground: Ground, car: Car, style: Style) -> List<Strip> {
  markable = markable_ground(car, style, ground.foot)
  var samples = List<Outline>()
  for degrees in -usual_lock..=usual_lock by sample_degrees {
    course = Course.new(car, F64(degrees)) catch _ { continue }  // This car can't turn so far.
    samples.push(Outline.new(course, style.bands, style.line_width, ground.foot))
  }

  var strips = parallel.filled_by(
    ground.height.ceil_div(strip_height),
    i => Strip.new(ground, markable, samples, i * strip_height),
  )

  first = strips.find_where(strip => not strip.groups.is_empty()) else return []
  while strips[strips.size - 1].groups.is_empty() { _ = strips.pop() }
  strips.remove_range(0, first)
  strips
}

simd fn Strip.new(ground: Ground, markable: Disk, samples: [Outline], top: Size) -> Strip {
  var strip = Strip { top, groups: [], boxes: [] }
  var runs = [[Run.no_ground(); tile_height]; lanes]
  range = markable.range()
  for left in 0..ground.width by group_width {
    if not ground.may_see(left, top, group_width, strip_height, range) { continue }

    var boxes = Boxes {}, whole: u16 = 0, group_bounds = Bounds {}
    for tile in 0..lanes {
      ground.trace_runs(left + tile_left(tile), top + tile_top(tile), edit runs[tile])
      if not markable.has_any(runs[tile]) { continue }

      bounds = Bounds.around(runs[tile])
      boxes.set(tile, bounds)
      if is_whole(runs[tile]) { whole |= u16(1) << tile }
      group_bounds = group_bounds.union(bounds)
    }

    if group_bounds.is_empty() { continue }

    var kept = Traced.with_room(tiles_to_keep(boxes, whole, samples))
    for_each_bit(kept.tiles, tile => kept.runs.push(runs[tile]))
    strip.add(Group { left, boxes, whole, kept }, group_bounds)
  }

  strip
}

fn Strip.add(edit self, take group: Group, bounds: Bounds) {
  if @groups.size % lanes == 0 { @boxes.push(Boxes {}) }
  @boxes[@groups.size / lanes].set(@groups.size % lanes, bounds)
  @groups.push(group)
}

inline fn is_whole(runs: TileRuns) -> Bool {
  var missing: u16 = 0
  for run in runs { missing |= bitmask_x16(k => not run.is_ground(k)) }
  missing == 0
}

// If a tile is in one band for some angle and not for another, a line crosses it in between. So it
// can only do without its positions if it's always left alone, or always filled with one color.
inline fn tiles_to_keep(boxes: Boxes, whole: u16, samples: [Outline]) -> u16 {
  var touched: u16 = 0, always_filled = whole, stations = [u32(0); lanes]
  for i, outline in samples {
    plans = outline.plan(boxes)
    if i == 0 { stations = plans.stations }
    touched |= plans.touched()
    always_filled &= plans.fill & bitmask_x16(k => plans.stations[k] == stations[k])
  }

  touched & ~always_filled
}

fn Traced.with_room(tiles: u16) -> Traced {
  var runs = List<TileRuns>()
  runs.reserve(tiles.count_ones())
  Traced { tiles, runs }
}

// (left, top) is the group's top left pixel.
pub fn Traced.new(ground: Ground, left: Size, top: Size, tiles: u16) -> Traced {
  var traced = Traced.with_room(tiles), runs = [Run.no_ground(); tile_height]
  for_each_bit(tiles, tile => {
    ground.trace_runs(left + tile_left(tile), top + tile_top(tile), edit runs)
    traced.runs.push(runs)
  })

  traced
}

// The tile has to be one of `tiles`.
pub inline fn Traced.runs_of(self, tile: Lane16) -> [Run] {
  @runs[(@tiles & ((u16(1) << tile) - 1)).count_ones()]
}

// These two say where a tile is in its group, in pixels.
pub inline fn tile_left(tile: Lane16) -> Size { tile % group_side * lanes }
pub inline fn tile_top(tile: Lane16) -> Size { tile / group_side * tile_height }

pub inline fn for_each_bit(mask: u16, visit: fn(Lane16)) {
  var rest = u64(mask)
  while rest != 0 {
    visit(first_set_bit(rest))
    rest = clear_first_set_bit(rest)
  }
}
