// Divides the picture into tiles, so that a frame only measures the pixels that are near a line.
//
// Tiles come in groups of four by four, and a row of groups is a strip. A frame plans a vector of
// groups at a time, and then the tiles of each group that a line comes near.

import masks
import ./boxes { Bounds, Boxes, Disk }
import ./ground { Ground, Run, lanes }

// A tile is one run wide.
pub const tile_height = 4
pub type TileRuns = [Run; tile_height]

// A group has a tile for each lane, row by row.
pub const group_side = 4
pub const group_width = group_side * lanes
pub const strip_height = group_side * tile_height

// In a mask, there's a bit for each tile.
pub data Group {
  left: Size,  // In pixels.
  boxes: Boxes,
  whole: u16,  // The tiles whose every pixel sees ground.
}

// Tiles that see no ground that can be marked are left out, and so are groups of them.
pub data Strip {
  top: Size,
  groups: List<Group>,
  boxes: List<Boxes>,  // Those of the groups, a vector at a time.
}

// Returns the strips from the top down, without the empty ones.
pub fn make_strips(ground: Ground, markable: Disk) -> List<Strip> {
  var strips = List<Strip>()
  for top in 0..ground.height by strip_height {
    strip = Strip.new(ground, markable, top)
    if not strip.groups.is_empty() { strips.push(strip) }
  }

  strips
}

simd fn Strip.new(ground: Ground, markable: Disk, top: Size) -> Strip {
  var strip = Strip { top, groups: [], boxes: [] }
  for left in 0..ground.width by group_width {
    var group = Group { left, boxes: Boxes {}, whole: 0 }, group_bounds = Bounds {}
    for tile in 0..lanes {
      runs = tile_runs(ground, left + tile_left(tile), top + tile_top(tile))
      bounds = Bounds.around(runs)
      if not bounds.touches(markable) { continue }

      group.boxes.set(tile, bounds)
      if is_whole(runs) { group.whole |= u16(1) << tile }
      group_bounds = group_bounds.union(bounds)
    }

    if group_bounds.touches(markable) { strip.add(group, group_bounds) }
  }

  strip
}

fn Strip.add(edit self, group: Group, bounds: Bounds) {
  if @groups.size % lanes == 0 { @boxes.push(Boxes {}) }
  @boxes[@groups.size / lanes].set(@groups.size % lanes, bounds)
  @groups.push(group)
}

// These two say where a tile is in its group, in pixels.
pub inline fn tile_left(tile: Int) -> Int { tile % group_side * lanes }
pub inline fn tile_top(tile: Int) -> Int { tile / group_side * tile_height }

// What's outside the picture sees no ground.
pub inline fn tile_runs(ground: Ground, left: Size, top: Size) -> TileRuns {
  var runs = [Run { right: [F32.nan(); lanes], behind: [F32.nan(); lanes] }; tile_height]
  for row in 0..tile_height {
    if left < ground.width and top + row < ground.height {
      runs[row] = ground.row(top + row)[left / lanes]
    }
  }

  runs
}

inline fn is_whole(runs: TileRuns) -> Bool {
  var missing: u16 = 0
  for run in runs { missing |= masks.bitmask_x16(k => not run.is_ground(k)) }
  missing == 0
}
