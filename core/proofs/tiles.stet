// The terms and lemmas that the proofs about strips use.

part of tiles

pub spec fn Strip.is_of(self, ground: Ground) -> Bool {
  opaque

  @top < ground.height
    and @top % strip_height == 0
    and @groups.size <= ground.width
    and (every group in @groups { group.is_of(ground, @top) })
    and (every j in 0..@groups.size {
      every i in 0..j { @groups[i].left < @groups[j].left }
    })
    and @has_a_box_for_each_group()
}

// The lanes after the last group's are around nothing.
pub spec fn Strip.has_a_box_for_each_group(self) -> Bool {
  @boxes.size == (@groups.size + lanes - 1) / lanes
    and every i in @groups.size..@boxes.size * lanes { @boxes[i / lanes].right[i % lanes].is_nan() }
}

pub spec fn Group.is_of(self, ground: Ground, top: Int) -> Bool {
  opaque

  @left < ground.width
    and @left % group_width == 0
    and @kept.is_of(ground, @left, top)
    and every tile in 0..lanes {
      if has_bit(@whole, tile) { is_all_ground(ground, @left, top, tile) }
    }
}

// In these, (left, top) is the group's top left pixel.
pub spec fn Traced.is_of(self, ground: Ground, left: Int, top: Int) -> Bool {
  opaque

  every tile in 0..lanes {
    if has_bit(@tiles, tile) {
      rank(@tiles, tile) < @runs.size
        and is_tile(ground, left, top, tile, @runs[rank(@tiles, tile)])
    }
  }
}

pub spec fn is_tile(ground: Ground, left: Int, top: Int, tile: Lane16, runs: [Run]) -> Bool {
  opaque

  runs.size == tile_height and every row, run in runs {
    identical(run, ground.run_at(left + tile_left(tile), top + tile_top(tile) + row))
  }
}

pub spec fn is_all_ground(ground: Ground, left: Int, top: Int, tile: Lane16) -> Bool {
  opaque

  every row in 0..tile_height {
    every k in 0..lanes {
      ground.sees(left + tile_left(tile) + k, top + tile_top(tile) + row)
    }
  }
}

// How many of the tiles come before this one.
pub spec fn rank(tiles: u16, tile: Int) -> Int {
  opaque

  require 0 <= tile <= lanes

  claim result >= 0

  u16(tiles & ((1 << tile) - 1)).count_ones()
}

proof fn next_rank(tiles: u16, tile: Lane16) {
  claim rank(tiles, 0) == 0
  claim rank(tiles, tile + 1) == rank(tiles, tile) + Int(has_bit(tiles, tile))
}

proof fn whole_tile(ground: Ground, left: Int, top: Int, tile: Lane16, runs: TileRuns) {
  require is_tile(ground, left, top, tile, runs)
  require every run in runs {
    every k in 0..lanes { run.is_ground(k) }
  }

  claim is_all_ground(ground, left, top, tile)
}
