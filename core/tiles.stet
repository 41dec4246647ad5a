// Divides the picture into tiles, so that a frame only measures the pixels that are near a line.
//
// The bands' lines are also their edges. So if no line comes near a tile's ground, all of it is in
// the same band as its center, or in none.

import ./ground { Ground, Lanes, Run, lanes }
import ./outline { Outline, greater, lesser, no_band }

// A tile is one run wide.
pub const tile_height = 8

// In meters. It's well over the rounding errors in a radius and a distance to a line.
const margin: F32 = 0.001

// Circles on the ground, each around all that one tile sees. A tile that sees no ground has a NaN
// for its center, which is in no band and near no line.
data Circles { centers: Run, radii: Lanes }

pub type Tiles { rows: List<List<Circles>> }

// What a frame has to do with a tile.
pub type Plan = skip | fill(u32) | measure

pub fn Tiles.new(ground: Ground) -> Tiles {
  empty = Circles {
    centers: Run { right: [F32.nan(); lanes], behind: [F32.nan(); lanes] },
    radii: [0.0; lanes],
  }

  columns = ground.width.ceil_div(lanes)
  var rows = List<List<Circles>>()
  for top in 0..ground.height by tile_height {
    var row = List.filled(columns.ceil_div(lanes), empty)
    for column in 0..columns {
      (right, behind, radius) = circle_around(ground, column, top) else continue
      edit circles = row[column / lanes]
      circles.centers.right[column % lanes] = right
      circles.centers.behind[column % lanes] = behind
      circles.radii[column % lanes] = radius
    }

    rows.push(row)
  }

  Tiles { rows }
}

// Returns the center and the radius, or none if the tile sees no ground.
simd fn circle_around(ground: Ground, column: Size, top: Size) -> (F32, F32, F32)? {
  var low = Run { right: [F32.infinity(); lanes], behind: [F32.infinity(); lanes] }
  var high = Run { right: [-F32.infinity(); lanes], behind: [-F32.infinity(); lanes] }
  for y in top..min(top + tile_height, ground.height) {
    run = ground.row(y)[column]
    for k in 0..lanes {
      low.right[k] = lesser(run.right[k], low.right[k])
      low.behind[k] = lesser(run.behind[k], low.behind[k])
      high.right[k] = greater(run.right[k], high.right[k])
      high.behind[k] = greater(run.behind[k], high.behind[k])
    }
  }

  var left = F32.infinity(), right = -F32.infinity(), near = F32.infinity(), far = -F32.infinity()
  for k in 0..lanes {
    (left, right) = (lesser(low.right[k], left), greater(high.right[k], right))
    (near, far) = (lesser(low.behind[k], near), greater(high.behind[k], far))
  }

  if left > right { return none }
  (width, depth) = (right - left, far - near)
  radius = (width * width + depth * depth).sqrt() / 2.0
  ((left + right) / 2.0, (near + far) / 2.0, radius * (1.0 + margin) + margin)
}

// Replaces `plans` with those for a row of tiles, from left to right. There may be some to spare.
pub simd fn Tiles.plan_row(self, row: Size, outline: Outline, edit plans: List<Plan>) {
  plans.clear()
  for circles in @rows[row] {
    found = outline.measure(circles.centers)
    for k in 0..lanes {
      is_clear = found.line_distance[k] > circles.radii[k] + outline.half_line
      color = found.color[k]
      plans.push(
        if not is_clear { :measure } else if color == no_band { :skip } else { :fill(color) }
      )
    }
  }
}
