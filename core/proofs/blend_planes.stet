// The terms that the claims about blending a plane use.

part of blend_planes

// Whether a plane has room for the area, and the area has whole rows of the plane.
pub spec fn TileArea.is_in(self, plane: Plane, bytes: [u8], stride: Size) -> Bool {
  (right, bottom) = (@left + @width, @top + @height)
  stride > 0 and @width <= lanes and @height <= tile_height and match plane {
    :y => right <= stride and (bottom - 1) * stride + right <= bytes.size
    :uv => @top % 2 == 0
      and @height % 2 == 0
      and right <= stride
      and (bottom / 2 - 1) * stride + right <= bytes.size
    :yuyv | :uyvy => 2 * right <= stride and (bottom - 1) * stride + 2 * right <= bytes.size
  }
}

// Whether each of the area's bytes has been blended once, and no other byte has changed.
pub spec fn has_blended(
  coats: TileCoats,
  plane: Plane,
  area: TileArea,
  before: [u8],
  after: [u8],
  stride: Size,
) -> Bool {
  after.size == before.size and stride > 0 and every at, byte in before {
    after[at] == area.blended(coats, plane, at % stride, at / stride, byte)
  }
}

pub spec fn TileArea.blended(
  self,
  coats: TileCoats,
  plane: Plane,
  column: Int,
  row: Int,
  byte: u8,
) -> Int {
  opaque

  (x, y) = (plane.x_of(column) - @left, plane.y_of(row) - @top)
  if not (0 <= x < min(@width, lanes) and 0 <= y < min(@height, tile_height)) { return byte }
  if plane.is_luma(column) { coats[y].luma.on(x, byte) } else { coats[y].chroma.on(x, byte) }
}

// A byte that's this far along a run, once it's blended.
spec fn coated(coats: Coats, plane: Plane, column: Int, byte: u8) -> Int {
  opaque

  k = plane.x_of(column)
  if not (0 <= k < lanes) { return byte }
  if plane.is_luma(column) { coats.luma.on(k, byte) } else { coats.chroma.on(k, byte) }
}
