// Says what becomes of each byte of a YUV frame, for the claims on drawing one.
//
// It goes by a byte's row and its place in that row, and knows nothing of tiles, edges or cores.

part of video

// Whether each byte has been blended just once. `before` starts at the plane's row `first_row`.
pub spec fn Drawing.has_drawn(
  self,
  plane: Plane,
  before: [u8],
  after: [u8],
  stride: Int,
  first_row: Int,
) -> Bool {
  after.size == before.size and stride > 0 and every at, byte in before {
    after[at] == @drawn(plane, at % stride, first_row + at / stride, byte)
  }
}

pub spec fn Drawing.drawn(self, plane: Plane, column: Int, row: Int, byte: u8) -> Int {
  opaque

  claim result == byte or @mark_of_byte(plane, column, row).weight > 0

  Mark { tag, weight } = @mark_of_byte(plane, column, row)
  value = if plane.is_luma(column) {
    @palette.luma(tag)
  } else {
    @palette.chroma(tag, plane.x_of(column))
  }

  mixed_byte(byte, value, weight)
}

pub spec fn Drawing.mark_of_byte(self, plane: Plane, column: Int, row: Int) -> Mark {
  (x, y) = (plane.x_of(column), plane.y_of(row))
  if plane.is_luma(column) { @mark(x, y) } else { @shared_mark(x, y, plane is :uv) }
}

spec fn Drawing.mark(self, x: Int, y: Int) -> Mark {
  mark_at(@ground, @strips, @outline, @brush, x, y)
}

// The mark of the U and V that a pixel has a share in.
spec fn Drawing.shared_mark(self, x: Int, y: Int, shares_rows: Bool) -> Mark {
  (x2, y2) = (partner(x), if shares_rows { partner(y) } else { y })
  (a, b, c, d) = (@mark(x, y), @mark(x, y2), @mark(x2, y), @mark(x2, y2))
  is_ground =
    @ground.sees(x, y) and @ground.sees(x, y2) and @ground.sees(x2, y) and @ground.sees(x2, y2)
  Mark {
    tag: min(min(a.tag, b.tag), min(c.tag, d.tag)),
    weight: if is_ground { max(max(a.weight, b.weight), max(c.weight, d.weight)) } else { 0 },
  }
}

// No byte changes that's padding, or that a pixel without a ground point has a share in.
pub spec fn spares_non_ground_bytes(
  ground: Ground,
  plane: Plane,
  before: [u8],
  after: [u8],
  stride: Int,
) -> Bool {
  row_length = if plane is :y | :uv { ground.width } else { 2 * ground.width }
  after.size == before.size and stride > 0 and every at, byte in before {
    after[at] == byte
      or (at % stride < row_length and belongs_to_ground(ground, plane, at % stride, at / stride))
  }
}

// Whether every pixel that has a share in a byte sees the ground.
spec fn belongs_to_ground(ground: Ground, plane: Plane, column: Int, row: Int) -> Bool {
  every x: Int, y: Int {
    if has_share(plane, column, row, x, y) { ground.sees(x, y) }
  }
}

pub proof fn only_ground_changes(
  drawing: Drawing,
  plane: Plane,
  before: [u8],
  after: [u8],
  stride: Int,
) {
  require drawing.has_drawn(plane, before, after, stride, 0)

  claim spares_non_ground_bytes(drawing.ground, plane, before, after, stride)
}

// A byte that belongs to the ground goes to the nearest band of the pixels that share it, at the
// greatest of their weights. Any other has no weight. The nearest band has the least tag.
pub proof fn nearest_warning_is_shared(drawing: Drawing, plane: Plane, column: Size, row: Size) {
  spec mark = drawing.mark_of_byte(plane, column, row)
  spec is_ground = belongs_to_ground(drawing.ground, plane, column, row)

  claim is_ground or mark.weight == 0
  claim every x: Int, y: Int {
    if has_share(plane, column, row, x, y) and is_ground {
      mark.tag <= drawing.mark(x, y).tag and mark.weight >= drawing.mark(x, y).weight
    }
  }

  claim any x: Int, y: Int {
    has_share(plane, column, row, x, y) and drawing.mark(x, y).tag == mark.tag
  }

  claim mark.weight == 0 or any x: Int, y: Int {
    has_share(plane, column, row, x, y) and drawing.mark(x, y).weight == mark.weight
  }
}
