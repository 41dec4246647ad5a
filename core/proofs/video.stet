// The terms and lemmas that the proofs about drawing a YUV frame use.

part of video

// Whether a plane has all of the picture's rows from `top` on, or from there to `bottom`.
spec fn Drawing.has_rows(
  self,
  plane: Plane,
  top: Int,
  bottom: Int,
  size: Int,
  stride: Int,
) -> Bool {
  (width, rows) = (@ground.width, min(bottom, @ground.height) - top)
  match plane {
    :y => width <= stride and (rows - 1) * stride + width <= size
    :uv => rows % 2 == 0 and width <= stride and (rows / 2 - 1) * stride + width <= size
    :yuyv | :uyvy => 2 * width <= stride and (rows - 1) * stride + 2 * width <= size
  }
}

// One plane from the top of a strip, and what it held at first.
spec data Job { drawing: Drawing, strip: Strip, plane: Plane, before: [u8], stride: Size }

spec fn Drawing.job(self, first: Int, plane: Plane, before: [u8], stride: Size) -> Job {
  require 0 <= first < @strips.size

  Job { drawing: self, strip: @strips[first], plane, before, stride }
}

spec fn Job.first_row(self) -> Int {
  if @plane is :uv { @strip.top / 2 } else { @strip.top }
}

spec fn Job.strip_size(self) -> Int {
  if @plane is :uv { strip_height / 2 * @stride } else { strip_height * @stride }
}

// Whether just the first few strips have been drawn.
spec fn Job.has_done_strips(self, count: Int, after: [u8]) -> Bool {
  after.size == @before.size and @stride > 0 and every at, byte in @before {
    after[at]
      == if at < count * @strip_size() {
        @drawing.drawn(@plane, at % @stride, @first_row() + at / @stride, byte)
      } else {
        byte
      }
  }
}

// Nothing is drawn above the first strip, or below the last.
proof fn outside_strips(drawing: Drawing, plane: Plane) {
  spec strips = drawing.strips

  require strips.is_empty() or strips[0].top % 2 == 0

  claim every column: Size, row: Size, byte: u8 {
    if strips.is_empty()
        or not (0 <= plane.y_of(row) - strips[0].top < strips.size * strip_height) {
      drawing.drawn(plane, column, row, byte) == byte
    }
  }
}

// Where a byte is, in a slice that starts at a later row.
proof fn rows_from(stride: Size, rows: Int) {
  require stride > 0, rows >= 0

  claim every at: Size {
    (at >= rows * stride) == (at / stride >= rows)
      and if at >= rows * stride {
        (at - rows * stride) % stride == at % stride
          and (at - rows * stride) / stride == at / stride - rows
      }
  }
}

// No stride is longer than its plane, and no plane is longer than this.
const max_stride = 1 << 48

// The job starts at the first strip. The size of `count` strips doesn't overflow.
proof fn strips_fit(job: Job, count: Int) {
  spec drawing = job.drawing

  require are_strips_of(drawing.ground, drawing.strips), 0 < count <= drawing.strips.size
  require job.strip.top == drawing.strips[0].top
  require drawing.has_rows(
    job.plane, job.strip.top, drawing.ground.height, job.before.size, job.stride,
  )

  claim 0 < count * job.strip_size() <= job.before.size + strip_height * job.stride
}

// The job starts at strip `first`. Its chunk that leaves out `skipped` strips has the rows of the
// next `count`.
proof fn enter_strips(job: Job, first: Int, skipped: Int, count: Int) {
  spec drawing = job.drawing
  spec strip = drawing.strips[first + skipped]
  spec start = skipped * job.strip_size()
  spec size = min(count * job.strip_size(), job.before.size - start)
  spec bottom = strip.top + count * strip_height

  require are_strips_of(drawing.ground, drawing.strips), first >= 0, skipped >= 0, count > 0
  require first + skipped + count <= drawing.strips.size
  require job.strip.top == drawing.strips[first].top
  require drawing.has_rows(job.plane, job.strip.top, bottom, job.before.size, job.stride)

  claim skipped <= start < job.before.size and is_strip_in(drawing.ground, drawing.strips, strip)
  claim drawing.has_rows(job.plane, strip.top, bottom, size, job.stride)
  claim every at in start..start + size {
    (at - start) % job.stride == at % job.stride
      and job.plane.y_of((at - start) / job.stride) + strip.top
        == job.plane.y_of(at / job.stride) + job.strip.top
  }

  prove strip.top == job.strip.top + skipped * strip_height and strip.top < drawing.ground.height
  rows_from(job.stride, skipped * if job.plane is :uv { strip_height / 2 } else { strip_height })
}

// The job starts at the first strip, and `before` and `after` are all of the plane.
proof fn strips_make_plane(job: Job, before: [u8], after: [u8]) {
  spec strips = job.drawing.strips
  spec start = job.first_row() * job.stride

  require not strips.is_empty(), job.strip.top == strips[0].top, job.strip.top % 2 == 0
  require start <= before.size, after.size == before.size, Size.of(before.size) is not none
  require job.before == before[start..], after[..start] == before[..start]
  require job.has_done_strips(strips.size, after[start..])

  claim job.drawing.has_drawn(job.plane, before, after, job.stride, 0)

  Job { drawing, plane, stride, .. } = job
  outside_strips(drawing, plane)
  rows_from(stride, strips.size * if plane is :uv { strip_height / 2 } else { strip_height })
}

// Whether it has the rows of this many strips, and no more.
spec fn Job.holds(self, count: Int) -> Bool {
  is_strip_in(@drawing.ground, @drawing.strips, @strip)
    and @drawing.has_rows(
      @plane,
      @strip.top,
      @strip.top + count * strip_height,
      @before.size,
      @stride,
    )
    and @before.size <= count * @strip_size()
}

spec fn Job.is_done(self, after: [u8]) -> Bool {
  @drawing.has_drawn(@plane, @before, after, @stride, @first_row())
}

// Whether all is done but these tiles of group i, and the groups after it.
spec fn Job.is_partway(self, i: Int, tiles: u16, after: [u8]) -> Bool {
  after.size == @before.size and @stride > 0 and every at, byte in @before {
    (column, row) = (at % @stride, at / @stride)
    (x, y) = (@plane.x_of(column), @plane.y_of(row))
    after[at]
      == if is_pending(@strip, @drawing.outline, @drawing.brush, i, tiles, x, y) {
        byte
      } else {
        @drawing.drawn(@plane, column, @first_row() + row, byte)
      }
  }
}

// Whether just one tile has been drawn.
spec fn Job.has_done_tile(self, group: Group, tile: Lane16, after: [u8]) -> Bool {
  after.size == @before.size and @stride > 0 and every at, byte in @before {
    (column, row) = (at % @stride, at / @stride)
    after[at]
      == if is_in_rows(tile, tile_height, @plane.x_of(column) - group.left, @plane.y_of(row)) {
        @drawing.drawn(@plane, column, @first_row() + row, byte)
      } else {
        byte
      }
  }
}

// A byte that no planned tile has is already as it should be.
proof fn start_job(job: Job) {
  require job.holds(1)

  claim job.is_partway(-1, 0, job.before)

  Drawing { ground, strips, outline, brush, .. } = job.drawing
  unplanned_is_unmarked(ground, strips, job.strip, outline, brush)
  prove every at in 0..job.before.size { 0 <= job.plane.y_of(at / job.stride) < strip_height }
}

// Whether the coats are those of the tile whose top left pixel is (left, top).
spec fn Drawing.are_coats_at(
  self,
  coats: TileCoats,
  left: Int,
  top: Int,
  shares_rows: Bool,
) -> Bool {
  opaque

  every row in 0..tile_height, k in 0..lanes {
    (own, both) = (@mark(left + k, top + row), @shared_mark(left + k, top + row, shares_rows))
    coats[row].luma.blends(k, @palette.luma(own.tag), own.weight)
      and coats[row].chroma.blends(k, @palette.chroma(both.tag, k), both.weight)
  }
}

// Whether a tile is one that a strip's plans touch.
spec fn Drawing.is_planned(self, strip: Strip, group: Group, plans: Plans, tile: Lane16) -> Bool {
  strip.top < @ground.height
    and strip.top % strip_height == 0
    and group.is_of(@ground, strip.top)
    and group.left < @ground.width
    and group.left % group_width == 0
    and are_plans_for(plans, group, @outline)
    and has_bit(plans.touched(), tile)
}

// Claims suppose this, since a `proved require` of it would leave each guard's proof assuming that
// all the code behind `mark_at` returns.
spec fn Drawing.goes_by(self, strip: Strip, group: Group, plans: Plans) -> Bool {
  has_marks_of(@ground, @strips, @outline, @brush, strip.top, group, plans)
}

proof fn blended_is_drawn(
  job: Job,
  group: Group,
  tile: Lane16,
  coats: TileCoats,
  shares_rows: Bool,
  after: [u8],
) {
  spec area = job.drawing.area_of(job.strip.top, group, tile)
  spec is_right = job.drawing.are_coats_at(coats, area.left, job.strip.top + area.top, shares_rows)

  require job.strip.top < job.drawing.ground.height, job.strip.top % strip_height == 0
  require group.left < job.drawing.ground.width, group.left % group_width == 0
  require job.plane is :y or shares_rows == (job.plane is :uv)
  require has_blended(coats, job.plane, area, job.before, after, job.stride)

  claim if is_right { job.has_done_tile(group, tile, after) }
}
