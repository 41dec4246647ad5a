// The planes of a YUV frame, and the checks on their sizes.

import ./camera { Side }

// NV12 has the first two, and each packed format has one of its own.
pub type Plane = y | uv | yuyv | uyvy

// What a plane was given with, and the rows that it has to hold. All but `rows` are in bytes.
pub data PlaneSize { plane: Plane, size: Int, stride: Int, rows: Int, row_length: Int }

pub type BadFrame =
  | odd_width(Int)
  | odd_height(Int)
  | short_stride(PlaneSize)
  | too_short(PlaneSize)
  | spare_rows(PlaneSize)

pub BadFrame is Shown {
  fn text(self) -> Text {
    match self {
      :odd_width(width) => "a YUV frame needs an even width, and the camera's is {width}"
      :odd_height(height) => "an NV12 frame needs an even height, and the camera's is {height}"
      :short_stride(found) => found.describe("has a stride that's shorter than a row")
      :too_short(found) => found.describe("is too short")
      :spare_rows(found) => found.describe("has spare rows")
    }
  }
}

fn PlaneSize.describe(self, fault: Str) -> Text {
  needed = "{@rows} rows of {@row_length} with a stride of {@stride}"
  "the {@plane.name.upper_ascii()} plane {fault}: it has {@size} bytes, for {needed}"
}

// How many bytes a row has for each pixel across the picture.
internal inline fn Plane.bytes_across(self) -> Size {
  if self is :y | :uv { 1 } else { 2 }
}

// How many of the picture's rows share one of the plane's.
internal inline fn Plane.rows_down(self) -> Size {
  if self is :uv { 2 } else { 1 }
}

// These two give the pixel that a byte goes by. For a U it's the top left of those that share it,
// and for a V it's the top right.
internal spec fn Plane.x_of(self, column: Int) -> Int {
  if self is :y | :uv { column } else { column / 2 }
}

internal spec fn Plane.y_of(self, row: Int) -> Int {
  if self is :uv { 2 * row } else { row }
}

// Whether the byte that's this far along a row is a Y.
internal spec fn Plane.is_luma(self, column: Int) -> Bool {
  match self {
    :y => true
    :uv => false
    :yuyv => column % 2 == 0
    :uyvy => column % 2 == 1
  }
}

// Whether a pixel has a share in a byte, as the formats define them. It may be past the picture's
// right or bottom edge.
pub spec fn has_share(plane: Plane, column: Int, row: Int, x: Int, y: Int) -> Bool {
  x >= 0 and y >= 0 and match plane {
    :y => column == x and row == y
    :uv => column / 2 == x / 2 and row == y / 2
    :yuyv => row == y and (column == 2 * x or (column % 2 == 1 and column / 4 == x / 2))
    :uyvy => row == y and (column == 2 * x + 1 or (column % 2 == 0 and column / 4 == x / 2))
  }
}

// Whether a plane of this size and stride holds a picture's rows, and no more. The last row needn't
// be padded.
pub spec fn is_plane_of(plane: Plane, width: Int, height: Int, size: Int, stride: Int) -> Bool {
  width % 2 == 0 and match plane {
    :y => height % 2 == 0 and width <= size - (height - 1) * stride <= stride
    :uv => height % 2 == 0 and width <= size - (height / 2 - 1) * stride <= stride
    :yuyv | :uyvy => 2 * width <= size - (height - 1) * stride <= stride
  }
}

pub fn check_plane(plane: Plane, width: Side, height: Side, size: Size, stride: Int)
    fails BadFrame {
  claim succeeds == is_plane_of(plane, width, height, size, stride)

  if width % 2 != 0 { fail :odd_width(width) }
  if plane is :y | :uv and height % 2 != 0 { fail :odd_height(height) }

  (rows, row_length) = (height / plane.rows_down(), width * plane.bytes_across())
  found = PlaneSize { plane, size, stride, rows, row_length }
  if stride < row_length { fail :short_stride(found) }

  last_row = i128(size) - i128(rows - 1) * i128(stride)
  if last_row < row_length { fail :too_short(found) }
  if last_row > stride { fail :spare_rows(found) }
}
