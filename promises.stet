// Says what the calls in reversing.stet promise of a frame and its report, for their claims.

part of reversing

// All that's promised of a 32-bit frame's pixels.
spec fn Overlay.has_marked_pixels(
  self,
  before: [u32],
  after: [u32],
  stride: Int,
  steering_degrees: F64,
) -> Bool {
  @spares_non_ground_pixels(before, after, stride)
    and @spares_panel_pixels(before, after, stride)
    and @has_blended_pixels(before, after, stride, steering_degrees)
}

// Only pixels that see the ground have changed, and so no padding has. Nor has any top byte.
spec fn Overlay.spares_non_ground_pixels(self, before: [u32], after: [u32], stride: Int) -> Bool {
  after.size == before.size and stride > 0 and every at, pixel in before {
    after[at] >> 24 == pixel >> 24
      and (after[at] == pixel or @ground.sees(at % stride, at / stride))
  }
}

// No pixel that's under a panel has changed.
spec fn Overlay.spares_panel_pixels(self, before: [u32], after: [u32], stride: Int) -> Bool {
  after.size == before.size and stride > 0 and every at, pixel in before {
    if is_under_panel(@ground.panels, at % stride, at / stride) { after[at] == pixel }
  }
}

// Each pixel has been marked just once, as the frame's plans say for its place in the picture.
spec fn Overlay.has_blended_pixels(
  self,
  before: [u32],
  after: [u32],
  stride: Int,
  steering_degrees: F64,
) -> Bool {
  course = Course.new(@car, steering_degrees) catch _ { return false }
  outline = Outline.new(course, @style.bands, @style.line_width, @ground.foot).widened(course, @pen)
  brush = Brush.new(@camera, @style)
  after.size == before.size and stride > 0 and every at, pixel in before {
    after[at] == painted(@ground, @strips, outline, brush, at % stride, at / stride, pixel)
  }
}

// Whether a plane's size and stride are right for the camera.
spec fn Overlay.fits(self, plane: Plane, bytes: [u8], stride: Int) -> Bool {
  is_plane_of(plane, @camera.width, @camera.height, bytes.size, stride)
}

// All that's promised of one plane of a YUV frame.
spec fn Overlay.has_marked_plane(
  self,
  plane: Plane,
  before: [u8],
  after: [u8],
  stride: Int,
  encoding: Encoding,
  steering_degrees: F64,
) -> Bool {
  spares_non_ground_bytes(@ground, plane, before, after, stride)
    and @spares_panel_bytes(plane, before, after, stride)
    and @has_blended_bytes(plane, before, after, stride, encoding, steering_degrees)
}

// No byte has changed that a pixel under a panel has a share in.
spec fn Overlay.spares_panel_bytes(
  self,
  plane: Plane,
  before: [u8],
  after: [u8],
  stride: Int,
) -> Bool {
  after.size == before.size and stride > 0 and every at in 0..before.size, x: Int, y: Int {
    if is_under_panel(@ground.panels, x, y) and has_share(plane, at % stride, at / stride, x, y) {
      after[at] == before[at]
    }
  }
}

// Each byte has been blended just once, as the marks of the pixels that share it say.
spec fn Overlay.has_blended_bytes(
  self,
  plane: Plane,
  before: [u8],
  after: [u8],
  stride: Int,
  encoding: Encoding,
  steering_degrees: F64,
) -> Bool {
  course = Course.new(@car, steering_degrees) catch _ { return false }
  outline = Outline.new(course, @style.bands, @style.line_width, @ground.foot, :by_index)
  drawing = Drawing {
    ground: @ground,
    strips: @strips,
    outline: outline.widened(course, @pen),
    brush: Brush.new(@camera, @style),
    palette: Palette.new(@style.bands, encoding),
  }

  drawing.has_drawn(plane, before, after, stride, 0)
}

// The report has what's out of view and nothing that's far from it, provided that the vector code's
// estimates are right.
spec fn Overlay.has_reported(self, report: [Hidden], steering_degrees: F64) -> Bool {
  course = Course.new(@car, steering_degrees) catch _ { return false }
  if @reporter.estimates_are_right(course) { @reporter.is_report(course, report) }
}
