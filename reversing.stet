// Draws a car's reversing path over the picture from its rear camera.
//
// Make an `Overlay` once for a car and its camera, and then call `mark` or `draw` for each frame.
// For a YUV frame, call `draw_nv12`, `draw_yuyv` or `draw_uyvy`.

pub module

// A panic while reversing would take the driver's picture away.
must not panic

import vectors { Vec3 }
import ./core/brush { Brush }
import ./core/camera as cameras { check_camera }
import ./core/car as cars { check_car }
import ./core/coats { Palette }
import ./core/encoding as encodings
import ./core/ground as grounds { Ground, point_is_seen }
import ./core/hidden
import ./core/lens
import ./core/outline { Outline }
import ./core/paint { paint, painted }
import ./core/panels as dashboard { are_panels_of, check_panels, is_under_panel }
import ./core/path { Course }
import ./core/pen { Pen }
import ./core/planes { check_plane, has_share, is_plane_of }
import ./core/rays { RayTable }
import ./core/report { Reporter }
import ./core/settings
import ./core/sight { sees_point }
import ./core/style as styles { check_style }
import ./core/tiles { Strip, are_strips_of, make_strips }
import ./core/video { Drawing, only_ground_changes, spares_all_but_ground }

pub type Car = cars.Car
pub type Camera = cameras.Camera
pub type Lens = lens.Lens
pub type Mount = cameras.Mount
pub type Side = cameras.Side
pub type Style = styles.Style
pub type Band = styles.Band
pub type Panel = dashboard.Panel
pub type GroundPoint = cars.GroundPoint
pub type Hidden = hidden.Hidden
pub type Part = hidden.Part
pub type Cause = hidden.Cause
pub type Encoding = encodings.Encoding
pub type Standard = encodings.Standard
pub type Range = encodings.Range
pub type Plane = planes.Plane
pub type PlaneSize = planes.PlaneSize
pub type BadFrame = planes.BadFrame
pub type BadSetting = settings.BadSetting
pub type BadSteering = path.BadSteering

// The pixels go row by row from the top left, and each is 0xAARRGGBB. For another order of the
// three low bytes, give the bands' colors in that order too. The top byte is never changed.
pub data Picture { width: Int, height: Int, pixels: List<u32> }

pub data Marked { picture: Picture, hidden: List<Hidden> }

// The picture isn't of the camera's size, which is given here.
pub data WrongSize { width: Int, height: Int }

pub WrongSize is Shown {
  fn text(self) -> Text {
    "the picture must be {@width} by {@height} pixels, as the camera's are"
  }
}

pub type Overlay {
  car: Car,
  camera: Camera,
  style: Style,
  ground: Ground,
  strips: List<Strip>,
  pen: Pen,
  reporter: Reporter,
}
  claim @car.is_valid() and @camera.mount.is_drawable(@car) and @style.is_drawable()
  claim @ground.is_for(@car, @camera) and are_strips_of(@ground, @strips)
  claim @reporter.is_for(@car, @camera, @style.reach(), @ground.panels)

// Works out the ground that the pixels see, and keeps it where the lines are likely to pass.
// There can be up to 8 panels, which are never drawn on.
pub fn Overlay.new(
  car: Car,
  camera: Camera,
  take style: Style = Style {},
  panels: [Panel] = [],
) -> Overlay fails BadSetting {
  claim terminates
  claim if succeeds {
    identical(result.car, car)
      and identical(result.camera, camera)
      and identical(result.style, old style)
      and result.ground.panels == panels
  }

  claim if succeeds {
    car.is_valid() and camera.mount.is_valid(car) and result.style.is_valid()
  }

  claim if succeeds { 1 <= camera.width <= 16_384 and 1 <= camera.height <= 16_384 }
  claim if succeeds { are_panels_of(panels, camera.width, camera.height) }

  // Nothing is ever drawn from a setting that's so far out that it must be in the wrong unit.
  claim if succeeds { result.style.line_width <= 0.5 }
  claim if succeeds { result.camera.mount.height <= 10.0 }
  claim if succeeds {
    result.camera.lens.focal_x >= F64(result.camera.width) / 64.0
      and result.camera.lens.focal_y >= F64(result.camera.height) / 64.0
  }

  // A pixel that's under no panel has the ground point that it would have if there were none.
  claim every x: Int, y: Int {
    if succeeds and not is_under_panel(panels, x, y) {
      RayTable.new(camera.lens) is some(rays)
        and identical(result.ground.at(x, y), Ground.new(car, camera, rays, []).at(x, y))
    }
  }

  check_car(car)
  rays = check_camera(camera, car)
  check_style(style)
  check_panels(panels, camera.width, camera.height)
  Overlay.assemble(car, camera, rays, style, panels)
}

// The settings must have passed their checks.
fn Overlay.assemble(
  car: Car,
  camera: Camera,
  take rays: RayTable,
  take style: Style,
  panels: [Panel],
) -> Overlay {
  proved require car.is_valid(), camera.mount.is_drawable(car), style.is_drawable()
  proved require Side.of(camera.width) is not none, Side.of(camera.height) is not none

  ground = Ground.new(car, camera, rays, panels)
  strips = make_strips(ground, car, style)
  pen = Pen.new(car, camera, ground, style.line_width)
  reporter = Reporter.new(car, camera, style.reach(), panels)
  Overlay { car, camera, style, ground, strips, pen, reporter }
}

// Returns the picture with the path drawn on it, and the parts of the path that are out of view.
// The steering angle is the front wheels', and is positive to the driver's right.
pub fn Overlay.mark(self, take picture: Picture, steering_degrees: F64) -> Marked
    fails WrongSize | BadSteering {
  spec before = (old picture).pixels

  claim terminates
  claim succeeds
    == ((old picture).width == @camera.width
      and (old picture).height == @camera.height
      and before.size == @camera.width * @camera.height
      and Course.new(@car, steering_degrees) succeeds)
  claim if succeeds {
    result.picture.width == @camera.width
      and result.picture.height == @camera.height
      and result.picture.pixels.size == before.size
  }

  claim if succeeds {
    @spares_all_but_ground(before, result.picture.pixels, @camera.width)
      and @spares_panels(before, result.picture.pixels, @camera.width)
  }

  claim if succeeds {
    @has_drawn(before, result.picture.pixels, @camera.width, steering_degrees)
  }

  claim if succeeds { @has_reported(result.hidden, steering_degrees) }

  if picture.width != @camera.width or picture.height != @camera.height { fail @wrong_size() }

  hidden_parts = @draw(edit picture.pixels, picture.width, steering_degrees)
  Marked { picture, hidden: hidden_parts }
}

// Does what `mark` does, in the caller's own buffer. Each row starts `stride` pixels after the one
// above it, and the padding between rows is left alone. If it fails, nothing has been drawn.
pub fn Overlay.draw(self, edit pixels: [u32], stride: Int, steering_degrees: F64) -> List<Hidden>
    fails WrongSize | BadSteering {
  claim terminates
  claim succeeds
    == (@camera.width <= pixels.size - (@camera.height - 1) * stride <= stride
      and Course.new(@car, steering_degrees) succeeds)
  claim if fails { pixels == old pixels }
  claim if succeeds { @spares_all_but_ground(old pixels, pixels, stride) }
  claim if succeeds { @spares_panels(old pixels, pixels, stride) }
  claim if succeeds { @has_drawn(old pixels, pixels, stride, steering_degrees) }
  claim if succeeds { @has_reported(result, steering_degrees) }

  // The last row needn't be padded.
  last_row = i128(pixels.size) - i128(@ground.height - 1) * i128(stride)
  if not (@ground.width <= last_row <= stride) { fail @wrong_size() }

  course = Course.new(@car, steering_degrees)
  outline = Outline.new(course, @style.bands, @style.line_width, @ground.foot).widened(course, @pen)

  // Only a picture of one row can have a stride that's longer than its buffer, and it isn't used.
  row_step = min(stride, pixels.size)
  paint(@ground, @strips, outline, Brush.new(@camera, @style), edit pixels, row_step)

  @reporter.find_hidden(course)
}

// Does what `draw` does, on a plane of Y and a plane that has a U and a V for each block of 2 by 2
// pixels. The strides are in bytes, and the bands' colors are read as 0xRRGGBB. If it fails,
// neither plane has been drawn on.
pub fn Overlay.draw_nv12(
  self,
  edit y: [u8],
  y_stride: Int,
  edit uv: [u8],
  uv_stride: Int,
  encoding: Encoding,
  steering_degrees: F64,
) -> List<Hidden> fails BadFrame | BadSteering {
  claim terminates
  claim succeeds
    == (@fits(:y, y, y_stride)
      and @fits(:uv, uv, uv_stride)
      and Course.new(@car, steering_degrees) succeeds)
  claim if fails { y == old y and uv == old uv }
  claim if succeeds {
    spares_all_but_ground(@ground, :y, old y, y, y_stride)
      and spares_all_but_ground(@ground, :uv, old uv, uv, uv_stride)
  }

  claim if succeeds {
    @spares_panels_in(:y, old y, y, y_stride) and @spares_panels_in(:uv, old uv, uv, uv_stride)
  }

  claim if succeeds {
    @has_drawn_plane(:y, old y, y, y_stride, encoding, steering_degrees)
      and @has_drawn_plane(:uv, old uv, uv, uv_stride, encoding, steering_degrees)
  }

  claim if succeeds { @has_reported(result, steering_degrees) }

  check_plane(:y, @ground.width, @ground.height, y.size, y_stride)
  check_plane(:uv, @ground.width, @ground.height, uv.size, uv_stride)
  course = Course.new(@car, steering_degrees)

  // As in `draw`, only a plane of one row can have a stride that's longer than it is.
  (y_step, uv_step) = (min(y_stride, y.size), min(uv_stride, uv.size))
  drawing = @drawing(course, encoding)
  drawing.paint_nv12(edit y, y_step, edit uv, uv_step)

  // In each plane, a byte only has a weight if every pixel that shares it is ground.
  proof only_ground_changes(drawing, :y, old y, y, y_stride)
  proof only_ground_changes(drawing, :uv, old uv, uv, uv_stride)
  @reporter.find_hidden(course)
}

// The same, on one plane that has the bytes Y, U, Y, V for each two pixels of a row.
pub fn Overlay.draw_yuyv(
  self,
  edit bytes: [u8],
  stride: Int,
  encoding: Encoding,
  steering_degrees: F64,
) -> List<Hidden> fails BadFrame | BadSteering {
  claim terminates
  claim succeeds == (@fits(:yuyv, bytes, stride) and Course.new(@car, steering_degrees) succeeds)
  claim if fails { bytes == old bytes }
  claim if succeeds {
    spares_all_but_ground(@ground, :yuyv, old bytes, bytes, stride)
  }

  claim if succeeds { @spares_panels_in(:yuyv, old bytes, bytes, stride) }
  claim if succeeds {
    @has_drawn_plane(:yuyv, old bytes, bytes, stride, encoding, steering_degrees)
  }

  claim if succeeds { @has_reported(result, steering_degrees) }

  @draw_packed(:yuyv, edit bytes, stride, encoding, steering_degrees)
}

// The same, for the bytes U, Y, V, Y.
pub fn Overlay.draw_uyvy(
  self,
  edit bytes: [u8],
  stride: Int,
  encoding: Encoding,
  steering_degrees: F64,
) -> List<Hidden> fails BadFrame | BadSteering {
  claim terminates
  claim succeeds == (@fits(:uyvy, bytes, stride) and Course.new(@car, steering_degrees) succeeds)
  claim if fails { bytes == old bytes }
  claim if succeeds {
    spares_all_but_ground(@ground, :uyvy, old bytes, bytes, stride)
  }

  claim if succeeds { @spares_panels_in(:uyvy, old bytes, bytes, stride) }
  claim if succeeds {
    @has_drawn_plane(:uyvy, old bytes, bytes, stride, encoding, steering_degrees)
  }

  claim if succeeds { @has_reported(result, steering_degrees) }

  @draw_packed(:uyvy, edit bytes, stride, encoding, steering_degrees)
}

fn Overlay.draw_packed(
  self,
  plane: Plane,
  edit bytes: [u8],
  stride: Int,
  encoding: Encoding,
  steering_degrees: F64,
) -> List<Hidden> {
  proved require plane is :yuyv | :uyvy

  claim terminates
  claim succeeds == (@fits(plane, bytes, stride) and Course.new(@car, steering_degrees) succeeds)
  claim if fails { bytes == old bytes }
  claim if succeeds {
    spares_all_but_ground(@ground, plane, old bytes, bytes, stride)
  }

  claim if succeeds {
    @has_drawn_plane(plane, old bytes, bytes, stride, encoding, steering_degrees)
  }

  claim if succeeds { @has_reported(result, steering_degrees) }

  check_plane(plane, @ground.width, @ground.height, bytes.size, stride)
  course = Course.new(@car, steering_degrees)
  drawing = @drawing(course, encoding)
  drawing.paint_packed(plane, edit bytes, min(stride, bytes.size))
  proof only_ground_changes(drawing, plane, old bytes, bytes, stride)
  @reporter.find_hidden(course)
}

fn Overlay.drawing(self, course: Course, encoding: Encoding) -> Drawing {
  outline = Outline.new(course, @style.bands, @style.line_width, @ground.foot, :by_index)
  Drawing {
    ground: @ground,
    strips: @strips,
    outline: outline.widened(course, @pen),
    brush: Brush.new(@camera, @style),
    palette: Palette.new(@style.bands, encoding),
  }
}

spec fn Overlay.fits(self, plane: Plane, bytes: [u8], stride: Int) -> Bool {
  is_plane_of(plane, @camera.width, @camera.height, bytes.size, stride)
}

// Each byte has been blended just once, as the marks of the pixels that share it say.
spec fn Overlay.has_drawn_plane(
  self,
  plane: Plane,
  before: [u8],
  after: [u8],
  stride: Int,
  encoding: Encoding,
  steering_degrees: F64,
) -> Bool {
  course = Course.new(@car, steering_degrees) catch _ { return false }
  outline = Outline.new(course, @style.bands, @style.line_width, @ground.foot, :by_index)
  drawing = Drawing {
    ground: @ground,
    strips: @strips,
    outline: outline.widened(course, @pen),
    brush: Brush.new(@camera, @style),
    palette: Palette.new(@style.bands, encoding),
  }

  drawing.has_drawn(plane, before, after, stride, 0)
}

// Only pixels that see the ground have changed, and so no padding has. Nor has any top byte.
spec fn Overlay.spares_all_but_ground(self, before: [u32], after: [u32], stride: Int) -> Bool {
  after.size == before.size and stride > 0 and every at, pixel in before {
    after[at] >> 24 == pixel >> 24
      and (after[at] == pixel or @ground.sees(at % stride, at / stride))
  }
}

// No pixel that's under a panel has changed.
spec fn Overlay.spares_panels(self, before: [u32], after: [u32], stride: Int) -> Bool {
  after.size == before.size and stride > 0 and every at, pixel in before {
    if is_under_panel(@ground.panels, at % stride, at / stride) { after[at] == pixel }
  }
}

// Nor has any byte of a plane that such a pixel has a share in.
spec fn Overlay.spares_panels_in(
  self,
  plane: Plane,
  before: [u8],
  after: [u8],
  stride: Int,
) -> Bool {
  after.size == before.size and stride > 0 and every at in 0..before.size, x: Int, y: Int {
    if is_under_panel(@ground.panels, x, y) and has_share(plane, at % stride, at / stride, x, y) {
      after[at] == before[at]
    }
  }
}

// Each pixel has been marked just once, as the frame's plans say for its place in the picture.
spec fn Overlay.has_drawn(
  self,
  before: [u32],
  after: [u32],
  stride: Int,
  steering_degrees: F64,
) -> Bool {
  course = Course.new(@car, steering_degrees) catch _ { return false }
  outline = Outline.new(course, @style.bands, @style.line_width, @ground.foot).widened(course, @pen)
  brush = Brush.new(@camera, @style)
  after.size == before.size and stride > 0 and every at, pixel in before {
    after[at] == painted(@ground, @strips, outline, brush, at % stride, at / stride, pixel)
  }
}

// The report has what's out of view and nothing that's far from it, provided that the vector code's
// estimates are right.
spec fn Overlay.has_reported(self, report: [Hidden], steering_degrees: F64) -> Bool {
  course = Course.new(@car, steering_degrees) catch _ { return false }
  if @reporter.estimates_are_right(course) { @reporter.is_report(course, report) }
}

// Returns the ground point that the middle of a pixel sees. There's none for the sky, the bumper,
// or a pixel that's under a panel, or outside the lens's circle or the picture.
//
// A point that's d meters from a camera h meters up is within d * d / h / 100,000 meters of the
// exact one.
pub fn Overlay.ground_at(self, x: Int, y: Int) -> GroundPoint? {
  claim (result is not none) == @ground.sees(x, y)
  claim if result is not none { 0 <= x < @camera.width and 0 <= y < @camera.height }
  claim if is_under_panel(@ground.panels, x, y) { result is none }

  // The pixel is below the horizon and clear of the bumper, and its point is within the tolerance.
  claim every ray: Vec3<F64> {
    if result is some(point) and @ground.looks_along(x, y, ray) {
      sees_point(@car, @camera.mount, ray, point)
    }
  } by {
    if result is some(point) { point_is_seen(@ground, @car, @camera, x, y, ray, point) }
  }

  @ground.at(x, y)
}

fn Overlay.wrong_size(self) -> WrongSize {
  WrongSize { width: @camera.width, height: @camera.height }
}
