// Draws a car's reversing path over the picture from its rear camera.
//
// Make an `Overlay` once for a car and its camera, and then call `mark` or `draw` for each frame.
// For a YUV frame, call `draw_nv12`, `draw_yuyv` or `draw_uyvy`.
//
// The terms that the calls' claims use are in promises.stet.

pub module

part promises

// A panic while reversing would take the driver's picture away.
must not panic

import vectors { Vec3 }
import ./core/brush { Brush }
import ./core/camera as cameras { check_camera }
import ./core/car as cars { check_car }
import ./core/coats { Palette }
import ./core/encoding as encodings
import ./core/ground as grounds { Ground, point_is_seen }
import ./core/hidden
import ./core/lens
import ./core/outline { Outline, Tagging }
import ./core/paint { paint, painted }
import ./core/panels as dashboard { are_panels_of, check_panels, is_under_panel }
import ./core/path { Course }
import ./core/pen { Pen }
import ./core/planes { check_plane, has_share, is_plane_of }
import ./core/rays { RayTable }
import ./core/report { Reporter }
import ./core/settings
import ./core/sight { sees_point }
import ./core/style as styles { check_style }
import ./core/tiles { Strip, are_strips_of, make_strips }
import ./core/video { Drawing, only_ground_changes, spares_non_ground_bytes }

pub type Car = cars.Car
pub type Camera = cameras.Camera
pub type Lens = lens.Lens
pub type Mount = cameras.Mount
pub type Side = cameras.Side
pub type Style = styles.Style
pub type Band = styles.Band
pub type Panel = dashboard.Panel
pub type GroundPoint = cars.GroundPoint
pub type Hidden = hidden.Hidden
pub type Part = hidden.Part
pub type Cause = hidden.Cause
pub type Encoding = encodings.Encoding
pub type Standard = encodings.Standard
pub type Range = encodings.Range
pub type Plane = planes.Plane
pub type PlaneSize = planes.PlaneSize
pub type BadFrame = planes.BadFrame
pub type BadSetting = settings.BadSetting
pub type BadSteering = path.BadSteering

// The pixels go row by row from the top left, and each is 0xAARRGGBB. For another order of the
// three low bytes, give the bands' colors in that order too. The top byte is never changed.
pub data Picture { width: Int, height: Int, pixels: List<u32> }

pub data Marked { picture: Picture, hidden: List<Hidden> }

// The picture isn't of the camera's size, which is given here.
pub data WrongSize { width: Int, height: Int }

pub WrongSize is Shown {
  fn text(self) -> Text {
    "the picture must be {@width} by {@height} pixels, as the camera's are"
  }
}

pub type Overlay {
  car: Car,
  camera: Camera,
  style: Style,
  ground: Ground,
  strips: List<Strip>,
  pen: Pen,
  brush: Brush,
  reporter: Reporter,
}
  claim @car.is_valid() and @camera.mount.is_drawable(@car) and @style.is_drawable()
  claim @ground.is_for(@car, @camera) and are_strips_of(@ground, @strips)
  claim identical(@brush, Brush.new(@camera, @style))
  claim @reporter.is_for(@car, @camera, @style.reach(), @ground.panels)

// Works out the ground that the pixels see, and keeps it where the lines are likely to pass.
// There can be up to 8 panels, which are never drawn on.
pub fn Overlay.new(
  car: Car,
  camera: Camera,
  take style: Style = Style {},
  panels: [Panel] = [],
) -> Overlay fails BadSetting {
  claim terminates
  claim if succeeds {
    identical(result.car, car)
      and identical(result.camera, camera)
      and identical(result.style, old style)
      and result.ground.panels == panels
  }

  claim if succeeds {
    car.is_valid() and camera.mount.is_valid(car) and result.style.is_valid()
  }

  claim if succeeds { 1 <= camera.width <= 16_384 and 1 <= camera.height <= 16_384 }
  claim if succeeds { are_panels_of(panels, camera.width, camera.height) }

  // Nothing is ever drawn from a setting that's so far out that it must be in the wrong unit.
  claim if succeeds { result.style.line_width <= 0.5 }
  claim if succeeds { result.camera.mount.height <= 10.0 }
  claim if succeeds {
    result.camera.lens.focal_x >= F64(result.camera.width) / 64.0
      and result.camera.lens.focal_y >= F64(result.camera.height) / 64.0
  }

  // A pixel that's under no panel has the ground point that it would have if there were none.
  claim every x: Int, y: Int {
    if succeeds and not is_under_panel(panels, x, y) {
      RayTable.new(camera.lens) is some(rays)
        and identical(result.ground.at(x, y), Ground.new(car, camera, rays, []).at(x, y))
    }
  }

  check_car(car)
  rays = check_camera(camera, car)
  check_style(style)
  check_panels(panels, camera.width, camera.height)
  Overlay.assemble(car, camera, rays, style, panels)
}

// Returns the picture with the path drawn on it, and the parts of the path that are out of view.
// The steering angle is the front wheels', and is positive to the driver's right.
pub fn Overlay.mark(self, take picture: Picture, steering_degrees: F64) -> Marked
    fails WrongSize | BadSteering {
  spec before = (old picture).pixels

  claim terminates
  claim succeeds
    == ((old picture).width == @camera.width
      and (old picture).height == @camera.height
      and before.size == @camera.width * @camera.height
      and Course.new(@car, steering_degrees) succeeds)
  claim if succeeds {
    result.picture.width == @camera.width
      and result.picture.height == @camera.height
      and result.picture.pixels.size == before.size
  }

  claim if succeeds {
    @has_marked_pixels(before, result.picture.pixels, @camera.width, steering_degrees)
  }

  claim if succeeds { @has_reported(result.hidden, steering_degrees) }

  if picture.width != @camera.width or picture.height != @camera.height { fail @wrong_size() }

  hidden_parts = @draw(edit picture.pixels, picture.width, steering_degrees)
  Marked { picture, hidden: hidden_parts }
}

// Does what `mark` does, in the caller's own buffer. Each row starts `stride` pixels after the one
// above it, and the padding between rows is left alone. If it fails, nothing has been drawn.
pub fn Overlay.draw(self, edit pixels: [u32], stride: Int, steering_degrees: F64) -> List<Hidden>
    fails WrongSize | BadSteering {
  claim terminates
  claim succeeds
    == (@camera.width <= pixels.size - (@camera.height - 1) * stride <= stride
      and Course.new(@car, steering_degrees) succeeds)
  claim if fails { pixels == old pixels }
  claim if succeeds {
    @has_marked_pixels(old pixels, pixels, stride, steering_degrees)
  }

  claim if succeeds { @has_reported(result, steering_degrees) }

  // The last row needn't be padded.
  last_row = i128(pixels.size) - i128(@ground.height - 1) * i128(stride)
  if not (@ground.width <= last_row <= stride) { fail @wrong_size() }

  course = Course.new(@car, steering_degrees)
  outline = @outline(course, :by_color)
  paint(@ground, @strips, outline, @brush, edit pixels, row_step(stride, pixels.size))
  @reporter.find_hidden(course)
}

// Does what `draw` does, on a plane of Y and a plane that has a U and a V for each block of 2 by 2
// pixels. The strides are in bytes, and the bands' colors are read as 0xRRGGBB. If it fails,
// neither plane has been drawn on.
pub fn Overlay.draw_nv12(
  self,
  edit y: [u8],
  y_stride: Int,
  edit uv: [u8],
  uv_stride: Int,
  encoding: Encoding,
  steering_degrees: F64,
) -> List<Hidden> fails BadFrame | BadSteering {
  claim terminates
  claim succeeds
    == (@fits(:y, y, y_stride)
      and @fits(:uv, uv, uv_stride)
      and Course.new(@car, steering_degrees) succeeds)
  claim if fails { y == old y and uv == old uv }
  claim if succeeds {
    @has_marked_plane(:y, old y, y, y_stride, encoding, steering_degrees)
      and @has_marked_plane(:uv, old uv, uv, uv_stride, encoding, steering_degrees)
  }

  claim if succeeds { @has_reported(result, steering_degrees) }

  check_plane(:y, @ground.width, @ground.height, y.size, y_stride)
  check_plane(:uv, @ground.width, @ground.height, uv.size, uv_stride)
  course = Course.new(@car, steering_degrees)
  drawing = @drawing(course, encoding)
  drawing.paint_nv12(edit y, row_step(y_stride, y.size), edit uv, row_step(uv_stride, uv.size))

  // In each plane, a byte only has a weight if every pixel that shares it is ground.
  proof only_ground_changes(drawing, :y, old y, y, y_stride)
  proof only_ground_changes(drawing, :uv, old uv, uv, uv_stride)
  @reporter.find_hidden(course)
}

// The same, on one plane that has the bytes Y, U, Y, V for each two pixels of a row.
pub fn Overlay.draw_yuyv(
  self,
  edit bytes: [u8],
  stride: Int,
  encoding: Encoding,
  steering_degrees: F64,
) -> List<Hidden> fails BadFrame | BadSteering {
  claim terminates
  claim succeeds == (@fits(:yuyv, bytes, stride) and Course.new(@car, steering_degrees) succeeds)
  claim if fails { bytes == old bytes }
  claim if succeeds {
    @has_marked_plane(:yuyv, old bytes, bytes, stride, encoding, steering_degrees)
      and @has_reported(result, steering_degrees)
  }

  @draw_packed(:yuyv, edit bytes, stride, encoding, steering_degrees)
}

// The same, for the bytes U, Y, V, Y.
pub fn Overlay.draw_uyvy(
  self,
  edit bytes: [u8],
  stride: Int,
  encoding: Encoding,
  steering_degrees: F64,
) -> List<Hidden> fails BadFrame | BadSteering {
  claim terminates
  claim succeeds == (@fits(:uyvy, bytes, stride) and Course.new(@car, steering_degrees) succeeds)
  claim if fails { bytes == old bytes }
  claim if succeeds {
    @has_marked_plane(:uyvy, old bytes, bytes, stride, encoding, steering_degrees)
      and @has_reported(result, steering_degrees)
  }

  @draw_packed(:uyvy, edit bytes, stride, encoding, steering_degrees)
}

// Returns the ground point that the middle of a pixel sees. There's none for the sky, the bumper,
// or a pixel that's under a panel, or outside the lens's circle or the picture.
//
// A point that's d meters from a camera h meters up is within d * d / h / 100,000 meters of the
// exact one.
pub fn Overlay.ground_at(self, x: Int, y: Int) -> GroundPoint? {
  claim (result is not none) == @ground.sees(x, y)
  claim if result is not none { 0 <= x < @camera.width and 0 <= y < @camera.height }
  claim if is_under_panel(@ground.panels, x, y) { result is none }

  // The pixel is below the horizon and clear of the bumper, and its point is within the tolerance.
  claim every ray: Vec3<F64> {
    if result is some(point) and @ground.looks_along(x, y, ray) {
      sees_point(@car, @camera.mount, ray, point)
    }
  } by {
    if result is some(point) { point_is_seen(@ground, @car, @camera, x, y, ray, point) }
  }

  @ground.at(x, y)
}

// The settings must have passed their checks.
fn Overlay.assemble(
  car: Car,
  camera: Camera,
  take rays: RayTable,
  take style: Style,
  panels: [Panel],
) -> Overlay {
  proved require car.is_valid(), camera.mount.is_drawable(car), style.is_drawable()
  proved require Side.of(camera.width) is not none, Side.of(camera.height) is not none

  ground = Ground.new(car, camera, rays, panels)
  strips = make_strips(ground, car, style)
  pen = Pen.new(car, camera, ground, style.line_width)
  reporter = Reporter.new(car, camera, style.reach(), panels)
  brush = Brush.new(camera, style)
  Overlay { car, camera, style, ground, strips, pen, brush, reporter }
}

fn Overlay.draw_packed(
  self,
  plane: Plane,
  edit bytes: [u8],
  stride: Int,
  encoding: Encoding,
  steering_degrees: F64,
) -> List<Hidden> {
  proved require plane is :yuyv | :uyvy

  check_plane(plane, @ground.width, @ground.height, bytes.size, stride)
  course = Course.new(@car, steering_degrees)
  drawing = @drawing(course, encoding)
  drawing.paint_packed(plane, edit bytes, row_step(stride, bytes.size))
  proof only_ground_changes(drawing, plane, old bytes, bytes, stride)
  @reporter.find_hidden(course)
}

fn Overlay.outline(self, course: Course, tagging: Tagging) -> Outline {
  Outline.new(course, @style.bands, @style.line_width, @ground.foot, tagging).widened(course, @pen)
}

// For a YUV frame.
fn Overlay.drawing(self, course: Course, encoding: Encoding) -> Drawing {
  Drawing {
    ground: @ground,
    strips: @strips,
    outline: @outline(course, :by_index),
    brush: @brush,
    palette: Palette.new(@style.bands, encoding),
  }
}

// A buffer of one row can come with any stride, which is never used. It's cut down to the buffer's
// size so that nothing overflows. No other buffer is accepted with a stride that's so long.
inline fn row_step(stride: Int, buffer_size: Size) -> Int { min(stride, buffer_size) }

fn Overlay.wrong_size(self) -> WrongSize {
  WrongSize { width: @camera.width, height: @camera.height }
}
