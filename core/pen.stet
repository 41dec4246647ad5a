// Follows the lines through the picture, wherever they may be too thin to show.
//
// A line's width is measured on the ground, so a far one can fall between two rows of pixels. Near
// the horizon, one pixel's ground says little about the next one's, so this starts from the line.

import vectors { Vec2, vec2 }
import ./camera { Axes, Camera }
import ./car { Car, GroundPoint }
import ./ground { Ground }
import ./path { Course }
import ./strokes { Strokes, reach }

// A line is cut into pieces, and each half of a piece becomes a stroke. These limits on a half keep
// it from bending in ways that the piece's ends and middle don't show.
const max_angle = 0.125         // In radians, as seen from the camera.
const max_stroke_length = 48.0  // In pixels.

// How many pixels a piece's middle may be from halfway between its ends. Its two strokes stray from
// the line by about a quarter of that.
const max_bend = 0.2

// A piece that's this short and still can't be drawn is left out. It's the rays' own tolerance, so
// that only happens with a lens that's too extreme for its ground points to place a line either.
const min_angle = 1e-5

// Positions along a line go from 0 to this.
const line_end = 1 << 40

pub type Pen {
  camera: Camera,
  axes: Axes,
  foot: GroundPoint,
  ample_range: F64,  // A line that's closer than this to the foot is wide enough as it is.
}

pub fn Pen.new(car: Car, camera: Camera, ground: Ground, line_width: F64) -> Pen {
  // A line's middle leaves a square of four pixels within 0.5 of one of them. That one is half
  // covered if it's also halfway in from where the edge fades, which takes this many radians.
  needed = 0.51 * ground.pixel_angle + 0.52 * camera.lens.radians_per_pixel()

  // A bar that's shorter than it's wide might never leave the square.
  half_line = min(line_width, car.width) / 2.0

  // This undoes `meters_per_radian`, for the ground at the line's far edge.
  height = camera.mount.height
  range = (height * max(half_line / needed - height, 0.0)).sqrt()
  Pen { camera, axes: camera.axes(), foot: ground.foot, ample_range: range - half_line }
}

// Adds the strokes for the bar that's `travel` meters along the path.
pub fn Pen.follow_bar(self, course: Course, travel: F64, station: u32, edit strokes: Strokes) {
  pose = course.pose_after(travel)
  @follow(station, edit strokes, share => pose.along_bumper((share - 0.5) * course.car.width))
}

// Adds the strokes for both corners' arcs between two distances, up to a quarter turn apart.
pub fn Pen.follow_arcs(
  self,
  course: Course,
  from: F64,
  to: F64,
  station: u32,
  edit strokes: Strokes,
) {
  for offset in [-course.car.width / 2.0, course.car.width / 2.0] {
    @follow(station, edit strokes, share => {
      course.pose_after(from + (to - from) * share).along_bumper(offset)
    })
  }
}

// `point_at` gives the point that's some share of the way along a line's middle.
fn Pen.follow(self, station: u32, edit strokes: Strokes, point_at: fn(F64) -> GroundPoint) {
  var done = 0, step = line_end, start = point_at(0.0)
  while done < line_end {
    decreases (line_end - done, step)

    next = min(done + step, line_end)
    (from, to) = (F64(done) / F64(line_end), F64(next) / F64(line_end))
    end = point_at(to)
    match @judge(start, point_at((from + to) / 2.0), end) {
      :too_long if step > 1 => {
        step /= 2
        continue
      }
      :straight(a, b, c) => {
        strokes.add(a, b, station)
        strokes.add(b, c, station)
      }
      :too_long | :left_out => {}
    }

    // The step grows slowly, since each piece that turns out too long is wasted work.
    (done, start, step) = (next, end, min(step + step / 4 + 1, line_end))
  }
}

type Piece = straight(Vec2<F64>, Vec2<F64>, Vec2<F64>) | too_long | left_out

fn Pen.judge(self, start: GroundPoint, middle: GroundPoint, end: GroundPoint) -> Piece {
  extent = max(middle.distance_to(start), middle.distance_to(end))
  range = middle.distance_to(@foot)
  if range + extent < @ample_range { return :left_out }

  angle = extent / vec2(range, @camera.mount.height).length()
  if angle > max_angle { return :too_long }

  (a, b, c) = (@place(start), @place(middle), @place(end))
  length = max((a - b).max_abs_component(), (c - b).max_abs_component())

  // No point of the piece is farther from its middle than twice that.
  corner = vec2(F64(@camera.width) - 1.0, F64(@camera.height) - 1.0)
  outside = max(max(-b.x, b.x - corner.x), max(-b.y, b.y - corner.y))
  if not (outside - 2.0 * length <= F64(reach)) { return :left_out }

  bend = (a.mix(c, 0.5) - b).length()
  if length <= max_stroke_length and bend <= max_bend { return :straight(a, b, c) }
  if angle > min_angle { :too_long } else { :left_out }
}

fn Pen.place(self, point: GroundPoint) -> Vec2<F64> {
  (found, _) = @camera.place(@axes, point)
  vec2(found.x, found.y)
}
