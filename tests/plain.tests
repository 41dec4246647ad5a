// The plain calculations that the package is compared with. They work in F64, a pixel at a time,
// and call none of the package's code.

import math { tau }
import /core/camera { Camera }
import /core/car { Car, GroundPoint }
import /core/encoding { Encoding }
import /core/lens { Lens }
import /core/panels { Panel }
import /core/style { Band }

pub type Seen = ground(GroundPoint) | sky | bumper | nothing

fn turn(a: F64, b: F64, degrees: F64) -> (F64, F64) {
  angle = degrees.to_radians()
  (a * angle.cos() - b * angle.sin(), a * angle.sin() + b * angle.cos())
}

fn lens_radius(lens: Lens, angle: F64) -> F64 {
  var radius = angle
  for i, k in lens.curve { radius += k * angle.powi(2 * i + 3) }
  radius
}

// Returns the ray through a point of the picture, as (right, behind, up).
pub fn ray_through(camera: Camera, x: F64, y: F64) -> (F64, F64, F64)? {
  lens = camera.lens
  u = (x - lens.center_x) / lens.focal_x * if camera.is_mirrored { -1.0 } else { 1.0 }
  v = (y - lens.center_y) / lens.focal_y
  radius = u.hypot(v)

  var angle = 0.0, step = lens.field_of_view_degrees.to_radians() / 2.0
  if radius > lens_radius(lens, step) { return none }
  while step > 1e-11 {
    step /= 2.0
    if lens_radius(lens, angle + step) <= radius { angle += step }
  }

  around = v.atan2(u) + camera.mount.roll_degrees.to_radians()
  left = angle.sin() * around.cos()
  (ahead, down) = turn(angle.cos(), angle.sin() * around.sin(), camera.mount.pitch_degrees)
  (behind, right) = turn(ahead, -left, camera.mount.yaw_degrees)
  (right, behind, -down)
}

// Whether the line from the camera to the point goes through the bumper's box.
pub fn is_behind_bumper(car: Car, camera: Camera, point: GroundPoint) -> Bool {
  mount = camera.mount
  slabs = [
    (mount.right, point.right, -car.width / 2.0, car.width / 2.0),
    (mount.behind, point.behind, -F64.infinity(), 0.0),
    (mount.height, 0.0, 0.0, car.bumper_height),
  ]

  var first = 0.0, last = 1.0
  for (from, to, low, high) in slabs {
    if from == to and not (low < from < high) { return false }
    if from == to { continue }
    (a, b) = ((low - from) / (to - from), (high - from) / (to - from))
    (first, last) = (max(first, min(a, b)), min(last, max(a, b)))
  }

  first < last
}

pub fn seen_at(car: Car, camera: Camera, x: F64, y: F64) -> Seen {
  (right, behind, up) = ray_through(camera, x, y) else return :nothing
  if up >= 0.0 { return :sky }

  mount = camera.mount
  point = GroundPoint {
    right: mount.right + right * mount.height / -up,
    behind: mount.behind + behind * mount.height / -up,
  }

  if is_behind_bumper(car, camera, point) { :bumper } else { :ground(point) }
}

pub fn is_covered(panels: [Panel], x: Int, y: Int) -> Bool {
  panels.any(p => p.left <= x <= p.left + p.width - 1 and p.top <= y <= p.top + p.height - 1)
}

pub fn distance(a: GroundPoint, b: GroundPoint) -> F64 {
  (a.right - b.right).hypot(a.behind - b.behind)
}

// The square of the distance from the camera to the point, over the camera's height.
pub fn slant(camera: Camera, point: GroundPoint) -> F64 {
  mount = camera.mount
  along = distance(point, GroundPoint { right: mount.right, behind: mount.behind })
  along.hypot(mount.height).powi(2) / mount.height
}

// Where the point that's `offset` to the right of the bumper's middle is after some travel. The car
// is turned about the point where its axles' lines meet.
pub fn bumper_point(car: Car, steering: F64, offset: F64, travel: F64) -> GroundPoint {
  if steering.abs() < 1e-6 { return GroundPoint { right: offset, behind: travel } }

  radius = car.wheelbase / steering.to_radians().tan()
  (right, behind) = turn(offset - radius, car.rear_overhang, -(travel / radius).to_degrees())
  GroundPoint { right: right + radius, behind: behind - car.rear_overhang }
}

// Where a point falls, even if it's past the picture's edge or outside the lens's circle.
pub data Spot { x: F64, y: F64, is_in_circle: Bool }

pub fn spot_of(camera: Camera, point: GroundPoint) -> Spot {
  Camera { lens, mount, .. } = camera
  (level, right) = turn(point.behind - mount.behind, point.right - mount.right, -mount.yaw_degrees)
  (ahead, down) = turn(level, mount.height, -mount.pitch_degrees)
  angle = right.hypot(down).atan2(ahead)
  around = down.atan2(-right) - mount.roll_degrees.to_radians()
  u = lens_radius(lens, angle) * around.cos() * if camera.is_mirrored { -1.0 } else { 1.0 }
  v = lens_radius(lens, angle) * around.sin()
  Spot {
    x: lens.center_x + lens.focal_x * u,
    y: lens.center_y + lens.focal_y * v,
    is_in_circle: angle.to_degrees() <= lens.field_of_view_degrees / 2.0,
  }
}

// Whether the point is inside the lens's circle and the picture, whatever is in the way.
pub fn is_in_picture(camera: Camera, point: GroundPoint) -> Bool {
  spot = spot_of(camera, point)
  spot.is_in_circle
    and 0.0 <= spot.x + 0.5 <= F64(camera.width)
    and 0.0 <= spot.y + 0.5 <= F64(camera.height)
}

fn distance_to_bar(car: Car, steering: F64, travel: F64, point: GroundPoint) -> F64 {
  a = bumper_point(car, steering, -car.width / 2.0, travel)
  b = bumper_point(car, steering, car.width / 2.0, travel)
  (dx, dy) = (b.right - a.right, b.behind - a.behind)
  share = ((point.right - a.right) * dx + (point.behind - a.behind) * dy) / car.width.powi(2)
  distance(point, bumper_point(car, steering, (share.clamp(0.0, 1.0) - 0.5) * car.width, travel))
}

// The first travel, from `start` on, at which a point of the bumper is level with the ground point.
fn travel_to(car: Car, steering: F64, offset: F64, start: F64, point: GroundPoint) -> F64 {
  if steering.abs() < 1e-6 {
    return if point.behind >= start { point.behind } else { F64.infinity() }
  }

  radius = car.wheelbase / steering.to_radians().tan()
  from = bumper_point(car, steering, offset, start)
  start + (bearing(car, radius, point) - bearing(car, radius, from)).floor_mod(tau) * radius.abs()
}

// The angle around the turn's center, from the rear axle.
fn bearing(car: Car, radius: F64, point: GroundPoint) -> F64 {
  (point.behind + car.rear_overhang).atan2((radius - point.right) * radius.sign())
}

// Whether some point of the bumper rolls over the ground point, between two distances.
pub fn is_swept(car: Car, steering: F64, from: F64, to: F64, point: GroundPoint) -> Bool {
  var offset = point.right
  if steering.abs() >= 1e-6 {
    radius = car.wheelbase / steering.to_radians().tan()
    from_center = (point.right - radius).hypot(point.behind + car.rear_overhang)
    if from_center < car.rear_overhang { return false }
    offset = radius - radius.sign() * (from_center.powi(2) - car.rear_overhang.powi(2)).sqrt()
  }

  offset.abs() <= car.width / 2.0 and travel_to(car, steering, offset, from, point) <= to
}

// The distance to the closest of a band's two arcs and two bars.
pub fn line_distance(car: Car, steering: F64, from: F64, to: F64, point: GroundPoint) -> F64 {
  var closest =
    min(distance_to_bar(car, steering, from, point), distance_to_bar(car, steering, to, point))
  for offset in [-car.width / 2.0, car.width / 2.0] {
    travel = travel_to(car, steering, offset, from, point)
    if travel <= to {
      closest = min(closest, distance(point, bumper_point(car, steering, offset, travel)))
    }
  }

  closest
}

// A point on the middle of one of a band's lines.
pub data Dot { band: Int, spot: Spot }

// Returns dots along the middle of every line, at most a quarter of a pixel apart, wherever it's
// within 4 pixels of the picture. A bar that two bands share is the nearer one's.
pub fn middles(car: Car, camera: Camera, steering: F64, bands: [Band]) -> List<Dot> {
  var dots = List<Dot>(), from = 0.0
  for band, Band { until, .. } in bands {
    var spots = List<Spot>()
    for travel in [0.0, until][min(band, 1)..] {
      follow(camera, edit spots, share => {
        bumper_point(car, steering, (share - 0.5) * car.width, travel)
      })
    }

    for offset in [-car.width / 2.0, car.width / 2.0] {
      follow(camera, edit spots, share => {
        bumper_point(car, steering, offset, from + (until - from) * share)
      })
    }

    dots.append(spots.map(spot => Dot { band, spot }))
    from = until
  }

  dots
}

// Walks along a line, from a share of 0 to 1. Its steps are longer far outside the picture.
fn follow(camera: Camera, edit spots: List<Spot>, point_at: fn(F64) -> GroundPoint) {
  var share = 0.0, step = 1e-3, spot = spot_of(camera, point_at(0.0))
  loop {
    (right, bottom) = (F64(camera.width - 1), F64(camera.height - 1))
    outside = max(max(-spot.x, spot.x - right), max(-spot.y, spot.y - bottom))
    if outside <= 4.0 { spots.push(spot) }
    if share == 1.0 { return }

    allowed = max(0.25, (outside - 4.0) / 4.0)
    loop {
      next = spot_of(camera, point_at(min(share + step, 1.0)))
      moved = (next.x - spot.x).hypot(next.y - spot.y)
      if moved <= allowed or step < 1e-12 {
        (share, spot) = (min(share + step, 1.0), next)
        if moved < allowed / 2.0 { step = min(step * 1.5, 0.02) }
        break
      }

      step /= 2.0
    }
  }
}

// A color's Y, U and V, by the standards' own formulas.
pub fn yuv_of(color: u32, encoding: Encoding) -> [u8; 3] {
  bytes = color.le_bytes()
  (blue, green, red) = (F64(bytes[0]) / 255.0, F64(bytes[1]) / 255.0, F64(bytes[2]) / 255.0)
  (y, u_scale, v_scale) = match encoding.standard {
    :bt601 => (0.299 * red + 0.587 * green + 0.114 * blue, 1.772, 1.402)
    :bt709 => (0.2126 * red + 0.7152 * green + 0.0722 * blue, 1.8556, 1.5748)
  }

  (u, v) = ((blue - y) / u_scale, (red - y) / v_scale)
  exact = match encoding.range {
    :limited => [16.0 + 219.0 * y, 128.0 + 224.0 * u, 128.0 + 224.0 * v]
    :full => [255.0 * y, 128.0 + 255.0 * u, 128.0 + 255.0 * v]
  }

  [nearest_byte(exact[0]), nearest_byte(exact[1]), nearest_byte(exact[2])]
}

// The nudge keeps a half from falling short by a float's error.
fn nearest_byte(sample: F64) -> u8 { u8((sample + 1e-9).round().to_int_clamped(0, 255)) }
