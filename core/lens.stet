// The lens curve, which says how far from the picture's center each ray lands.
//
// Here an angle is in radians from the lens's axis, and a radius is in focal lengths.

import math { pi }
import vectors { Vec2, vec2 }
import ./settings { BadSetting, check_finite, check_range }

// The Kannala-Brandt model, whose numbers OpenCV's fisheye calibration gives. A ray at the angle a
// lands at the radius a * (1 + k1 a^2 + k2 a^4 + k3 a^6 + k4 a^8).
pub data Lens {
  focal_x: F64,  // In pixels.
  focal_y: F64,
  center_x: F64,  // Where the axis meets the picture. The middle of its top left pixel is (0, 0).
  center_y: F64,
  curve: [F64; 4] = [0.0; 4],  // k1 to k4.
  field_of_view_degrees: F64,  // Across the lens's whole circle. Nothing is seen outside it.
}

// Where the curve is nearly flat, a rounding error in a radius becomes a large one in its angle.
// This is the most that radius / slope may be, which keeps that well inside the ground's tolerance.
const max_flatness = 10.0
const curve_samples = 1024

// If a side of the picture spans more than this, its focal length is most likely in millimeters.
const max_focal_lengths_per_side = 64.0

// The width and the height are the picture's.
pub fn check_lens(lens: Lens, width: Int, height: Int) {
  check_focal_length("lens.focal_x", lens.focal_x, "width", width)
  check_focal_length("lens.focal_y", lens.focal_y, "height", height)
  check_finite("lens.center_x", lens.center_x)
  check_finite("lens.center_y", lens.center_y)
  check_range("lens.field_of_view_degrees", lens.field_of_view_degrees, 1.0, 360.0)

  for i in 1..=curve_samples {
    angle = lens.widest_angle() * F64(i) / F64(curve_samples)
    radius = lens.radius_at(angle)
    if not (radius.is_finite() and 0.0 < radius <= max_flatness * lens.slope_at(angle)) {
      fail BadSetting { name: "lens.curve", rule: "rising all the way across the field of view" }
    }
  }
}

fn check_focal_length(name: Str, pixels: F64, side_name: Str, side: Int) {
  check_finite(name, pixels)
  least = F64(side) / max_focal_lengths_per_side
  if pixels < least {
    share = "1/{max_focal_lengths_per_side} of the picture's {side_name}"
    fail BadSetting { name, rule: "at least {least} pixels, which is {share}" }
  }
}

internal fn Lens.focal(self) -> Vec2<F64> { vec2(@focal_x, @focal_y) }
internal fn Lens.center(self) -> Vec2<F64> { vec2(@center_x, @center_y) }

internal fn Lens.widest_angle(self) -> F64 { (@field_of_view_degrees / 2.0).to_radians() }

// At the center, in the direction where pixels are finest.
internal fn Lens.radians_per_pixel(self) -> F64 { 1.0 / max(@focal_x, @focal_y) }

internal fn Lens.radius_at(self, angle: F64) -> F64 {
  k = @curve
  square = angle * angle
  angle * (1.0 + square * (k[0] + square * (k[1] + square * (k[2] + square * k[3]))))
}

// Past the field of view the curve may fold back into the picture, so this goes straight on
// instead.
internal fn Lens.extended_radius_at(self, angle: F64) -> F64 {
  rim = @widest_angle()
  if angle <= rim { @radius_at(angle) } else { @radius_at(rim) + @slope_at(rim) * (angle - rim) }
}

fn Lens.slope_at(self, angle: F64) -> F64 {
  k = @curve
  square = angle * angle
  higher = 5.0 * k[1] + square * (7.0 * k[2] + square * 9.0 * k[3])
  1.0 + square * (3.0 * k[0] + square * higher)
}

// The curve is no steeper than this anywhere in the field of view.
internal fn Lens.slope_limit(self) -> F64 {
  var steepest = self
  for edit k in steepest.curve { k = k.abs() }
  steepest.slope_at(@widest_angle())
}

// As a ray turns in a plane, its spot moves through the picture. Returns limits on that spot's
// first and second derivatives, for as long as the ray is within this angle of the axis.
internal fn Lens.motion_limits(self, angle: F64) -> (F64, F64) {
  // With no curve, they're at most this and its square. It has no limit straight behind the lens,
  // where a ray has no one spot, so the last millionth of a radian is left out.
  widest = angle.clamp(1e-6, pi - 1e-6)
  stretch = widest / widest.sin()

  // The curve's own derivatives are at most what they'd be if none of its terms were negative.
  seen = min(widest, @widest_angle())
  var slope = 1.0, bend = 0.0, odd_power = seen
  for i, k in @curve {
    degree = F64(2 * i + 3)
    slope += k.abs() * degree * odd_power * seen
    bend += k.abs() * degree * (degree - 1.0) * odd_power
    odd_power *= seen * seen
  }

  (slope * stretch, (slope + bend) * stretch * stretch)
}

// Undoes `radius_at`, for a radius inside the lens's circle. Bisection works on any rising curve.
internal fn Lens.angle_at(self, radius: F64) -> F64 {
  var low = 0.0, high = @widest_angle()
  for _ in 0..48 {
    middle = (low + high) / 2.0
    if @radius_at(middle) < radius { low = middle } else { high = middle }
  }

  (low + high) / 2.0
}
