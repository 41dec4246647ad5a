// A table that undoes the lens curve, so that vector code needs no search and no trigonometry.

import ./lens { Lens }

// The pixel that's (u, v) focal lengths from the center looks along the unit vector
// (u * spread, v * spread, depth). The entries are evenly spaced by radius, from the center to the
// lens's circle, and a ray between two of them is interpolated.
pub data RayTable {
  spreads: List<F32>,
  depths: List<F32>,
  max_radius: F32,
  steps_per_radius: F32,
  max_turn: F32,  // The most that a ray moves, for each focal length that its pixel does.
} where 2 <= spreads.size <= max_steps + 1 and depths.size == spreads.size

// In radians. It's a tenth of the ground's tolerance, which leaves the rest for rounding.
const max_interpolation_error = 1e-6

// As a share of the lens's radius. It's over the rounding in a pixel's radius, so a pixel outside
// the circle is never taken to be inside it.
const rim_margin = 5e-7

const min_steps = 1 << 10
pub const max_steps = 1 << 16

// Doubles the table's size until it's fine enough, and returns none if the curve is too steep for
// the largest. The lens must have passed `check_lens`.
pub fn RayTable.new(lens: Lens) -> RayTable? {
  var steps = min_steps
  while steps <= max_steps {
    decreases max_steps - steps

    if table_with(lens, steps) is some(found) { return found }
    steps *= 2
  }

  none
}

// Returns none if interpolation strays too far, halfway between any two entries.
fn table_with(lens: Lens, steps: Int) -> RayTable? {
  require 1 <= steps <= max_steps

  max_radius = lens.radius_at(lens.widest_angle())
  step = max_radius / F64(steps)
  var spreads: List<F32> = [1.0], depths: List<F32> = [1.0], before = (1.0, 1.0)
  var max_turn = 1.0
  for i in 1..=steps {
    middle_radius = (F64(i) - 0.5) * step
    middle = ray_at(lens, middle_radius)
    after = ray_at(lens, F64(i) * step)
    spread_error = ((before.0 + after.0) / 2.0 - middle.0) * middle_radius
    depth_error = (before.1 + after.1) / 2.0 - middle.1
    if not (spread_error.hypot(depth_error) <= max_interpolation_error) { return none }

    // A ray moves by its spread as the pixel goes around the center, and by this as it goes
    // outward.
    outward = (after.0 * F64(i) - before.0 * F64(i - 1)).hypot((after.1 - before.1) / step)
    max_turn = max(max_turn, max(after.0, outward))

    spreads.push(F32(after.0))
    depths.push(F32(after.1))
    before = after
  }

  RayTable {
    spreads,
    depths,
    max_radius: F32(max_radius * (1.0 - rim_margin)),
    steps_per_radius: F32(1.0 / step),
    max_turn: F32(max_turn),
  }
}

// Returns the spread and the depth.
fn ray_at(lens: Lens, radius: F64) -> (F64, F64) {
  angle = lens.angle_at(radius)
  (angle.sin() / radius, angle.cos())
}
