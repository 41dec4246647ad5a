import vectors { vec2 }
import /tests/samples { between }

const fisheye = Lens {
  focal_x: 100.0,
  focal_y: 100.0,
  center_x: 160.0,
  center_y: 90.0,
  curve: [-0.04, 0.002, -0.0003, 0.00001],
  field_of_view_degrees: 190.0,
}

test "the curve follows the Kannala-Brandt formula" {
  lens = Lens { ..fisheye, curve: [1.0, 10.0, 100.0, 1000.0] }
  expect lens.radius_at(2.0) == 2.0 + 8.0 + 320.0 + 12_800.0 + 512_000.0
  expect lens.slope_at(2.0) == 1.0 + 12.0 + 800.0 + 44_800.0 + 2_304_000.0
}

test "an angle is found again from its radius" (share: u16) {
  angle = fisheye.widest_angle() * F64(share) / 65_535.0
  expect fisheye.angle_at(fisheye.radius_at(angle)).is_near(angle, 1e-12)
}

test "a turning ray's spot stays within the limits on its motion" (_seed: u32) {
  curve = [between(-0.05, 0.3), between(-0.01, 0.1), between(-0.001, 0.01), between(0.0, 0.001)]
  lens = Lens { ..fisheye, curve, field_of_view_degrees: between(20.0, 360.0) }
  check_lens(lens, 320, 180) catch _ { return }

  // The ray's plane is tilted from the axis, and it's seen at three turns that are a step apart.
  (tilt, middle, step) = (between(0.01, 1.57), between(0.0, 3.1), 1e-4)
  rays = [middle - step, middle, middle + step].map(turn => {
    off_axis = vec2(turn.sin(), turn.cos() * tilt.sin())
    (off_axis, off_axis.length().atan2(turn.cos() * tilt.cos()))
  })

  spots = rays.map(((off, angle)) => off.scale(lens.extended_radius_at(angle) / off.length()))
  (speed, bend) = lens.motion_limits(rays[1].1 + step)
  expect (spots[2] - spots[0]).length() <= speed * 2.0 * step
  expect (spots[0] + spots[2] - spots[1].scale(2.0)).length() <= bend * step * step
}

test "a curve that folds back is refused, unless the fold is outside the field of view" {
  folded = Lens { ..fisheye, curve: [-0.2, 0.0, 0.0, 0.0] }
  expect check_lens(folded, 320, 180) fails BadSetting { name: "lens.curve", .. }
  expect check_lens(Lens { ..folded, field_of_view_degrees: 120.0 }, 320, 180) succeeds
}

test "a curve that nearly flattens inside the field of view is refused" {
  lens = Lens { ..fisheye, curve: [-0.1118, 0.0, 0.0, 0.0], field_of_view_degrees: 185.0 }
  expect check_lens(lens, 320, 180) succeeds
  expect check_lens(Lens { ..lens, field_of_view_degrees: 187.0 }, 320, 180) fails BadSetting {
    name: "lens.curve",
    ..,
  }
}

test "a number that isn't finite is refused" {
  bad = each(F64.nan(), F64.infinity(), -F64.infinity())
  lens = each(
    Lens { ..fisheye, focal_x: bad },
    Lens { ..fisheye, focal_y: bad },
    Lens { ..fisheye, center_x: bad },
    Lens { ..fisheye, center_y: bad },
    Lens { ..fisheye, curve: [0.0, 0.0, bad, 0.0] },
    Lens { ..fisheye, field_of_view_degrees: bad },
  )

  expect check_lens(lens, 320, 180) fails BadSetting { .. }
}

test "a refusal names the setting" {
  check_lens(Lens { ..fisheye, focal_y: 0.0 }, 320, 180) catch e {
    expect "{e}"
      == "lens.focal_y must be at least 2.8125 pixels, which is 1/64 of the picture's height"
    return
  }

  expect false
}
