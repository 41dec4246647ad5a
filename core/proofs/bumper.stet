// Proves that `Bumper.hides` misses no ray that meets the bumper.

part of bumper

// (right, behind) is an F32 point that's within `slack` of the exact one, with a little to spare
// for rounding.
pub proof fn hides_what_it_meets(
  car: Car,
  mount: Mount,
  exact_right: F64,
  exact_behind: F64,
  share: F64,
  right: F32,
  behind: F32,
  slack: F32,
) {
  require car.is_valid(),
    mount.is_drawable(car),
    meets_bumper(car, mount, exact_right, exact_behind, share)
  require exact_right.abs() <= 1e7,
    exact_behind.abs() <= 1e7,
    right.abs() <= 2e7,
    behind.abs() <= 2e7,
    1e-9 <= slack <= 1e12
  require (F64(right) - exact_right).abs() <= 0.91 * F64(slack),
    exact_right.abs() <= 7.2e4 * F64(slack)
  require (F64(behind) - exact_behind).abs() <= 0.91 * F64(slack),
    exact_behind.abs() <= 7.2e4 * F64(slack)
  claim Bumper.new(car, mount).hides(right, behind, slack)

  bumper = Bumper.new(car, mount)
  to_side = if right > 0.0 { bumper.to_right } else { bumper.to_left }
  (sideways, backward) = (right.abs() - slack, behind - slack)
  enters = bumper.above_share
  leaves: F32 = if sideways > to_side { to_side / sideways } else { 1.0 }

  prove 0.0 <= enters <= 1.0 and F64(enters) <= share * (1.0 + 1e-7)
  prove is_under(share * exact_behind, bumper.to_rear)
  less_slack(exact_behind, behind, slack)
  inside_width(car, mount, share * exact_right)
  if sideways > to_side {
    clear_of_zero(exact_right, right, slack, to_side)
    prove is_under(share * exact_right.abs(), to_side) by { cases right > 0.0 }
    less_slack(exact_right.abs(), right.abs(), slack)
    leaves_later(share, exact_right.abs(), sideways, to_side)
    prove share <= F64(leaves) <= 1.01 and enters <= leaves
  } else {
    prove share <= F64(leaves) <= 1.01 and enters <= leaves
  }

  ahead_of_rear(share, exact_behind, enters, leaves, backward, bumper.to_rear)
}

// Whether a distance is under a limit that was rounded to an F32, by most of a micron.
spec fn is_under(distance: F64, limit: F32) -> Bool {
  limit.abs() <= 101.0 and distance < F64(limit) + 1e-7 * F64(limit).abs() - 0.9e-6
}

spec fn is_short_of(rough: F32, exact: F64) -> Bool {
  exact.abs() <= 1e7 and rough.abs() <= 2e12 and F64(rough) <= exact - 1e-6 * exact.abs()
}

proof fn inside_width(car: Car, mount: Mount, across: F64) {
  spec bumper = Bumper.new(car, mount)

  require car.is_valid(), mount.is_drawable(car), across.abs() <= 2e7
  require (mount.right + across).abs() < car.width / 2.0 - 1e-6

  claim is_under(across, bumper.to_right) and is_under(-across, bumper.to_left)
  claim bumper.to_right >= -1e-12 and bumper.to_left >= -1e-12

  prove -(car.width / 2.0 - 1e-6) < mount.right + across < car.width / 2.0 - 1e-6
  prove across.abs() <= 101.0
  prove across < car.width / 2.0 - mount.right - 0.99e-6
  prove -across < car.width / 2.0 + mount.right - 0.99e-6
  stays_under(across, car.width / 2.0 - mount.right)
  stays_under(-across, car.width / 2.0 + mount.right)
}

proof fn stays_under(distance: F64, limit: F64) {
  require distance.abs() <= 101.0, limit.abs() <= 100.5, distance < limit - 0.99e-6
  claim is_under(distance, F32(limit))
}

proof fn clear_of_zero(exact: F64, rough: F32, slack: F32, to_side: F32) {
  require exact.abs() <= 1e7, rough.abs() <= 2e7, 1e-9 <= slack <= 1e12
  require (F64(rough) - exact).abs() <= 0.91 * F64(slack), -1e-12 <= to_side < rough.abs() - slack
  claim (rough > 0.0) == (exact > 0.0)
  claim (F64(rough.abs()) - exact.abs()).abs() <= 0.915 * F64(slack)
}

proof fn less_slack(exact: F64, rough: F32, slack: F32) {
  require exact.abs() <= 1e7, rough.abs() <= 2e7, 1e-9 <= slack <= 1e12
  require (F64(rough) - exact).abs() <= 0.915 * F64(slack), exact.abs() <= 7.3e4 * F64(slack)
  claim is_short_of(rough - slack, exact)

  prove F64(rough - slack) <= exact - 0.078 * F64(slack) by {
    cases exact >= 0.0, rough - slack >= 0.0
  }
}

proof fn leaves_later(share: F64, exact: F64, sideways: F32, to_side: F32) {
  require 0.0 <= share <= 1.0, to_side < sideways, exact >= 0.0
  require is_under(share * exact, to_side), is_short_of(sideways, exact)
  claim share * (1.0 + 0.5e-6) <= F64(to_side / sideways) <= 1.01
}

proof fn ahead_of_rear(
  share: F64,
  exact: F64,
  enters: F32,
  leaves: F32,
  backward: F32,
  to_rear: F32,
) {
  require 0.0 <= share <= 1.0,
    0.0 <= F64(enters) <= share * (1.0 + 1e-7),
    share <= F64(leaves) <= 1.01
  require is_under(share * exact, to_rear), is_short_of(backward, exact)
  claim enters * backward < to_rear or leaves * backward < to_rear

  if exact < 0.0 {
    prove leaves * backward < to_rear by { cases to_rear >= 0.0 }
  }
}
