import /tests/plain
import /tests/samples { any_car, between, hatchback }

test "with the wheels straight, the corners go straight back" {
  pose = Course.new(hatchback, each(0.0, -0.0, 1e-12, 5e-324)).pose_after(3.0)
  expect plain.distance(pose.along_bumper(0.9), GroundPoint { right: 0.9, behind: 3.0 }) < 1e-9
}

test "steering to the right takes the tail to the right" {
  // At 45 degrees the car turns about a point one wheelbase away, and this is a quarter turn.
  pose = Course.new(hatchback, 45.0).pose_after(2.7 * 90.0.to_radians())
  expect plain.distance(pose.along_bumper(0.9), GroundPoint { right: 3.6, behind: 0.9 }) < 1e-9
  expect plain.distance(pose.along_bumper(-0.9), GroundPoint { right: 3.6, behind: 2.7 }) < 1e-9
}

test "the corners end up where a car that's rolled back in small steps puts them" (_seed: u32) {
  car = any_car()
  steering = between(-50.0, 50.0)
  travel = between(0.0, 6.0)

  // Each axle rolls the way that its wheels point, and they stay a wheelbase apart.
  var right = 0.0, behind = -car.rear_overhang, heading = 0.0
  step = travel / 2000.0
  for _ in 0..2000 {
    right += step * heading.sin()
    behind += step * heading.cos()
    heading += step * steering.to_radians().tan() / car.wheelbase
  }

  offset = each(-0.5, 0.5) * car.width
  corner = GroundPoint {
    right: right + car.rear_overhang * heading.sin() + offset * heading.cos(),
    behind: behind + car.rear_overhang * heading.cos() - offset * heading.sin(),
  }

  found = Course.new(car, steering).pose_after(travel).along_bumper(offset)
  expect plain.distance(found, corner) < 0.005
}

test "no point of the bumper strays from a straight line by more than the bulge" (_seed: u32) {
  car = any_car()
  (course, offset) = (Course.new(car, between(-50.0, 50.0)), between(-0.5, 0.5) * car.width)
  (travel, share) = (between(0.0, 6.0), between(0.0, 1.0))
  end = course.pose_after(travel).along_bumper(offset)
  on_line = GroundPoint { right: offset + (end.right - offset) * share, behind: end.behind * share }
  found = course.pose_after(travel * share).along_bumper(offset)
  expect plain.distance(found, on_line) <= course.bulge(travel) + 1e-12
}

test "an angle that no front wheels could have is refused" {
  // The hatchback's inner wheel is at a right angle at 71.57 degrees.
  expect Course.new(hatchback, each(71.5, -71.5)) succeeds
  bad = each(71.6, -71.6, 90.0, 180.0, 370.0, F64.infinity(), F64.nan())
  expect Course.new(hatchback, bad) fails BadSteering { .. }
}
