// Where the car goes when it reverses with the steering held still.

import math { pi }
import vectors { vec2 }
import ./car { Car, GroundPoint }

pub data BadSteering { degrees: F64 }

pub BadSteering is Shown {
  fn text(self) -> Text {
    "the car's front wheels can't be turned by {@degrees} degrees"
  }
}

// The car turns about a point in line with its rear axle. The curvature is 1 over how far that is
// to the right of the axle's middle. Unlike a radius, it passes smoothly through straight ahead.
pub type Course { pub readonly car: Car, pub readonly curvature: F64 }

// The middle of the bumper's rear edge, and the cosine and sine of how far the car's tail has
// turned to the right.
pub data Pose { bumper: GroundPoint, cos: F64, sin: F64 }

// The angle is the front wheels', and is positive to the right.
pub fn Course.new(car: Car, steering_degrees: F64) -> Course {
  curvature = steering_degrees.to_radians().tan() / car.wheelbase

  // To turn about a point beneath the car, its inner wheel would have to pass a right angle.
  if not (steering_degrees.abs() < 90.0 and curvature.abs() * car.width / 2.0 < 1.0) {
    fail BadSteering { degrees: steering_degrees }
  }

  Course { car, curvature }
}

// How far the car travels in a quarter of a turn. It's infinite if the wheels are straight.
pub fn Course.quarter_turn(self) -> F64 { pi / 2.0 / @curvature.abs() }

// `travel` is how far the middle of the rear axle has gone, in meters.
pub fn Course.pose_after(self, travel: F64) -> Pose {
  turn = @curvature * travel
  half = turn / 2.0

  // The axle ends up along the arc's chord. This form doesn't divide by the curvature.
  chord = if half == 0.0 { travel } else { travel * (half.sin() / half) }
  overhang = @car.rear_overhang
  bumper = GroundPoint {
    right: chord * half.sin() + overhang * turn.sin(),
    behind: chord * half.cos() + overhang * (turn.cos() - 1.0),
  }

  Pose { bumper, cos: turn.cos(), sin: turn.sin() }
}

// The most that any point of the bumper's edge strays from a straight line, over this much travel.
pub fn Course.bulge(self, travel: F64) -> F64 {
  // The outer corner goes this far for each meter of travel.
  speed = vec2(1.0 + @curvature.abs() * @car.width / 2.0, @curvature * @car.rear_overhang).length()
  speed * @curvature.abs() * travel * travel / 8.0
}

pub fn Pose.start() -> Pose {
  Pose { bumper: GroundPoint { right: 0.0, behind: 0.0 }, cos: 1.0, sin: 0.0 }
}

// Where the car ends up if it goes on from here as it would go from the start to `next`.
pub fn Pose.then(self, next: Pose) -> Pose {
  bumper = GroundPoint {
    right: @bumper.right + (next.bumper.right * @cos + next.bumper.behind * @sin),
    behind: @bumper.behind + (next.bumper.behind * @cos - next.bumper.right * @sin),
  }

  Pose { bumper, cos: @cos * next.cos - @sin * next.sin, sin: @sin * next.cos + @cos * next.sin }
}

// The point of the bumper's rear edge that's `offset` meters to the right of its middle.
pub fn Pose.along_bumper(self, offset: F64) -> GroundPoint {
  GroundPoint { right: @bumper.right + offset * @cos, behind: @bumper.behind - offset * @sin }
}
