// The car's dimensions, and positions on the ground around it.

import vectors { vec2 }
import ./settings { check_length, is_length }

// All of these are in meters.
pub data Car {
  width: F64,
  wheelbase: F64,
  rear_overhang: F64,  // From the rear axle to the bumper's rear edge.
  bumper_height: F64,  // From the ground to the bumper's top.
}

// In meters from the middle of the bumper's rear edge. `right` is the driver's right.
pub data GroundPoint { right: F64, behind: F64 }

internal fn GroundPoint.distance_to(self, other: GroundPoint) -> F64 {
  vec2(@right - other.right, @behind - other.behind).length()
}

pub spec fn Car.is_valid(self) -> Bool {
  is_length(@width)
    and is_length(@wheelbase)
    and is_length(@rear_overhang)
    and is_length(@bumper_height)
}

pub fn check_car(car: Car) {
  claim succeeds == car.is_valid()

  check_length("car.width", car.width)
  check_length("car.wheelbase", car.wheelbase)
  check_length("car.rear_overhang", car.rear_overhang)
  check_length("car.bumper_height", car.bumper_height)
}
