// Says in plain F64 geometry what it means for a pixel to see a ground point, for claims to use.
//
// A ray is a unit vector from the camera, as (right, behind, up).

import vectors { Vec3 }
import ./camera { Mount }
import ./car { Car, GroundPoint }

// The ray is below the horizon, clears the bumper, and lands within the tolerance of the point.
pub spec fn sees_point(car: Car, mount: Mount, ray: Vec3<F64>, point: GroundPoint) -> Bool {
  (right, behind) = (landing(mount, ray.x, ray.z), landing(mount, ray.y, ray.z))
  tolerance = (right * right + behind * behind + mount.height * mount.height) / mount.height * 1e-5
  (across, along) = (point.right - mount.right - right, point.behind - mount.behind - behind)
  ray.z < 0.0
    and (every share: F64 { not meets_bumper(car, mount, right, behind, share) })
    and across * across + along * along <= tolerance * tolerance
}

// How far a ray has gone in one level direction when it reaches the ground.
pub spec fn landing(mount: Mount, level: F64, up: F64) -> F64 { mount.height * level / -up }

// Whether a ray that lands this far from the camera's foot is inside the bumper, when it has gone
// some share of its way. Grazing it by under a micron doesn't count.
pub spec fn meets_bumper(car: Car, mount: Mount, right: F64, behind: F64, share: F64) -> Bool {
  0.0 <= share <= 1.0
    and mount.height * (1.0 - share) < car.bumper_height - 1e-6
    and (mount.right + share * right).abs() < car.width / 2.0 - 1e-6
    and mount.behind + share * behind < -1e-6
}
