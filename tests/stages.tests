// What an overlay makes of its settings, for tests of the code in core/. Nothing is checked here,
// so the settings can be past `Overlay.new`'s limits.

import /core/camera { Camera }
import /core/car { Car }
import /core/ground { Ground }
import /core/panels { Panel }
import /core/rays { RayTable }

pub fn rays_of(camera: Camera) -> RayTable {
  RayTable.new(camera.lens) else panic("the lens is too steep")
}

pub fn ground_of(car: Car, camera: Camera, panels: [Panel] = []) -> Ground {
  Ground.new(car, camera, rays_of(camera), panels)
}
