// What an overlay makes of its settings, for tests of the code in core/. Nothing is checked here,
// so the settings can be past `Overlay.new`'s limits.

import /core/brush { Brush }
import /core/camera { Camera }
import /core/car { Car }
import /core/ground { Ground }
import /core/outline { Outline }
import /core/panels { Panel }
import /core/path { Course }
import /core/pen { Pen }
import /core/rays { RayTable }
import /core/style { Style }

pub fn rays_of(camera: Camera) -> RayTable {
  RayTable.new(camera.lens) else panic("the lens is too steep")
}

pub fn ground_of(car: Car, camera: Camera, panels: [Panel] = []) -> Ground {
  Ground.new(car, camera, rays_of(camera), panels)
}

// All that's needed to mark a pixel. The outline is widened, and tagged by color.
pub data Stages { ground: Ground, outline: Outline, brush: Brush }

pub fn stages_of(car: Car, camera: Camera, style: Style, steering: F64) -> Stages {
  (ground, course) = (ground_of(car, camera), Course.new(car, steering))
  pen = Pen.new(car, camera, ground, style.line_width)
  outline = Outline.new(course, style.bands, style.line_width, ground.foot).widened(course, pen)
  Stages { ground, outline, brush: Brush.new(camera, style) }
}
