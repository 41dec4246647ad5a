// What the camera can see of the ground, past the bumper and the panels.
//
// The report's exact checks, its estimates and its search for panels all go by one `View`.

import ./bumper { Bumper }
import ./camera { Axes, Camera }
import ./car { Car, GroundPoint }
import ./ground { tolerance }
import ./hidden { Cause }
import ./panels { Panel }
import ./rectangle { Rectangle }
import ./settings { min_length }

pub type View {
  pub readonly camera: Camera,
  pub readonly axes: Axes,
  pub readonly bumper: Bumper,
  pub readonly panels: List<Panel>,
  pub readonly panel_edges: List<Rectangle>,  // In focal lengths from the lens's center.
}

pub fn View.new(car: Car, camera: Camera, panels: [Panel]) -> View {
  claim identical(result.camera, camera) and result.panels == panels
  claim identical(result.axes, camera.axes())
  claim identical(result.bumper, Bumper.new(car, camera.mount))

  View {
    camera,
    axes: camera.axes(),
    bumper: Bumper.new(car, camera.mount),
    panels,
    panel_edges: panels.map(panel => in_focal_lengths(panel, camera)),
  }
}

// In focal lengths from the lens's center.
pub fn View.picture_edges(self) -> Rectangle {
  in_focal_lengths(Panel { left: 0, top: 0, width: @camera.width, height: @camera.height }, @camera)
}

fn in_focal_lengths(panel: Panel, camera: Camera) -> Rectangle {
  Rectangle { low, high } = panel.edges_from(camera.lens.center())
  Rectangle { low: low.over(camera.lens.focal()), high: high.over(camera.lens.focal()) }
}

// Returns none for a point that's in view.
pub fn View.why_hidden(self, point: GroundPoint) -> Cause? {
  spot = @camera.project(@axes, point) else return :outside_picture

  mount = @camera.mount
  right = F32(point.right - mount.right)

  // The bumper would always hide its own edge, so that's judged by the ground just clear of it.
  behind = F32((if point.behind == 0.0 { min_length } else { point.behind }) - mount.behind)
  slack = tolerance(right, behind, F32(mount.height))
  if @bumper.hides(right, behind, slack) { return :behind_bumper }
  if @panels.any(panel => panel.has_point(spot)) { :outside_picture } else { none }
}

pub spec fn View.is_under_panel(self, point: GroundPoint) -> Bool {
  opaque

  claim if result { not @panels.is_empty() }

  @camera.project(@axes, point) is some(spot) and any panel in @panels { panel.has_point(spot) }
}
