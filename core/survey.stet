// Says whether a panel may hide any of a patch of the path, by where the patch's corners fall.
//
// Places in the picture are in focal lengths from the lens's center, so that no lens overflows
// them.

import vectors { Vec2, vec2 }
import ./car { GroundPoint }
import ./ground { tolerance }
import ./hidden { Cause }
import ./rectangle { Rectangle }
import ./view { View }

// A point that's this many pixels from a panel counts as under it. That's what ends a search along
// a panel's edge, since a patch that's smaller is either clear of the panel or has a corner there.
const leeway_pixels = 0.5

// In focal lengths. It keeps a lens that's too extreme to place a line from holding up a frame.
const min_leeway = 1e-7

fn leeway_of(view: View) -> Vec2<F64> {
  view.camera.lens.focal().map(pixels => max(leeway_pixels / pixels, min_leeway))
}

// The angle is from the lens's axis, and the distance is from the camera.
type Sighting {
  point: GroundPoint,
  spot: Vec2<F64>,
  angle: F64,
  distance: F64,
  is_under_panel: Bool,
}

fn sight(view: View, point: GroundPoint) -> Sighting {
  bearing = view.camera.bearing_of(view.axes, point)
  (spot, angle) = (bearing.offset.scale(bearing.scale), bearing.angle)
  is_under_panel =
    view.panel_edges.any(panel => panel.is_within(leeway_of(view), Rectangle.around(spot)))
  Sighting {
    point,
    spot,
    angle,
    distance: view.camera.mount.ray_to(point).length(),
    is_under_panel,
  }
}

// Whether a point is within the leeway of a panel, and can be reported with this cause.
pub spec fn is_by_panel(view: View, point: GroundPoint, cause: Cause) -> Bool {
  opaque

  shows(view, sight(view, point), cause)
}

// At the very edge of what the bumper hides, either cause will do.
fn shows(view: View, sighting: Sighting, cause: Cause) -> Bool {
  ray = view.camera.mount.ray_to(sighting.point).to_f32()
  sighting.is_under_panel and match cause {
    :behind_bumper => is_in_shadow(view, sighting.point, 0.0)
    :outside_picture => not view.bumper.hides(ray.x, ray.y, 0.0)
  }
}

pub data Survey {
  is_clear: Bool,  // None of the patch is under a panel.
  cause: Cause,    // It's the bumper if that hides all of the patch.
  is_found: Bool,  // A corner is by a panel, with that cause.
  is_wide: Bool,   // A narrower patch would show more than a shorter one.
}

// The corners are the near left, near right, far left and far right ones. The patch's ends are
// straight, and its sides stray from straight by at most `bulge` meters.
pub fn survey(view: View, corners: [GroundPoint; 4], bulge: F64) -> Survey {
  claim if result.is_found {
    any corner in corners { is_by_panel(view, corner, result.cause) }
  }

  (a, b, c, d) = (
    sight(view, corners[0]),
    sight(view, corners[1]),
    sight(view, corners[2]),
    sight(view, corners[3]),
  )
  width = corners[0].distance_to(corners[1])
  length = max(corners[0].distance_to(corners[2]), corners[1].distance_to(corners[3]))

  // No point of the patch is farther than this from a corner.
  extent = (width + length) / 2.0 + bulge
  closest = min(min(a.distance, b.distance), min(c.distance, d.distance)) - extent
  radians_per_meter = 1.0 / max(closest, view.camera.mount.height)
  widest_angle = max(max(a.angle, b.angle), max(c.angle, d.angle)) + extent * radians_per_meter

  // A curve strays from its chord by at most an eighth of its bend times the square of its span.
  (speed, bend) = view.camera.lens.motion_limits(widest_angle)
  stray_across = bend * (width * radians_per_meter).powi(2) / 8.0
  stray_along =
    bend * (length * radians_per_meter).powi(2) / 8.0 + speed * bulge * radians_per_meter

  stray = stray_across + stray_along
  around = Rectangle {
    low: a.spot.min(b.spot).min(c.spot.min(d.spot)),
    high: a.spot.max(b.spot).max(c.spot.max(d.spot)),
  }

  is_clear = not view.panel_edges.any(panel => panel.is_within(vec2(stray, stray), around))
  is_hidden = corners.all(corner => is_in_shadow(view, corner, bulge))
  cause: Cause = if is_hidden { :behind_bumper } else { :outside_picture }
  is_found = [a, b, c, d].any(corner => shows(view, corner, cause))

  // Once every corner is under a panel, all that's in doubt is whether a side bulges out from
  // behind the bumper.
  is_wide = not [a, b, c, d].all(corner => corner.is_under_panel)
    and max(span(view, a, b, stray_across), span(view, c, d, stray_across))
      > max(span(view, a, c, stray_along), span(view, b, d, stray_along))

  Survey { is_clear, cause, is_found, is_wide }
}

// How many times the leeway a side of a patch can cover, across or down.
fn span(view: View, from: Sighting, to: Sighting, stray: F64) -> F64 {
  ((to.spot - from.spot).abs() + vec2(stray, stray)).over(leeway_of(view)).max_abs_component()
}

// Whether the bumper hides all the ground within some meters of a point. What it hides is convex,
// so a patch's corners answer for the rest of it.
fn is_in_shadow(view: View, point: GroundPoint, meters: F64) -> Bool {
  ray = view.camera.mount.ray_to(point).to_f32()
  view.bumper.surely_hides(ray.x, ray.y, tolerance(0.0, 0.0, -ray.z), F32(meters))
}
