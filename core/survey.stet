// Says whether a panel may hide any of a patch of the path, by where the patch's corners fall.
//
// Places in the picture are in focal lengths from the lens's center, so that no lens overflows
// them.

import vectors { Vec2, vec2 }
import ./car { GroundPoint }
import ./ground { tolerance }
import ./hidden { Cause }
import ./rectangle { Rectangle }
import ./view { View }

// A point that's this many pixels from a panel counts as by it, as one under it does. That's what
// ends a search along a panel's edge, since a patch that's smaller is either clear of the panel or
// has a corner by it.
const leeway_pixels = 0.5

// In focal lengths. It keeps a lens that's too extreme to place a line from holding up a frame.
const min_leeway = 1e-7

fn leeway_of(view: View) -> Vec2<F64> {
  view.camera.lens.focal().map(pixels => max(leeway_pixels / pixels, min_leeway))
}

// The angle is from the lens's axis, and the distance is from the camera.
type Sighting {
  point: GroundPoint,
  spot: Vec2<F64>,
  angle: F64,
  distance: F64,
  is_by_panel: Bool,  // It's under one, or within the leeway of one.
}

fn Sighting.new(view: View, point: GroundPoint) -> Sighting {
  bearing = view.camera.bearing_of(view.axes, point)
  spot = bearing.offset.scale(bearing.scale)
  Sighting {
    point,
    spot,
    angle: bearing.angle,
    distance: view.camera.mount.ray_to(point).length(),
    is_by_panel: has_panel_within(view, leeway_of(view), Rectangle.around(spot)),
  }
}

fn has_panel_within(view: View, margin: Vec2<F64>, rectangle: Rectangle) -> Bool {
  view.panel_edges.any(panel => panel.is_within(margin, rectangle))
}

// Whether a point is by a panel, and can be reported with this cause.
pub spec fn is_found_at(view: View, point: GroundPoint, cause: Cause) -> Bool {
  opaque

  Sighting.new(view, point).shows(view, cause)
}

// At the very edge of what the bumper hides, either cause will do.
fn Sighting.shows(self, view: View, cause: Cause) -> Bool {
  ray = view.camera.mount.ray_to(@point).to_f32()
  @is_by_panel and match cause {
    :behind_bumper => is_in_shadow(view, @point, 0.0)
    :outside_picture => not view.bumper.hides(ray.x, ray.y, 0.0)
  }
}

// Where a patch falls in the picture. It can stray from the straight lines between its corners.
pub type Footprint { corners: [Sighting; 4], bulge: F64, stray_across: F64, stray_along: F64 }

// The corners are the near left, near right, far left and far right ones. The patch's ends are
// straight, and its sides stray from straight by at most `bulge` meters.
pub fn Footprint.new(view: View, corners: [GroundPoint; 4], bulge: F64) -> Footprint {
  claim result.is_of(view, corners)

  (a, b) = (Sighting.new(view, corners[0]), Sighting.new(view, corners[1]))
  (c, d) = (Sighting.new(view, corners[2]), Sighting.new(view, corners[3]))
  width = corners[0].distance_to(corners[1])
  length = max(corners[0].distance_to(corners[2]), corners[1].distance_to(corners[3]))

  // No point of the patch is farther than this from a corner.
  extent = (width + length) / 2.0 + bulge
  closest = min(min(a.distance, b.distance), min(c.distance, d.distance)) - extent
  radians_per_meter = 1.0 / max(closest, view.camera.mount.height)
  widest_angle = max(max(a.angle, b.angle), max(c.angle, d.angle)) + extent * radians_per_meter

  // A curve strays from its chord by at most an eighth of its bend times the square of its span.
  (speed, bend) = view.camera.lens.motion_limits(widest_angle)
  stray_across = bend * (width * radians_per_meter).powi(2) / 8.0
  stray_along =
    bend * (length * radians_per_meter).powi(2) / 8.0 + speed * bulge * radians_per_meter

  Footprint { corners: [a, b, c, d], bulge, stray_across, stray_along }
}

pub spec fn Footprint.is_of(self, view: View, corners: [GroundPoint; 4]) -> Bool {
  every i in 0..4 { identical(@corners[i], Sighting.new(view, corners[i])) }
}

pub data Survey {
  is_clear: Bool,  // None of the patch is under a panel.
  cause: Cause,    // It's the bumper if that hides all of the patch.
  is_found: Bool,  // A corner is by a panel, with that cause.
}

pub fn Footprint.survey(self, view: View) -> Survey {
  claim every corners: [GroundPoint; 4] {
    if result.is_found and @is_of(view, corners) {
      any corner in corners { is_found_at(view, corner, result.cause) }
    }
  }

  [a, b, c, d] = @corners
  stray = @stray_across + @stray_along
  around = Rectangle {
    low: a.spot.min(b.spot).min(c.spot.min(d.spot)),
    high: a.spot.max(b.spot).max(c.spot.max(d.spot)),
  }

  is_shadowed = @corners.all(corner => is_in_shadow(view, corner.point, @bulge))
  cause: Cause = if is_shadowed { :behind_bumper } else { :outside_picture }
  Survey {
    is_clear: not has_panel_within(view, vec2(stray, stray), around),
    cause,
    is_found: @corners.any(corner => corner.shows(view, cause)),
  }
}

// Whether a narrower patch would show more than a shorter one.
pub fn Footprint.is_wide(self, view: View) -> Bool {
  // Once every corner is by a panel, all that's in doubt is whether a side bulges out from behind
  // the bumper.
  if @corners.all(corner => corner.is_by_panel) { return false }

  [a, b, c, d] = @corners
  leeway = leeway_of(view)
  max(span(a, b, @stray_across, leeway), span(c, d, @stray_across, leeway))
    > max(span(a, c, @stray_along, leeway), span(b, d, @stray_along, leeway))
}

// How many times the leeway a side of a patch can cover, across or down.
fn span(from: Sighting, to: Sighting, stray: F64, leeway: Vec2<F64>) -> F64 {
  ((to.spot - from.spot).abs() + vec2(stray, stray)).over(leeway).max_abs_component()
}

// Whether the bumper hides all the ground within some meters of a point. What it hides is convex,
// so a patch's corners answer for the rest of it.
fn is_in_shadow(view: View, point: GroundPoint, meters: F64) -> Bool {
  ray = view.camera.mount.ray_to(point).to_f32()
  view.bumper.surely_hides(ray.x, ray.y, tolerance(0.0, 0.0, -ray.z), F32(meters))
}
