// How strongly a band's color is mixed into each pixel.

import ./blend { Weight, mixed }
import ./boxes { Boxes }
import ./camera { Camera }
import ./ground { Run, meters_per_radian }
import ./lanes { Lanes, greater, has_bit, lanes, lesser }
import ./outline { Measures }
import ./style { Style }
import ./tiles { Group }

// The opacities are in 256ths, as a `Weight` is.
pub type Brush {
  pub readonly line_opacity: F32,
  pub readonly fill_opacity: F32,
  camera_height: F32,
  radians_per_pixel: F32,
}

pub fn Brush.new(camera: Camera, style: Style) -> Brush {
  Brush {
    line_opacity: F32(style.line_opacity * 256.0),
    fill_opacity: F32(style.fill_opacity * 256.0),
    camera_height: F32(camera.mount.height),
    radians_per_pixel: F32(camera.lens.radians_per_pixel()),
  }
}

// The pixel in one lane of a run, once it's marked.
pub spec fn Brush.marked(
  self,
  run: Run,
  found: Measures,
  half_line: F32,
  k: Int,
  pixel: u32,
) -> u32 {
  opaque

  require 0 <= k < lanes

  claim result >> 24 == pixel >> 24
  claim result == pixel or run.is_ground(k)

  mixed(pixel, found.tag[k], @weight_at(run, found, half_line, k))
}

pub spec fn Brush.weight_at(self, run: Run, found: Measures, half_line: F32, k: Int) -> Weight {
  opaque

  require 0 <= k < lanes

  claim result == 0 or run.is_ground(k)

  if not run.is_ground(k) { return 0 }
  @weight(
    found.filled[k],
    @coverage(
      run.right[k],
      run.behind[k],
      found.line_distance[k],
      half_line,
      found.least_coverage[k],
    ),
  )
}

// A point that's in no band is neither filled nor covered, so its weight comes to 0.
pub inline fn Brush.weigh(self, run: Run, found: Measures, half_line: F32) -> [Weight; lanes] {
  claim every k in 0..lanes { result[k] == @weight_at(run, found, half_line, k) }

  var weights = [Weight(0); lanes]
  for k in 0..lanes {
    coverage = @coverage(
      run.right[k],
      run.behind[k],
      found.line_distance[k],
      half_line,
      found.least_coverage[k],
    )
    weights[k] = if run.is_ground(k) { @weight(found.filled[k], coverage) } else { 0 }
  }

  weights
}

// From 0 off a line to 1 on it. A line fades out just inside its edge, so that it doesn't look
// jagged. `least` is what a widened line covers, or 0.
pub inline fn Brush.coverage(
  self,
  right: F32,
  behind: F32,
  distance: F32,
  half_line: F32,
  least: F32,
) -> F32 {
  fade = lesser(@pixel_size(right, behind), half_line)
  lesser(greater((half_line - distance) / fade, least), 1.0)
}

// Widening never makes a pixel less covered, and gives it at least the stroke's coverage.
pub proof fn widening_only_adds(
  brush: Brush,
  right: F32,
  behind: F32,
  distance: F32,
  half_line: F32,
  least: F32,
) {
  spec widened = brush.coverage(right, behind, distance, half_line, least)

  require least >= 0.0

  claim brush.coverage(right, behind, distance, half_line, 0.0) <= widened <= 1.0
  claim widened >= least or widened == 1.0
}

inline fn Brush.pixel_size(self, right: F32, behind: F32) -> F32 {
  @radians_per_pixel * meters_per_radian(right, behind, @camera_height)
}

pub inline fn Brush.weight(self, filled: F32, coverage: F32) -> Weight {
  fill = @fill_opacity * filled
  u32((fill + (@line_opacity - fill) * coverage + 0.5).to_int_clamped(0, 256))
}

// A line and the ground inside a band get the style's opacities, to the nearest 256th, and other
// ground gets nothing.
pub proof fn weights_are_the_styles(camera: Camera, style: Style) {
  spec brush = Brush.new(camera, style)

  require style.is_drawable()

  claim (F64(brush.weight(0.0, 1.0)) - 256.0 * style.line_opacity).abs() <= 0.501
  claim (F64(brush.weight(1.0, 1.0)) - 256.0 * style.line_opacity).abs() <= 0.501
  claim (F64(brush.weight(1.0, 0.0)) - 256.0 * style.fill_opacity).abs() <= 0.501
  claim brush.weight(0.0, 0.0) == 0
}

// The most that a line's edge fades over, in each tile. It's infinite if the tile can't have one
// weight all over: if some of it isn't ground, or a line's weight rounds differently over the fill.
pub inline fn Brush.soft_edges(self, group: Group) -> Lanes {
  claim every k in 0..lanes {
    if result[k] < F32.infinity() { has_bit(group.whole, k) }
  }

  Boxes { right, behind, half_width, half_depth } = group.boxes
  even = if @weight(0.0, 1.0) == @weight(1.0, 1.0) { u32(group.whole) } else { 0 }
  var edges = [F32(0); lanes]
  for k in 0..lanes {
    size = @pixel_size(right[k].abs() + half_width[k], behind[k].abs() + half_depth[k])
    edges[k] = if even & (u32(1) << k) != 0 { size } else { F32.infinity() }
  }

  edges
}
