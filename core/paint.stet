// Blends the bands into a picture.

import ./camera { Camera }
import ./ground { Ground, Run, lanes, meters_per_radian, sees_ground }
import ./outline { Outline, greater, lesser, no_band }
import ./style { Style }
import ./tiles { Plan, Tiles, tile_height }

// How much of a band's color is mixed in, in 256ths.
type Weight = u32 where it <= 256

// The opacities are in 256ths too.
pub type Brush { line_opacity: F32, fill_opacity: F32, camera_height: F32, radians_per_pixel: F32 }

pub fn Brush.new(camera: Camera, style: Style) -> Brush {
  Brush {
    line_opacity: F32(style.line_opacity * 256.0),
    fill_opacity: F32(style.fill_opacity * 256.0),
    camera_height: F32(camera.mount.height),
    radians_per_pixel: F32(1.0 / max(camera.lens.focal_x, camera.lens.focal_y)),
  }
}

// Whether an index of a buffer is a pixel that sees the ground, and not padding or something else.
pub spec fn is_ground_at(ground: Ground, stride: Int, at: Int) -> Bool {
  stride > 0
    and at >= 0
    and at % stride < ground.width
    and at / stride < ground.height
    and sees_ground(ground.row(at / stride), at % stride)
}

// Each row of the picture starts `stride` pixels after the one above it.
pub fn paint(
  ground: Ground,
  tiles: Tiles,
  outline: Outline,
  brush: Brush,
  edit pixels: [u32],
  stride: Size,
) {
  require ground.width <= stride, (ground.height - 1) * stride + ground.width <= pixels.size

  claim every at in 0..pixels.size {
    pixels[at] == (old pixels)[at] or is_ground_at(ground, stride, at)
  }

  var plans = List<Plan>()
  for y in 0..ground.height {
    if y % tile_height == 0 { tiles.plan_row(y / tile_height, outline, edit plans) }
    paint_row(
      ground.row(y),
      plans,
      outline,
      brush,
      edit pixels[y * stride..y * stride + ground.width],
    )
  }
}

simd fn paint_row(runs: [Run], plans: [Plan], outline: Outline, brush: Brush, edit row: [u32]) {
  require runs.size == row.size.ceil_div(lanes), runs.size <= plans.size

  claim every x in 0..row.size { row[x] == (old row)[x] or sees_ground(runs, x) }

  whole_runs = row.size / lanes
  for i in 0..whole_runs {
    paint_run(runs[i], plans[i], outline, brush, edit row[i * lanes..(i + 1) * lanes])
  }

  rest = row.size % lanes
  if rest > 0 {
    var padded = [u32(0); lanes]
    padded[..rest].copy_from(row[whole_runs * lanes..])
    paint_run(runs[whole_runs], plans[whole_runs], outline, brush, edit padded)
    row[whole_runs * lanes..].copy_from(padded[..rest])
  }
}

inline fn paint_run(run: Run, plan: Plan, outline: Outline, brush: Brush, edit pixels: [u32]) {
  require pixels.size == lanes

  claim every k in 0..lanes { pixels[k] == (old pixels)[k] or run.is_ground(k) }

  match plan {
    :skip => {}
    :fill(color) => {
      weight = to_weight(brush.fill_opacity)
      for k in 0..lanes {
        pixels[k] = if run.is_ground(k) { blend(pixels[k], color, weight) } else { pixels[k] }
      }
    }
    :measure => {
      found = outline.measure(run)
      for k in 0..lanes {
        coverage =
          brush.coverage(run.right[k], run.behind[k], found.line_distance[k], outline.half_line)
        fill = brush.fill_opacity * found.filled[k]
        weight = to_weight(fill + (brush.line_opacity - fill) * coverage)
        is_marked = run.is_ground(k) & (found.color[k] != no_band)
        pixels[k] = if is_marked { blend(pixels[k], found.color[k], weight) } else { pixels[k] }
      }
    }
  }
}

// From 0 off a line to 1 on it. A line fades out over about a pixel just inside its edge, so that
// it doesn't look jagged.
inline fn Brush.coverage(self, right: F32, behind: F32, distance: F32, half_line: F32) -> F32 {
  pixel_size = @radians_per_pixel * meters_per_radian(right, behind, @camera_height)
  lesser(greater((half_line - distance) / lesser(pixel_size, half_line), 0.0), 1.0)
}

inline fn to_weight(opacity: F32) -> Weight { u32((opacity + 0.5).to_int_clamped(0, 256)) }

// Mixes the three low bytes, each to the nearest value, and keeps the pixel's top byte. The first
// and third are far enough apart to share a multiplication.
inline fn blend(pixel: u32, color: u32, weight: Weight) -> u32 {
  claim result >> 24 == pixel >> 24

  outer = (pixel & 0xff_00ff) * (256 - weight) + (color & 0xff_00ff) * weight + 0x80_0080
  middle = (pixel & 0xff00) * (256 - weight) + (color & 0xff00) * weight + 0x8000
  (pixel & 0xff00_0000) | ((outer >> 8) & 0xff_00ff) | ((middle >> 8) & 0xff00)
}
