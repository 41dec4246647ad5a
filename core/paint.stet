// Blends the bands into a picture.

import ./camera { Camera }
import ./ground { Ground, Run, lanes, meters_per_radian }
import ./outline { Outline, greater, lesser, no_band }
import ./style { Style }

// How much of a band's color is mixed in, in 256ths.
type Weight = u32 where it <= 256

// The opacities are in 256ths too.
pub type Brush { line_opacity: F32, fill_opacity: F32, camera_height: F32, radians_per_pixel: F32 }

pub fn Brush.new(camera: Camera, style: Style) -> Brush {
  Brush {
    line_opacity: F32(style.line_opacity * 256.0),
    fill_opacity: F32(style.fill_opacity * 256.0),
    camera_height: F32(camera.mount.height),
    radians_per_pixel: F32(1.0 / max(camera.lens.focal_x, camera.lens.focal_y)),
  }
}

// Each row of the picture starts `stride` pixels after the one above it.
pub fn paint(ground: Ground, outline: Outline, brush: Brush, edit pixels: [u32], stride: Size) {
  require ground.width <= stride, (ground.height - 1) * stride + ground.width <= pixels.size

  for y in 0..ground.height {
    paint_row(ground.row(y), outline, brush, edit pixels[y * stride..y * stride + ground.width])
  }
}

simd fn paint_row(runs: [Run], outline: Outline, brush: Brush, edit row: [u32]) {
  require runs.size == row.size.ceil_div(lanes)

  for i, run in runs {
    at = i * lanes
    if at + lanes <= row.size {
      paint_run(run, outline, brush, edit row[at..at + lanes])
    } else {
      var padded = [u32(0); lanes]
      padded[..row.size - at].copy_from(row[at..])
      paint_run(run, outline, brush, edit padded)
      row[at..].copy_from(padded[..row.size - at])
    }
  }
}

inline fn paint_run(run: Run, outline: Outline, brush: Brush, edit pixels: [u32]) {
  require pixels.size == lanes

  found = outline.measure(run)
  for k in 0..lanes {
    // A line fades out over about a pixel just inside its edge, so that it doesn't look jagged.
    pixel_size =
      brush.radians_per_pixel * meters_per_radian(run.right[k], run.behind[k], brush.camera_height)
    depth = outline.half_line - found.line_distance[k]
    coverage = lesser(greater(depth / lesser(pixel_size, outline.half_line), 0.0), 1.0)

    fill = brush.fill_opacity * found.filled[k]
    weight = to_weight(fill + (brush.line_opacity - fill) * coverage)
    is_marked = (not run.right[k].is_nan()) & (found.color[k] != no_band)
    pixels[k] = if is_marked { blend(pixels[k], found.color[k], weight) } else { pixels[k] }
  }
}

inline fn to_weight(opacity: F32) -> Weight { u32((opacity + 0.5).to_int_clamped(0, 256)) }

// Mixes the three low bytes, each to the nearest value, and keeps the pixel's top byte. The first
// and third are far enough apart to share a multiplication.
inline fn blend(pixel: u32, color: u32, weight: Weight) -> u32 {
  outer = (pixel & 0xff_00ff) * (256 - weight) + (color & 0xff_00ff) * weight + 0x80_0080
  middle = (pixel & 0xff00) * (256 - weight) + (color & 0xff00) * weight + 0x8000
  (pixel & 0xff00_0000) | ((outer >> 8) & 0xff_00ff) | ((middle >> 8) & 0xff00)
}
