// Short straight strokes in the picture, which widen the lines that are too thin to show.
//
// Distances here are in pixels, and are the greater of how far it is across and down. So a pixel is
// within 0.5 of any stroke that passes through it, whatever the stroke's direction.

import masks { bitmask_x16 }
import vectors { Vec2, vec2 }
import ./camera { max_side }
import ./ground { Lanes, lanes }
import ./outline { greater }
import ./tiles { strip_height }

// A pixel is covered by this much, less its distance from a stroke. It has a tenth to spare over
// what half covers a pixel at 0.5, since a stroke isn't quite on its line.
pub const reach: F32 = 1.1

type Stroke {
  center: Vec2<F32>,
  half_size: Vec2<F32>,
  normal: Vec2<F32>,  // It's scaled to give the distance from the stroke, were it endless.
  station: u32,
}

// A list for each strip of the picture from the top, of the strokes that reach into it.
pub type Strokes { strips: List<List<Stroke>> }

pub fn Strokes.new() -> Strokes { Strokes { strips: [] } }

// What the strokes add to each pixel of a run.
pub data Widening {
  coverage: Lanes = [0.0; lanes],
  station: [u32; lanes] = [u32.max_value(); lanes],  // The first whose lines cover any of it.
}

// The stroke is on a line of the stretch that ends at `station`.
pub fn Strokes.add(edit self, from: Vec2<F64>, to: Vec2<F64>, station: u32) {
  half = (to - from).scale(0.5).to_f32()
  span = half.x.abs() + half.y.abs()
  normal = if span > 0.0 { vec2(-half.y / span, half.x / span) } else { Vec2.zero() }
  stroke = Stroke { center: from.mix(to, 0.5).to_f32(), half_size: half.abs(), normal, station }

  rows = stroke.half_size.y + reach
  (first, last) = (strip_at(stroke.center.y - rows), strip_at(stroke.center.y + rows))
  @strips.grow_to(last + 1, [])
  for i in first..=last { @strips[i].push(stroke) }
}

fn strip_at(y: F32) -> Size { y.to_int_clamped(0, max_side) / strip_height }

inline fn Strokes.by_row(self, y: Size) -> [Stroke] { @strips.get(y / strip_height) else [] }

// Returns a bit for each of a vector of rectangles, which is set if a stroke may cover any of it.
// They're all in the strip that has the row `y`, and `corner` gives each one's top left pixel.
pub inline fn Strokes.reached(
  self,
  y: Size,
  lefts: Lanes,
  tops: Lanes,
  width: Size,
  height: Size,
) -> u16 {
  half = vec2(F32(width - 1), F32(height - 1)).scale(0.5)
  var mask: u16 = 0
  for stroke in @by_row(y) {
    (center, limit) = (stroke.center - half, stroke.half_size + half + vec2(reach, reach))
    mask |= bitmask_x16(k => {
      ((lefts[k] - center.x).abs() <= limit.x) & ((tops[k] - center.y).abs() <= limit.y)
    })
  }

  mask
}

// For the run that starts at the pixel (left, y).
pub inline fn Strokes.widening(self, left: Size, y: Size) -> Widening {
  var found = Widening {}
  for stroke in @by_row(y) {
    (right, down) = (F32(left) - stroke.center.x, F32(y) - stroke.center.y)
    past_y = down.abs() - stroke.half_size.y
    if past_y >= reach or (right + 7.5).abs() >= stroke.half_size.x + 7.5 + reach { continue }

    for k in 0..lanes {
      across = right + F32(k)
      beside = (across * stroke.normal.x + down * stroke.normal.y).abs()
      coverage = reach - greater(beside, greater(across.abs() - stroke.half_size.x, past_y))
      found.coverage[k] = greater(coverage, found.coverage[k])
      is_nearer = (coverage > 0.0) & (stroke.station < found.station[k])
      found.station[k] = if is_nearer { stroke.station } else { found.station[k] }
    }
  }

  found
}
