// Short straight strokes in the picture, which widen the lines that are too thin to show.
//
// Distances here are in pixels, and are the greater of how far it is across and down. So a pixel is
// within 0.5 of any stroke that passes through it, whatever the stroke's direction.

import masks { bitmask_x16 }
import vectors { Vec2, vec2 }
import ./camera { max_side }
import ./lanes { Lanes, greater, lanes }
import ./tiles { strip_height, tile_height }

// A pixel is covered by this much, less its distance from a stroke. It has a tenth to spare over
// what half covers a pixel at 0.5, since a stroke isn't quite on its line.
pub const reach: F32 = 1.1

// No pixel that's covered is this far from its line's middle, even on a diagonal.
pub const max_widening = 2.0

pub const no_station = u32.max_value()

type Stroke {
  center: Vec2<F32>,
  half_size: Vec2<F32>,
  normal: Vec2<F32>,  // It's scaled to give the distance from the stroke, were it endless.
  station: u32,
}

// A list for each strip of the picture from the top, of the strokes that reach into it.
pub type Strokes { strips: List<List<Stroke>> }

pub fn Strokes.new() -> Strokes { Strokes { strips: [] } }

// What the strokes add to each pixel of a run.
pub data Widening {
  coverage: Lanes = [0.0; lanes],
  station: [u32; lanes] = [no_station; lanes],  // The first whose lines cover any of it.
}

// The stroke is on a line of the stretch that ends at `station`.
pub fn Strokes.add(edit self, from: Vec2<F64>, to: Vec2<F64>, station: u32) {
  half = (to - from).scale(0.5).to_f32()
  span = half.x.abs() + half.y.abs()
  normal = if span > 0.0 { vec2(-half.y / span, half.x / span) } else { Vec2.zero() }
  stroke = Stroke { center: from.mix(to, 0.5).to_f32(), half_size: half.abs(), normal, station }

  rows = stroke.half_size.y + reach
  (first, last) = (strip_at(stroke.center.y - rows), strip_at(stroke.center.y + rows))
  @strips.grow_to(last + 1, [])
  for i in first..=last { @strips[i].push(stroke) }
}

fn strip_at(y: F32) -> Size { y.to_int_clamped(0, max_side) / strip_height }

// `y` is any of the strip's rows.
inline fn Strokes.in_strip(self, y: Size) -> [Stroke] { @strips.get(y / strip_height) else [] }

pub inline fn Strokes.are_in_strip(self, y: Size) -> Bool { not @in_strip(y).is_empty() }

// Returns a bit for each of a vector of rectangles, which is set if a stroke may cover any of it.
// They're all in the strip that has the row `y`, and each ignores the strokes of one station.
pub inline fn Strokes.reached(
  self,
  y: Size,
  lefts: Lanes,
  tops: Lanes,
  width: Size,
  height: Size,
  ignored: [u32; lanes] = [no_station; lanes],
) -> u16 {
  var mask: u16 = 0
  for stroke in @in_strip(y) {
    mask |= bitmask_x16(k => {
      stroke.may_cover(vec2(lefts[k], tops[k]), width, height) & (stroke.station != ignored[k])
    })
  }

  mask
}

// For each run of the tile whose top left pixel is (left, top).
pub inline fn Strokes.widening(self, left: Size, top: Size) -> [Widening; tile_height] {
  spec all = @in_strip(top)

  claim every y in 0..tile_height, x in 0..lanes {
    has_all(all, left, top, x, y, result[y].coverage[x], result[y].station[x])
  }

  var found = [Widening {}; tile_height]
  for _done, stroke in @in_strip(top) {
    invariant every y in 0..tile_height, x in 0..lanes {
      has_all(all[.._done], left, top, x, y, found[y].coverage[x], found[y].station[x])
    }

    if not stroke.may_cover(vec2(F32(left), F32(top)), lanes, tile_height) { continue }

    for row in 0..tile_height {
      invariant every y in 0..tile_height, x in 0..lanes {
        count = _done + Int(y < row)
        has_all(all[..count], left, top, x, y, found[y].coverage[x], found[y].station[x])
      }

      for k in 0..lanes {
        invariant every y in 0..tile_height, x in 0..lanes {
          count = _done + Int(y < row or (y == row and x < k))
          has_all(all[..count], left, top, x, y, found[y].coverage[x], found[y].station[x])
        }

        coverage = stroke.coverage(vec2(F32(left) + F32(k), F32(top) + F32(row)))
        is_nearer = (coverage > 0.0) & (stroke.station < found[row].station[k])
        found[row].coverage[k] = greater(coverage, found[row].coverage[k])
        found[row].station[k] = if is_nearer { stroke.station } else { found[row].station[k] }
      }
    }
  }

  found
}

// Whether the pixel (x, y) of a tile is as covered as any stroke near the tile makes it, and goes
// to no farther station than a stroke that covers any of it.
spec fn has_all(
  all: [Stroke],
  left: Size,
  top: Size,
  x: Size,
  y: Size,
  most: F32,
  station: u32,
) -> Bool {
  most >= 0.0 and every stroke in all {
    coverage = stroke.coverage(vec2(F32(left) + F32(x), F32(top) + F32(y)))
    if stroke.may_cover(vec2(F32(left), F32(top)), lanes, tile_height) and coverage > 0.0 {
      most >= coverage and station <= stroke.station
    }
  }
}

// It's 0 or less for a pixel that the stroke doesn't reach, and 1 or more for one that it fills.
inline fn Stroke.coverage(self, pixel: Vec2<F32>) -> F32 {
  offset = pixel - @center
  past = offset.abs() - @half_size
  reach - greater(offset.dot(@normal).abs(), greater(past.x, past.y))
}

// Whether it may cover any of the rectangle whose top left pixel is `corner`.
inline fn Stroke.may_cover(self, corner: Vec2<F32>, width: Size, height: Size) -> Bool {
  half = vec2(F32(width - 1), F32(height - 1)).scale(0.5)
  offset = corner + half - @center
  past = offset.abs() - @half_size - half
  beside = offset.dot(@normal).abs() - @normal.abs().dot(half)

  // The hundredth is for rounding.
  greater(beside, greater(past.x, past.y)) < reach + 0.01
}
