import sim
import /tests/samples { between }

pub fn stroke_count(strokes: Strokes) -> Int { strokes.strips.sum(strip => strip.size) }

// For the run that has this pixel.
pub fn widening_at(strokes: Strokes, x: Size, y: Size) -> Widening {
  strokes.widening(x - x % lanes, y - y % tile_height)[y % tile_height]
}

pub fn coverage_at(strokes: Strokes, x: Size, y: Size) -> F32 {
  widening_at(strokes, x, y).coverage[x % lanes]
}

fn any_point() -> Vec2<F64> { vec2(between(-3.0, 34.0), between(-3.0, 34.0)) }

test "a stroke between two rows covers over half of each, and fades out across a row" {
  (y, expected) = each(
    (15.5, [0.0, 0.6, 0.6, 0.0]),
    (15.25, [0.0, 0.85, 0.35, 0.0]),
    (15.0, [0.1, 1.1, 0.1, 0.0]),
  )

  var strokes = Strokes.new()
  strokes.add(vec2(2.0, y), vec2(20.0, y), 0)
  for i in 0..4 {
    expect F64(coverage_at(strokes, 9, 14 + i)).is_near(expected[i], 1e-5)
  }
}

test "a pixel's coverage goes by the closest point of any stroke, even one of no length" (
  _seed: u32,
) {
  from = any_point()
  to = if Sim.below(5) == 0 { from } else { from.mix(any_point(), 0.3) }
  var strokes = Strokes.new()
  strokes.add(from, to, 7)
  for y in 0..32 {
    for left in [0, lanes] {
      found = widening_at(strokes, left, y)
      for k in 0..lanes {
        pixel = vec2(F64(left + k), F64(y))
        var closest = (pixel - from).max_abs_component()
        if closest < 13.0 and (to - from).cross(pixel - from).abs() <= 3.0 * (to - from).length() {
          for i in 1..=100 {
            closest = min(closest, (pixel - from.mix(to, F64(i) / 100.0)).max_abs_component())
          }
        }

        expect F64(found.coverage[k]).is_near(max(1.1 - closest, 0.0), 0.06)
        expect found.station[k] == if found.coverage[k] > 0.0 { 7 } else { u32.max_value() }
      }
    }
  }
}

test "a pixel goes to the nearest station that covers any of it, in either order" {
  var strokes = Strokes.new()
  for (y, station) in each([(5.0, 2), (5.9, 1)], [(5.9, 1), (5.0, 2)]) {
    strokes.add(vec2(0.0, y), vec2(15.0, y), u32(station))
  }

  expect widening_at(strokes, 0, 4).station[8] == 2
  expect widening_at(strokes, 0, 5).station[8] == 1 and coverage_at(strokes, 8, 5) >= 1.0
}

test "a rectangle is reached if a stroke covers any of it" (_seed: u32) {
  var strokes = Strokes.new()
  strokes.add(any_point(), any_point(), 0)
  (left, top, width, height) = (Sim.below(32), Sim.below(13), 1 + Sim.below(16), 1 + Sim.below(4))
  mask = strokes.reached(top, [F32(left); lanes], [F32(top); lanes], width, height)
  for y in top..top + height {
    for x in left..left + width { expect coverage_at(strokes, x, y) == 0.0 or mask == 0xffff }
  }

  expect strokes.reached(top, [40.0; lanes], [F32(top); lanes], width, height) == 0
}
