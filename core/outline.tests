import sim
import /tests/plain
import /tests/samples {
  any_bands, any_car, any_steering, between, hatchback, tailgate_camera, tightest_turn,
}
import /tests/stages { stages_of }
import ./car { Car }
import ./strokes { stroke_count }
import ./style { Style, green, red, yellow }

const origin = GroundPoint { right: 0.0, behind: 0.0 }

fn measure_one(outline: Outline, right: F64, behind: F64) -> Measures {
  outline.measure(Run { right: [F32(right); lanes], behind: [F32(behind); lanes] }, Widening {})
}

fn color_at(steering: F64, bands: [Band], point: GroundPoint) -> u32 {
  outline = Outline.new(Course.new(hatchback, steering), bands, 0.1, origin)
  measure_one(outline, point.right, point.behind).tag[0]
}

test "where two bands meet, the whole of their line has the nearer one's color" {
  steering = each(0.0, 30.0, -30.0)
  offset = each(-0.9, 0.0, 0.9)
  for (travel, color) in [(0.47, red), (0.53, red), (0.6, yellow), (1.53, yellow), (1.6, green)] {
    point = plain.bumper_point(hatchback, steering, offset, travel)
    expect color_at(steering, Style {}.bands, point) == color
  }
}

test "a far band that comes around over a near one doesn't hide it" {
  bands = [Band { until: 1.0, color: red }, Band { until: 100.0, color: green }]
  expect color_at(45.0, bands, plain.bumper_point(hatchback, 45.0, 0.0, 0.5)) == red
  for travel in 2..17 {
    expect color_at(45.0, bands, plain.bumper_point(hatchback, 45.0, 0.0, F64(travel))) == green
  }
}

test "a band that goes around many times gets no more strokes than one that goes around twice" {
  car = Car { width: 0.2, wheelbase: 0.2, rear_overhang: 0.1, bumper_height: 0.1 }
  counts = [2.0, 50.0].map(turns => {
    until = turns * 4.0 * Course.new(car, 45.0).quarter_turn()
    style = Style { bands: [Band { until, color: red }], line_width: 0.001 }
    stroke_count(stages_of(car, tailgate_camera, style, 45.0).outline.strokes)
  })

  expect 0 < counts[1] == counts[0]
}

test "a point that isn't ground is in no band" {
  expect color_at(each(0.0, 30.0), Style {}.bands, GroundPoint {
    right: F64.nan(),
    behind: F64.nan(),
  }) == no_band
}

fn compare_with_plain(car: Car, steering: F64, bands: [Band]) {
  foot = GroundPoint { right: between(-0.5, 0.5), behind: between(-0.4, 0.1) }
  outline = Outline.new(Course.new(car, steering), bands, 0.1, foot)
  for _ in 0..60 {
    travel = between(-2.0, bands[bands.size - 1].until + 2.0)
    point = plain.bumper_point(car, steering, between(-1.5, 1.5) * car.width, travel)
    found = measure_one(outline, point.right - foot.right, point.behind - foot.behind)

    var closest = F64.infinity()
    var color = no_band
    var is_filled = false
    var from = 0.0
    var is_close_call = false
    for band in bands {
      distance = plain.line_distance(car, steering, from, band.until, point)
      is_swept = plain.is_swept(car, steering, from, band.until, point)
      if color == no_band and (is_swept or distance < 0.05) { color = band.color }
      is_close_call = is_close_call or distance.is_near(0.05, 1e-4)
      (closest, is_filled, from) = (min(closest, distance), is_filled or is_swept, band.until)
    }

    expect F64(found.line_distance[0]).is_near(closest, 1e-4)
    expect found.tag[0] == color or is_close_call
    expect (found.filled[0] == 1.0) == is_filled or closest < 1e-4
  }
}

test "distances and bands agree with the plain calculation, to 0.1 mm" (_seed: u32) {
  compare_with_plain(any_car(), any_steering(), any_bands())
}

test "they also agree when the car turns about a point just beside it" (_seed: u32) {
  compare_with_plain(hatchback, between(60.0, 71.56) * each(1.0, -1.0), any_bands())
}

// `progress` rests on this. A box has a millimeter to spare.
test "a point on a corner's line that's clear of a bar is on the same side of the corner" (
  _seed: u32,
) {
  scale = sim.one_of([0.01, 1.0, 1.0, 15.0])
  car = Car {
    ..hatchback,
    width: scale * between(0.1, 2.6),
    wheelbase: scale * between(0.1, 6.0),
    rear_overhang: scale * between(0.1, 6.0),
  }

  steering = tightest_turn(car) * between(sim.one_of([0.01, 0.9]), 1.0) * sim.one_of([1.0, -1.0])
  course = Course.new(car, steering)
  outline = Outline.new(course, Style {}.bands, between(0.001, 0.5), origin)
  half_line = F64(outline.half_line)
  for corner in [outline.left, outline.right] {
    for _ in 0..200 {
      around = between(-1.0, 1.0) * sim.one_of([half_line * 3.0, 2.0 * course.quarter_turn()])
      middle = plain.bumper_point(car, steering, F64(corner.offset), around.clamp(-100.0, 100.0))
      across = F32(middle.right + between(-half_line, half_line))
      along = F32(middle.behind + between(-half_line, half_line))
      arc = arc_offset(outline.curvature, across, along - outline.axle_behind)
      if (arc - corner.arc).abs() > outline.half_line { continue }

      if along > outline.half_line + 0.001 {
        expect corner.lead(across, along) > 0.0
      } else if along < -outline.half_line - 0.001 {
        is_beside_center = outline.curvature * across + outline.curvature.abs() * 0.001 < 1.0
        expect corner.lead(across, along) < 0.0 or not is_beside_center
      }
    }
  }
}
