// What the report says of the path that panels hide, however small they are.

import reversing { Camera, Car, GroundPoint, Hidden, Overlay, Panel, Part }
import sim
import ./plain
import ./samples {
  any_camera, any_car, any_panels, any_steering, between, enlarged, hatchback, readme_camera,
  tightest_turn,
}
import /core/path { Course }
import /core/report { Reporter }

// The stretches that are outside the README's picture. Its panels mustn't change any others.
fn outside_picture(panels: [Panel], steering: F64) -> List<Hidden> {
  var pixels = List.filled(1280 * 800, u32(0))
  found = Overlay.new(hatchback, readme_camera, panels: panels).draw(edit pixels, 1280, steering)
  bare = Overlay.new(hatchback, readme_camera).draw(edit pixels, 1280, steering)
  expect found.filter(hidden => hidden.cause == :behind_bumper) == bare
  found.filter(hidden => hidden.cause == :outside_picture).sorted_by(hidden => Int(hidden.part))
}

test "a narrow panel that hides some of the red band is reported" {
  found = outside_picture([Panel { left: 641, top: 560, width: 16, height: 100 }], 0.0)
  expect found.map(hidden => hidden.part) == [Part.between]
  expect 0.25 <= found[0].from <= 0.3 and 0.602 <= found[0].to <= 0.65
}

test "a panel that's beside the path or on the bumper isn't" {
  (left, top, width, height) = each((1100, 560, 16, 100), (500, 770, 280, 30))
  expect outside_picture([Panel { left, top, width, height }], 0.0) == []
}

test "a thin panel across the picture is reported for both corners, and the ground between" {
  found = outside_picture([Panel { left: 0, top: 630, width: 1280, height: 4 }], 0.0)
  expect found.map(hidden => hidden.part) == Part.all
  for Hidden { part, from, to, .. } in found {
    expect 0.17 <= from <= 0.221
    expect if part == :between { 0.383 <= to <= 0.43 } else { 0.234 <= to <= 0.28 }
  }
}

test "one pixel on a corner's path is reported, until the wheels are turned away" {
  panels = [Panel { left: 967, top: 594, width: 1, height: 1 }]
  found = outside_picture(panels, 25.0)
  expect found.map(hidden => hidden.part) == [Part.between, :right_corner]
  expect found.all(hidden => 0.36 <= hidden.from <= 0.411 and 0.414 <= hidden.to <= 0.46)
  expect outside_picture(panels, -25.0) == []
}

test "one pixel between the corners is reported once, however many panels are on it" {
  panel = Panel { left: 719, top: 465, width: 1, height: 1 }
  found = outside_picture([panel], 25.0)
  expect found.map(hidden => hidden.part) == [Part.between]
  expect 0.96 <= found[0].from <= 1.007 and 1.012 <= found[0].to <= 1.06
  expect outside_picture(List.filled(8, panel), 25.0) == found
}

data Scene { car: Car, camera: Camera, steering: F64, reach: F64 }

// Some are at the tightest turn that's accepted, and some go all the way around.
fn any_scene() -> Scene {
  car = any_car()
  tightest = tightest_turn(car)
  steering = sim.one_of([any_steering(), any_steering(), between(-tightest, tightest)])
  reach = between(0.001, sim.one_of([0.5, 3.0, 3.0, 25.0]))
  Scene { car, camera: any_camera(car), steering, reach }
}

fn Scene.report(self, panels: [Panel]) -> List<Hidden> {
  Reporter.new(@car, @camera, @reach, panels).find_hidden(Course.new(@car, @steering))
}

// A point of the path, and a small or thin panel that's over it.
data Target { part: Part, travel: F64, is_behind_bumper: Bool, panel: Panel }

// Returns none if the point that it drew isn't in the picture.
fn Scene.any_target(self) -> Target? {
  (part, side) = sim.one_of([
    (Part.left_corner, -0.5),
    (Part.between, between(-0.5, 0.5)),
    (Part.right_corner, 0.5),
  ])
  travel = between(0.0, @reach) * sim.one_of([1.0, 1.0, 0.1])
  point = plain.bumper_point(@car, @steering, side * @car.width, travel)
  if not plain.is_in_picture(@camera, point) { return none }

  spot = plain.spot_of(@camera, point)
  (left, width) = any_span_over(spot.x, @camera.width)
  (top, height) = any_span_over(spot.y, @camera.height)

  // Ground that's within the tolerance of what the bumper hides may be put down to the bumper.
  slack = 1.01e-5 * plain.slant(@camera, point)
  toward_bumper = GroundPoint {
    right: point.right - point.right.clamp(-slack, slack),
    behind: point.behind - slack,
  }

  is_behind_bumper = plain.is_behind_bumper(@car, @camera, toward_bumper)
  Target { part, travel, is_behind_bumper, panel: Panel { left, top, width, height } }
}

// The start and the length of some rows or columns, which have this place in their first or last.
fn any_span_over(place: F64, side: Int) -> (Int, Int) {
  at = place.round().to_int_clamped(0, side - 1)
  sim.one_of([(at, 1), (at, 1), (at, 1), (at, 1), (0, at + 1), (at, side - at)])
}

fn Target.is_in(self, report: [Hidden]) -> Bool {
  report.any(h => {
    h.part == @part
      and h.from <= @travel <= h.to
      and (h.cause == :outside_picture or @is_behind_bumper)
  })
}

test "whatever point of the path a panel hides, its part is reported there" (_seed: u32) {
  var scene = any_scene()
  scene.camera = enlarged(scene.camera, sim.one_of([1, 16, 200]))
  for _ in 0..6 {
    target = scene.any_target() else continue
    expect target.is_in(scene.report([target.panel]))
  }
}

// Whether a panel that was a pixel larger would hide some of a part, within 4 cm of this travel.
fn Scene.has_panel_near(self, panels: [Panel], part: Part, travel: F64) -> Bool {
  (from, to) = (max(travel - 0.04, 0.0), min(travel + 0.04, @reach))
  for count in [16, 100, 800] {
    sides: List<F64> = match part {
      :left_corner => [-0.5]
      :between => List.filled_by(4 * count + 1, i => F64(i) / F64(4 * count) - 0.5)
      :right_corner => [0.5]
    }

    for i in 0..=count {
      for side in sides {
        at = from + (to - from) * F64(i) / F64(count)
        point = plain.bumper_point(@car, @steering, side * @car.width, at)
        spot = plain.spot_of(@camera, point)
        is_under = panels.any(p => {
          F64(p.left) - 1.5 <= spot.x <= F64(p.left + p.width) + 0.5
            and F64(p.top) - 1.5 <= spot.y <= F64(p.top + p.height) + 0.5
        })

        // The bumper only counts as hiding its own edge if it hides the first millimeter too.
        judged = if at == 0.0 { GroundPoint { ..point, behind: 0.001 } } else { point }
        if is_under and not plain.is_behind_bumper(@car, @camera, judged) { return true }
      }
    }
  }

  false
}

test "panels add nothing to a report that's over a pixel and 4 cm from them" (_seed: u32) {
  scene = any_scene()
  on_path = [0; 8].filter_map(_ => scene.any_target()?.panel)
  panels = sim.one_of([on_path, any_panels(scene.camera)])
  found = scene.report(panels).filter(h => h.cause == :outside_picture)
  bare = scene.report([]).filter(h => h.cause == :outside_picture)
  for Hidden { part, from, to, .. } in found {
    for travel in [from, between(from, to), to] {
      expect bare.any(h => h.part == part and h.from <= travel <= h.to)
        or scene.has_panel_near(panels, part, travel)
    }
  }
}

test "panels take nothing from a report, and stretches that overlap are one" (_seed: u32) {
  var scene = any_scene()
  scene.camera = enlarged(scene.camera, sim.one_of([1, 16]))
  targets = [0; 8].filter_map(_ => scene.any_target())
  found = scene.report(targets.map(target => target.panel))
  expect targets.all(target => target.is_in(found))
  for h in scene.report([]) {
    expect found.any(
      f => f.part == h.part and f.cause == h.cause and f.from <= h.from < h.to <= f.to
    )
  }

  expect found.map(h => h.from).is_sorted()
  for i, h in found {
    expect found[..i].all(f => f.part != h.part or f.cause != h.cause or f.to <= h.from)
  }
}

test "a lens that's too extreme to follow doesn't hold up the search" {
  var camera = readme_camera
  (camera.lens.focal_x, camera.lens.focal_y) = (each(1e9, 1e300), each(440.0, 1e15))
  scene = Scene { car: hatchback, camera, steering: each(0.0, 25.0), reach: 3.0 }
  column = Panel { left: 641, top: 0, width: 1, height: 800 }
  row = Panel { left: 0, top: 401, width: 1280, height: 1 }
  outside = scene.report([column, row]).filter(h => h.cause == :outside_picture)
  expect outside.map(h => (h.part, h.from, h.to)) == Part.all.map(part => (part, 0.0, 3.0))
}
