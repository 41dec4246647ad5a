// What the report says of the path that panels hide, however small they are.

import reversing { Hidden, Overlay, Panel, Part }
import ./samples { hatchback, readme_camera }

// The stretches that are outside the README's picture. Its panels mustn't change any others.
fn outside_picture(panels: [Panel], steering: F64) -> List<Hidden> {
  var pixels = List.filled(1280 * 800, u32(0))
  found = Overlay.new(hatchback, readme_camera, panels: panels).draw(edit pixels, 1280, steering)
  bare = Overlay.new(hatchback, readme_camera).draw(edit pixels, 1280, steering)
  expect found.filter(hidden => hidden.cause == :behind_bumper) == bare
  found.filter(hidden => hidden.cause == :outside_picture).sorted_by(hidden => Int(hidden.part))
}

test "a narrow panel that hides some of the red band is reported" {
  found = outside_picture([Panel { left: 641, top: 560, width: 16, height: 100 }], 0.0)
  expect found.map(hidden => hidden.part) == [Part.between]
  expect 0.25 <= found[0].from <= 0.3 and 0.602 <= found[0].to <= 0.65
}

test "a panel that's beside the path or on the bumper isn't" {
  (left, top, width, height) = each((1100, 560, 16, 100), (500, 770, 280, 30))
  expect outside_picture([Panel { left, top, width, height }], 0.0) == []
}

test "a thin panel across the picture is reported for both corners, and the ground between" {
  found = outside_picture([Panel { left: 0, top: 630, width: 1280, height: 4 }], 0.0)
  expect found.map(hidden => hidden.part) == Part.all
  for Hidden { part, from, to, .. } in found {
    expect 0.17 <= from <= 0.221
    expect if part == :between { 0.383 <= to <= 0.43 } else { 0.234 <= to <= 0.28 }
  }
}

test "one pixel on a corner's path is reported, until the wheels are turned away" {
  panels = [Panel { left: 967, top: 594, width: 1, height: 1 }]
  found = outside_picture(panels, 25.0)
  expect found.map(hidden => hidden.part) == [Part.between, :right_corner]
  expect found.all(hidden => 0.36 <= hidden.from <= 0.411 and 0.414 <= hidden.to <= 0.46)
  expect outside_picture(panels, -25.0) == []
}

test "one pixel between the corners is reported once, however many panels are on it" {
  panel = Panel { left: 719, top: 465, width: 1, height: 1 }
  found = outside_picture([panel], 25.0)
  expect found.map(hidden => hidden.part) == [Part.between]
  expect 0.96 <= found[0].from <= 1.007 and 1.012 <= found[0].to <= 1.06
  expect outside_picture(List.filled(8, panel), 25.0) == found
}
