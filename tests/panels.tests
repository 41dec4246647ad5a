// Examples of keeping off the dashboard's panels.

import reversing { Camera, Overlay, Panel, Style }
import ./frames { Format, Frame, drawn, flat_picture, gray, gray_pixel }
import ./samples { hatchback, readme_camera, usual }

const wide_lines = Style { line_width: 0.3 }

const banner = Panel { left: 0, top: 0, width: 1280, height: 200 }
const sidebar = Panel { left: 993, top: 0, width: 287, height: 800 }

fn marked(overlay: Overlay, steering: F64 = 0.0) -> List<u32> {
  var pixels = flat_picture(readme_camera).pixels
  _ = overlay.draw(edit pixels, 1280, steering)
  pixels
}

test "a banner that's clear of the path changes no pixel, but has no ground points" {
  overlay = Overlay.new(hatchback, readme_camera, panels: [banner])
  bare = Overlay.new(hatchback, readme_camera)
  for steering in [0.0, 25.0] { expect marked(overlay, steering) == marked(bare, steering) }
  expect overlay.ground_at(640, 199) is none and bare.ground_at(640, 199) is not none
  expect overlay.ground_at(640, 200) is some(point) and point.behind.is_near(7.14, 0.005)
}

test "a line stops at a panel's edge, whether or not the camera is mirrored" {
  camera = Camera { ..readme_camera, is_mirrored: each(true, false) }
  pixels = marked(Overlay.new(hatchback, camera, wide_lines, [sidebar]))
  expect pixels[640 * 1280 + 992] == 0xef_2e_2e and pixels[640 * 1280 + 993] == gray_pixel
  expect marked(Overlay.new(hatchback, camera, wide_lines))[640 * 1280 + 993] == 0xef_2e_2e
}

test "a pixel that shares its U and V with a panel changes only in Y" {
  frame = drawn(each(Format.all), readme_camera, wide_lines, panels: [sidebar])
  expect frame.shows(991, 640, [101, 99, 213]) and frame.shows(992, 640, [101, 128, 128])
  expect frame.pixel(993, 640) == gray
}

test "a pixel above a panel only shares its U and V with it in NV12" {
  panel = Panel { left: 992, top: 641, width: 288, height: 159 }
  frame = drawn(each(Format.all), readme_camera, wide_lines, panels: [panel])
  expect frame.shows(992, 640, if frame.format == :nv12 { [101, 128, 128] } else { [101, 99, 213] })
  expect frame.pixel(992, 641) == gray
}

test "small panels that overlap keep just their own pixels" {
  panels = [1, 2].map(width => Panel { left: 995, top: 640, width, height: 1 })
  var expected = marked(Overlay.new(hatchback, readme_camera, wide_lines))
  for x in [995, 996] {
    expect expected[640 * 1280 + x] != gray_pixel
    expected[640 * 1280 + x] = gray_pixel
  }

  expect marked(Overlay.new(hatchback, readme_camera, wide_lines, panels)) == expected
}

fn report(panels: [Panel], steering: F64) -> List<Text> {
  overlay = Overlay.new(hatchback, readme_camera, panels: panels)
  var pixels = flat_picture(readme_camera).pixels
  var frame = Frame.gray(each(Format.all), readme_camera)
  hidden = overlay.draw(edit pixels, 1280, steering)
  expect frame.draw(overlay, usual, steering) == hidden
  hidden.map(stretch => "{stretch}")
}

test "a banner that's clear of the path adds nothing to the report" {
  steering = each(0.0, 25.0)
  expect report([banner], steering) == report([], steering)
}

test "the path that a panel hides is reported, in every format" {
  expect report([Panel { left: 900, top: 0, width: 380, height: 800 }], 0.0)[3..] == [
    "ground between the corners is outside the picture from 0.12 m to 0.80 m",
    "the right corner's path is outside the picture from 0.12 m to 0.80 m",
  ]
}

test "so is ground between the corners, where both of them are in view" {
  expect report([Panel { left: 600, top: 400, width: 80, height: 100 }], 0.0)
    == report([], 0.0) + ["ground between the corners is outside the picture from 0.82 m to 1.40 m"]
}

test "panels that touch act as one" {
  (width, height, left, top) = each((40, 100, 640, 400), (80, 50, 600, 450))
  panels = [Panel { left: 600, top: 400, width, height }, Panel { left, top, width, height }]
  expect report(panels, 0.0)
    == report([], 0.0) + ["ground between the corners is outside the picture from 0.82 m to 1.40 m"]
}

const behind_bumper: List<Text> = [
  "the left corner's path is behind the bumper from 0.00 m to 0.14 m",
  "ground between the corners is behind the bumper from 0.00 m to 0.14 m",
  "the right corner's path is behind the bumper from 0.00 m to 0.14 m",
]

test "a panel over a tow bar has the ground behind it reported" {
  expect report([Panel { left: 600, top: 660, width: 80, height: 140 }], 0.0)
    == behind_bumper + ["ground between the corners is outside the picture from 0.12 m to 0.32 m"]
}

test "a panel over the whole picture hides all of the path that the bumper doesn't" {
  expect report([Panel { left: 0, top: 0, width: 1280, height: 800 }], 0.0)
    == behind_bumper + [
      "the left corner's path is outside the picture from 0.12 m to 3.00 m",
      "ground between the corners is outside the picture from 0.12 m to 3.00 m",
      "the right corner's path is outside the picture from 0.12 m to 3.00 m",
    ]
}
