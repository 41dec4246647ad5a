// Examples of drawing on YUV frames, and of those that are refused.

import reversing { BadFrame, BadSteering, Band, Camera, Encoding, Overlay, Plane, Style }
import ./frames { Buffer, Format, Frame, drawn, gray }
import ./samples { hatchback, low_camera, readme_camera, tailgate_camera, usual }

test "a bar and the tints are drawn, and the sky, the bumper and other ground aren't" {
  frame = drawn(each(Format.all), readme_camera)
  expect frame.shows(640, 590, [101, 99, 213])
  expect frame.shows(640, 500, [85, 108, 135]) and frame.shows(640, 330, [77, 121, 114])
  expect [(640, 100), (640, 760), (100, 400)].all(((x, y)) => frame.pixel(x, y) == gray)
}

test "one overlay serves every format in turn, with the same report" {
  overlay = Overlay.new(hatchback, readme_camera)
  for format in Format.all {
    var frame = Frame.gray(format, readme_camera)
    expect frame.draw(overlay, usual, 25.0).map(hidden => "{hidden}") == [
      "the left corner's path is behind the bumper from 0.00 m to 0.12 m",
      "ground between the corners is behind the bumper from 0.00 m to 0.16 m",
      "the right corner's path is behind the bumper from 0.00 m to 0.16 m",
    ]
  }
}

test "a band's color is converted to the frame's encoding" {
  (encoding, expected): (Encoding, [u8; 3]) = each(
    (Encoding { standard: :bt601, range: :full }, [100, 96, 225]),
    (Encoding { standard: :bt709, range: :limited }, [87, 108, 213]),
    (Encoding { standard: :bt709, range: :full }, [83, 106, 225]),
  )

  expect drawn(each(Format.all), readme_camera, Style {}, encoding).shows(640, 590, expected)
}

test "an opaque blue line has the greatest U that fits in a byte" {
  style = Style { bands: [Band { until: 0.5, color: 0x00_00_ff }], line_opacity: 1.0 }
  frame = drawn(each(Format.all), readme_camera, style, Encoding { ..usual, range: :full })
  expect frame.pixel(640, 590) == [29, 255, 107]
}

test "where yellow and red share a U and V, they're red's" {
  frame = drawn(each(Format.all), readme_camera)
  for x in [922, 923] {
    expect frame.shows(x, 552, if frame.format == :nv12 { [174, 99, 213] } else { [174, 39, 160] })
    expect frame.shows(x, 553, [101, 99, 213])
  }

  expect frame.shows(924, 552, [174, 99, 213]) and frame.shows(925, 552, [101, 99, 213])
}

test "a pixel that shares its U and V with the bumper changes only in Y" {
  frame = drawn(each(Format.all), readme_camera)
  expect frame.shows(844, 704, [69, 128, 128]) and frame.pixel(845, 704) == gray
}

test "a widened line keeps its color" {
  frame = drawn(each(Format.all), low_camera)
  expect frame.shows(318, 241, [103, 110, 93])
  expect frame.shows(318, 240, if frame.format == :nv12 { [60, 110, 93] } else { gray })
}

test "a bar on the horizon doesn't color the sky" {
  var style = Style {}
  style.bands[2].until = 100.0
  frame = drawn(each(Format.all), low_camera, style)
  expect frame.shows(318, 209, if frame.format == :nv12 { [84, 128, 128] } else { [84, 118, 109] })
  expect frame.pixel(318, 208) == gray
}

// Padding has the value 7.
fn padded(frame: Frame, y_stride: Int, uv_stride: Int) -> Frame {
  var result = frame
  for i, edit plane in result.planes {
    stride = [y_stride, uv_stride][i]
    padding = List.filled(stride - plane.stride, u8(7))
    plane = Buffer {
      bytes: plane.bytes.chunks(plane.stride).map(row => copy row).join(padding),
      stride,
    }
  }

  result
}

test "each of NV12's planes has its own padding, which is left alone" {
  var frame = padded(Frame.gray(:nv12, readme_camera), 1283, 1344)
  var expected = padded(drawn(:nv12, readme_camera), 1283, 1344)
  size = each(537_536, 537_600)
  frame.planes[1].bytes.grow_to(size, 7)
  expected.planes[1].bytes.grow_to(size, 7)
  _ = frame.draw(Overlay.new(hatchback, readme_camera), usual, 0.0)
  expect frame == expected and frame.planes[1].bytes.size == size
}

test "a plane that's a byte short or over is named, and neither is drawn on" {
  (i, size, plane, fault) = each(
    (1, 537_535, Plane.uv, "the UV plane is too short"),
    (1, 537_601, Plane.uv, "the UV plane has spare rows"),
    (0, 1_026_396, Plane.y, "the Y plane is too short"),
    (0, 1_026_401, Plane.y, "the Y plane has spare rows"),
  )

  var frame = padded(Frame.gray(:nv12, readme_camera), 1283, 1344)
  frame.planes[i].bytes = List.filled(size, 128)
  before = frame
  expect frame.draw(Overlay.new(hatchback, readme_camera), usual, 0.0) fails BadFrame(e)
    and e is :too_short(found) | :spare_rows(found)
    and found.plane == plane
    and "{e}".starts_with(fault)
  expect frame == before
}

test "of several faults, the Y plane's is named first, and the steering angle's last" {
  (first, plane) = each((0, Plane.y), (1, Plane.uv))
  var frame = Frame.gray(:nv12, low_camera)
  for i in first..2 { frame.planes[i].stride = 639 }
  expect frame.draw(Overlay.new(hatchback, low_camera), usual, 90.0) fails BadFrame(e)
    and e is :short_stride(found)
    and found.plane == plane
}

test "a packed frame's stride has to be a row's length or more" {
  var frame = Frame.gray(each(:yuyv, :uyvy), readme_camera)
  frame.planes[0].stride = 2559
  before = frame
  expect frame.draw(Overlay.new(hatchback, readme_camera), usual, 0.0) fails :short_stride(_)
  expect frame == before
}

test "nothing is drawn for a bad steering angle" {
  format = each(Format.all)
  var frame = Frame.gray(format, low_camera)
  expect frame.draw(
    Overlay.new(hatchback, low_camera),
    usual,
    each(90.0, F64.nan()),
  ) fails BadSteering { .. }
  expect frame == Frame.gray(format, low_camera)
}

test "an odd width is refused, though the overlay still draws 32-bit frames" {
  camera = Camera { ..low_camera, width: 641 }
  overlay = Overlay.new(hatchback, camera)
  var frame = Frame.gray(each(Format.all), camera), pixels = List.filled(641 * 480, u32(0))
  expect frame.draw(overlay, usual, 0.0) fails :odd_width(641)
  expect frame == Frame.gray(frame.format, camera)
  _ = overlay.draw(edit pixels, 641, 0.0)
  expect pixels[241 * 641 + 318] != 0
}

test "an odd height is refused in NV12 alone" {
  camera = Camera { ..low_camera, height: 481 }
  overlay = Overlay.new(hatchback, camera)
  var frame = Frame.gray(:nv12, camera), pixels = List.filled(640 * 481, u32(0))
  expect frame.draw(overlay, usual, 0.0) fails :odd_height(481)
  expect frame == Frame.gray(:nv12, camera)
  expect drawn(each(:yuyv, :uyvy), camera).shows(318, 241, [103, 110, 93])
  _ = overlay.draw(edit pixels, 640, 0.0)
  expect pixels[241 * 640 + 318] != 0
}

test "a plane of one row can have any stride" {
  format = each(Format.all)
  (height, i) = if format == :nv12 { (2, 1) } else { (1, 0) }
  var camera = Camera { ..tailgate_camera, width: 160, height }
  camera.lens.center_y = 0.0
  var frame = Frame.gray(format, camera)
  frame.planes[i].stride = each(1 << 56, Int.max_value())
  _ = frame.draw(Overlay.new(hatchback, camera), usual, 0.0)
  expect frame.planes[i].bytes == drawn(format, camera).planes[i].bytes
  expect frame.planes[i].bytes != Frame.gray(format, camera).planes[i].bytes
}
