fn refusal(plane: Plane, width: Side, height: Side, size: Size, stride: Int) -> Text {
  check_plane(plane, width, height, size, stride) catch e { return "{e}" }
  "none"
}

test "a plane's last row may have any of its padding" {
  expect check_plane(:uv, 1280, 800, each(537_536, 537_537, 537_600), 1344) succeeds
  expect check_plane(:y, 1280, 800, each(1_026_397, 1_026_400), 1283) succeeds
  expect check_plane(each(:yuyv, :uyvy), 1280, 800, each(2_048_799, 2_048_800), 2561) succeeds
}

test "a refusal says what's wrong, and in which plane" {
  expect refusal(:uv, 1280, 800, 537_535, 1344)
    == "the UV plane is too short: it has 537535 bytes, for 400 rows of 1280 with a stride of 1344"
  expect refusal(:y, 1280, 800, 1_024_001, 1280)
    == "the Y plane has spare rows: it has 1024001 bytes, for 800 rows of 1280 with a stride of 1280"
  expect refusal(:yuyv, 1280, 800, 2559 * 800, 2559)
    == "the YUYV plane has a stride that's shorter than a row: "
      + "it has 2047200 bytes, for 800 rows of 2560 with a stride of 2559"
  expect refusal(each(Plane.all), 641, 481, 0, 0)
    == "a YUV frame needs an even width, and the camera's is 641"
  expect refusal(each(:y, :uv), 640, 481, 0, 0)
    == "an NV12 frame needs an even height, and the camera's is 481"
}

test "the most extreme strides are refused, unless there's only one row" {
  plane = each(Plane.all)
  expect check_plane(plane, 2, 4, 8, each(Int.min_value(), -4, 0)) fails :short_stride(_)
  expect check_plane(plane, 2, 4, 8, Int.max_value()) fails :too_short(_)
  expect check_plane(:uv, 2, 2, 8, Int.max_value()) succeeds
}
