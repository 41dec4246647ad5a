const last_pixel = Panel { left: 1279, top: 799, width: 1, height: 1 }

fn refusal(panels: [Panel]) -> Text? {
  check_panels(panels, 1280, 800) catch e { return "{e}" }
  none
}

test "a panel can be one pixel or the whole picture, and there can be up to eight" {
  panel = each(last_pixel, Panel { left: 0, top: 0, width: 1280, height: 800 })
  expect refusal(List.filled(each(0, 1, 8), panel)) is none
}

test "nine panels are refused, before any one of them is looked at" {
  panel = each(last_pixel, Panel { ..last_pixel, width: 0 })
  expect refusal(List.filled(9, panel)) == "panels must be 8 or fewer"
}

test "a panel with no pixels is refused, and its width is named first" {
  (width, height, field) =
    each((0, 10, "width"), (10, -1, "height"), (10, 0, "height"), (Int.min_value(), 0, "width"))
  expect refusal([Panel { left: 0, top: 0, width, height }])
    == "panels[0].{field} must be 1 or more"
}

test "a panel is refused if any of it is outside the picture" {
  most = Int.max_value()
  (left, top, width, height) = each(
    (1279, 799, 2, 1),
    (1279, 799, 1, 2),
    (0, 800, 1, 1),
    (-1, 0, 10, 10),
    (0, -1, 10, 10),
    (1, 0, most, 1),
    (0, most, 1, most),
  )

  expect refusal([Panel { left, top, width, height }])
    == "panels[0] must be all inside the picture, which is 1280 by 800 pixels"
}

test "of several bad panels, the first is named" {
  panels = [last_pixel, Panel { ..last_pixel, top: 800 }, Panel { ..last_pixel, width: 0 }]
  expect check_panels(panels, 1280, 800) fails BadSetting { name: "panels[1]", .. }
}
