test "the default style is accepted" {
  check_style(Style {})
  expect Style {}.reach() == 3.0
}

test "a style reaches as far as its last band, and nowhere if it has none" {
  (count, reach) = each((0, 0.0), (1, 0.5), (2, 1.5))
  expect Style { bands: Style {}.bands.first_items(count) }.reach() == reach
}

test "each band has to end farther away than the one before it" {
  until = each(0.5, 0.4, F64.nan(), 3000.0)
  style = Style { bands: [Band { until: 0.5, color: red }, Band { until, color: green }] }
  expect check_style(style) fails BadSetting { name: "style.bands[1].until", .. }
}

test "a band can be as short as 1 mm, and no shorter" {
  (until, is_accepted) = each((0.501, true), (0.5009, false))
  style = Style { bands: [Band { until: 0.5, color: red }, Band { until, color: green }] }
  expect (check_style(style) succeeds) == is_accepted
}

test "a band of 1 mm is accepted where adding 0.001 to its start rounds up" {
  bands = [Band { until: 0.281, color: red }, Band { until: 0.282, color: green }]
  expect check_style(Style { bands }) succeeds
}

test "a band for every millimeter of the longest path is accepted" {
  bands = List.filled_by(100_000, i => Band { until: F64(i + 1) / 1000.0, color: red })
  expect check_style(Style { bands }) succeeds
}

test "a style that can't be drawn is refused" {
  style = each(
    Style { bands: [] },
    Style { bands: [Band { until: 0.0, color: red }] },
    Style { line_width: 0.0 },
    Style { line_opacity: 1.01 },
    Style { fill_opacity: -0.01 },
  )

  expect check_style(style) fails BadSetting { .. }
}
