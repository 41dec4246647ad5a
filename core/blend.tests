fn expect_mixed(after: u32, pixel: u32, color: u32, weight: Weight) {
  for i in 0..3 {
    (from, to) = (F64(pixel.le_bytes()[i]), F64(color.le_bytes()[i]))
    expect F64(after.le_bytes()[i]) == (from + (to - from) * F64(weight) / 256.0).round()
  }

  expect after.le_bytes()[3] == pixel.le_bytes()[3]
}

test "each of a pixel's colors is mixed by itself, to the nearest value" (
  pixels: [u32; lanes],
  colors: [u32; lanes],
  weights: [Weight; lanes],
) {
  var after = pixels
  blend(edit after, colors, weights)
  for k in 0..lanes { expect_mixed(after[k], pixels[k], colors[k], weights[k]) }
}

test "a tint is mixed in the same way" (pixels: [u32; lanes], color: u32, weight: Weight) {
  var after = pixels
  tint(edit after, color, weight)
  for k in 0..lanes { expect_mixed(after[k], pixels[k], color, weight) }
}
