test "each of a pixel's colors is mixed by itself, to the nearest value" (
  pixel: u32,
  color: u32,
  weight: Weight,
) {
  mixed = blend(pixel, color, weight).le_bytes()
  for i in 0..3 {
    (from, to) = (F64(pixel.le_bytes()[i]), F64(color.le_bytes()[i]))
    expect F64(mixed[i]) == (from + (to - from) * F64(weight) / 256.0).round()
  }

  expect mixed[3] == pixel.le_bytes()[3]
}
