test "the arctangent is within its stated error" {
  for i in 0..=1000 {
    x = F32(i) / 1000.0
    expect F64(arctangent(x)).is_near(F64(x).atan(), 1.2e-5)
  }
}
