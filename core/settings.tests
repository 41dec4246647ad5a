test "a length can be from 1 mm to 100 m" {
  expect check_length("car.width", each(0.001, 100.0)) succeeds
  expect check_length("car.width", each(0.00099, 100.01, F64.nan())) fails BadSetting { .. }
}
