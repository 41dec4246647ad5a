test "a BMP file has its header, and then the pixels from the top row down" {
  file = bmp(Picture { width: 1, height: 2, pixels: [0x11_22_33, 0x44_55_66] })
  expect file.starts_with("BM") and file.le32(2) == 62 and file.le32(10) == 54
  expect file.le32(18) == 1 and file.le32(22) == 0xffff_fffe and file.le16(28) == 32
  expect file[54..] == [0x33, 0x22, 0x11, 0, 0x66, 0x55, 0x44, 0]
}
