import /tests/plain
import ./style { green, red, yellow }

test "the default bands' colors in BT.601 with limited range" {
  encoding = Encoding { standard: :bt601, range: :limited }
  expect encode(red, encoding) == Yuv { y: 106, u: 96, v: 222 }
  expect encode(yellow, encoding) == Yuv { y: 187, u: 29, v: 163 }
  expect encode(green, encoding) == Yuv { y: 145, u: 93, v: 59 }
}

test "BT.709's color bars have their published values" {
  encoding = Encoding { standard: :bt709, range: :limited }
  expect encode(0xff_ff_ff, encoding) == Yuv { y: 235, u: 128, v: 128 }
  expect encode(0xff_00_00, encoding) == Yuv { y: 63, u: 102, v: 240 }
  expect encode(0x00_ff_00, encoding) == Yuv { y: 173, u: 42, v: 26 }
  expect encode(0x00_00_ff, encoding) == Yuv { y: 32, u: 240, v: 118 }
  expect encode(0x00_00_00, encoding) == Yuv { y: 16, u: 128, v: 128 }
}

test "a half is rounded up, unless that wouldn't fit in a byte" {
  encoding = Encoding { standard: :bt601, range: :full }
  expect encode(0xff_ff_00, encoding) == Yuv { y: 226, u: 1, v: 149 }
  expect encode(0x00_00_ff, encoding) == Yuv { y: 29, u: 255, v: 107 }
  expect encode(0xff_00_00, encoding) == Yuv { y: 76, u: 85, v: 255 }
}

test "any color is encoded as the plain calculation would encode it" (
  color: u32,
  encoding: Encoding,
) {
  Yuv { y, u, v } = encode(color, encoding)
  expect [y, u, v] == plain.yuv_of(color, encoding)
}
