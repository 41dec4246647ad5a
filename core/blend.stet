// Mixes a color into a run of pixels.
//
// Each of a pixel's three low bytes is mixed to the nearest value, and its top byte is kept. The
// work is done on halves of pixels, since a vector multiplies 16-bit numbers much faster.

import ./lanes { lanes }

// How much of a band's color is mixed in, in 256ths.
pub type Weight = u32 where it <= 256
pub type ShortWeight = u16 where it <= 256

// A weight for each half of each pixel.
type HalfWeights = [ShortWeight; 2 * lanes]

// A pixel with a color mixed into it.
pub spec fn mixed(pixel: u32, color: u32, weight: Weight) -> u32 {
  opaque

  claim result >> 24 == pixel >> 24
  claim if weight == 0 { result == pixel }
  claim if weight == 256 { result & 0xff_ffff == color & 0xff_ffff }

  blue = mixed_byte(pixel & 0xff, color & 0xff, weight)
  green = mixed_byte((pixel >> 8) & 0xff, (color >> 8) & 0xff, weight)
  red = mixed_byte((pixel >> 16) & 0xff, (color >> 16) & 0xff, weight)
  u32(blue + (green << 8) + (red << 16) + ((pixel >> 24) << 24))
}

pub spec fn mixed_byte(before: Int, added: Int, weight: Int) -> Int {
  require 0 <= before <= 255, 0 <= added <= 255, 0 <= weight <= 256

  claim 0 <= result <= 255
  claim if weight == 0 { result == before }
  claim if weight == 256 { result == added }

  (before * (256 - weight) + added * weight + 128) / 256
}

// Each pixel has its own color and weight.
pub inline fn blend(edit pixels: [u32], colors: [u32; lanes], weights: [Weight; lanes]) {
  require pixels.size == lanes

  claim every k in 0..lanes { pixels[k] == mixed((old pixels)[k], colors[k], weights[k]) }

  mix_halves(edit pixels, colors, for_halves(weights, 1), for_halves(weights, 0))
}

// Every pixel has the same color and weight.
pub inline fn tint(edit pixels: [u32], color: u32, weight: Weight) {
  require pixels.size == lanes

  claim every k in 0..lanes { pixels[k] == mixed((old pixels)[k], color, weight) }

  mix_halves(edit pixels, [color; lanes], [u16(weight); 2 * lanes], for_halves([weight; lanes], 0))
}

// Gives each pixel's weight to its low half, and `share` times that to its high half.
inline fn for_halves(weights: [Weight; lanes], share: u32) -> HalfWeights {
  require share <= 1

  claim every k in 0..lanes {
    result[2 * k] == weights[k] and result[2 * k + 1] == if share == 1 { weights[k] } else { 0 }
  }

  var halves = [ShortWeight(0); 2 * lanes]
  for k in 0..lanes {
    pair = weights[k] + ((weights[k] * share) << 16)
    halves[2 * k] = u16(pair & 0xffff)
    halves[2 * k + 1] = u16(pair >> 16)
  }

  halves
}

// The weights are for the low byte and the high byte of each half.
inline fn mix_halves(
  edit pixels: [u32],
  colors: [u32; lanes],
  low_weights: HalfWeights,
  high_weights: HalfWeights,
) {
  require pixels.size == lanes
  proved require every k in 0..lanes {
    low_weights[2 * k + 1] == low_weights[2 * k]
      and high_weights[2 * k] == low_weights[2 * k]
      and high_weights[2 * k + 1] == 0
  }

  claim every k in 0..lanes {
    pixels[k] == mixed((old pixels)[k], colors[k], low_weights[2 * k])
  }

  before = halves_of(pixels)
  added = halves_of(colors)
  var halves = [u16(0); 2 * lanes]
  for k in 0..2 * lanes {
    invariant every j in 0..k {
      halves[j] == mixed_half(before[j], added[j], low_weights[j], high_weights[j])
    }

    low = mix(before[k] & 0xff, added[k] & 0xff, low_weights[k])
    high = mix(before[k] >> 8, added[k] >> 8, high_weights[k])
    halves[k] = (low >> 8) | (high & 0xff00)
    proof high_bytes_join(low, high)
    prove halves[k] == mixed_half(before[k], added[k], low_weights[k], high_weights[k])
  }

  var wholes = [u32(0); lanes]
  for k in 0..lanes {
    invariant every j in 0..k { wholes[j] == mixed(pixels[j], colors[j], low_weights[2 * j]) }

    wholes[k] = u32(halves[2 * k]) | (u32(halves[2 * k + 1]) << 16)
    prove wholes[k] == halves[2 * k] + halves[2 * k + 1] * 0x1_0000
    proof halves_make_pixel(pixels[k], colors[k], low_weights[2 * k])
  }

  for k in 0..lanes { pixels[k] = wholes[k] }
}

spec fn mixed_half(before: u16, added: u16, low: ShortWeight, high: ShortWeight) -> Int {
  opaque

  mixed_byte(before & 0xff, added & 0xff, low) + mixed_byte(before >> 8, added >> 8, high) * 256
}

pub proof fn high_bytes_join(low: u16, high: u16) {
  claim ((low >> 8) | (high & 0xff00)) == low / 256 + high / 256 * 256
}

proof fn halves_make_pixel(pixel: u32, color: u32, weight: ShortWeight) {
  claim mixed(pixel, color, weight)
    == mixed_half(u16(pixel & 0xffff), u16(color & 0xffff), weight, weight)
      + mixed_half(u16(pixel >> 16), u16(color >> 16), weight, 0) * 0x1_0000
}

// The answer is in the result's high byte.
pub inline fn mix(before: u16, added: u16, weight: ShortWeight) -> u16 {
  require before <= 255, added <= 255

  before * (256 - weight) + (added * weight + 128)
}

inline fn halves_of(pixels: [u32]) -> [u16; 2 * lanes] {
  require pixels.size == lanes

  claim every k in 0..lanes {
    result[2 * k] == pixels[k] & 0xffff and result[2 * k + 1] == pixels[k] >> 16
  }

  var row = [u32(0); lanes], halves = [u16(0); 2 * lanes]
  for k in 0..lanes { row[k] = pixels[k] }
  for k in 0..lanes {
    halves[2 * k] = u16(row[k] & 0xffff)
    halves[2 * k + 1] = u16(row[k] >> 16)
  }

  halves
}
