// Mixes a color into a run of pixels.
//
// Each of a pixel's three low bytes is mixed to the nearest value, and its top byte is kept. The
// work is done on halves of pixels, since a vector multiplies 16-bit numbers much faster.

import ./ground { lanes }

// How much of a band's color is mixed in, in 256ths.
pub type Weight = u32 where it <= 256
type ShortWeight = u16 where it <= 256

// A weight for each half of each pixel.
type HalfWeights = [ShortWeight; 2 * lanes]

// Each pixel has its own color and weight.
pub inline fn blend(edit pixels: [u32], colors: [u32; lanes], weights: [Weight; lanes]) {
  require pixels.size == lanes

  claim every k in 0..lanes { pixels[k] >> 24 == (old pixels)[k] >> 24 }
  claim every k in 0..lanes { weights[k] > 0 or pixels[k] == (old pixels)[k] }

  mix_halves(edit pixels, colors, for_halves(weights, 1), for_halves(weights, 0))
}

// Every pixel has the same color and weight.
pub inline fn tint(edit pixels: [u32], color: u32, weight: Weight) {
  require pixels.size == lanes

  claim every k in 0..lanes { pixels[k] >> 24 == (old pixels)[k] >> 24 }

  mix_halves(edit pixels, [color; lanes], [u16(weight); 2 * lanes], for_halves([weight; lanes], 0))
}

// Gives each pixel's weight to its low half, and `share` times that to its high half.
inline fn for_halves(weights: [Weight; lanes], share: u32) -> HalfWeights {
  require share <= 1

  var halves = [ShortWeight(0); 2 * lanes]
  for k in 0..lanes {
    pair = weights[k] + ((weights[k] * share) << 16)
    halves[2 * k] = u16(pair & 0xffff)
    halves[2 * k + 1] = u16(pair >> 16)
  }

  halves
}

// The weights are for the low byte and the high byte of each half.
inline fn mix_halves(
  edit pixels: [u32],
  colors: [u32; lanes],
  low_weights: HalfWeights,
  high_weights: HalfWeights,
) {
  require pixels.size == lanes

  before = halves_of(pixels)
  added = halves_of(colors)
  var mixed = [u16(0); 2 * lanes]
  for k in 0..2 * lanes {
    low = mix(before[k] & 0xff, added[k] & 0xff, low_weights[k])
    high = mix(before[k] >> 8, added[k] >> 8, high_weights[k])
    mixed[k] = (low >> 8) | (high & 0xff00)
  }

  var joined = [u32(0); lanes]
  for k in 0..lanes {
    joined[k] = u32(mixed[2 * k]) | (u32(mixed[2 * k + 1]) << 16)
  }

  for k in 0..lanes { pixels[k] = joined[k] }
}

// The answer is in the result's high byte.
inline fn mix(before: u16, added: u16, weight: ShortWeight) -> u16 {
  require before <= 255, added <= 255

  before * (256 - weight) + (added * weight + 128)
}

inline fn halves_of(pixels: [u32]) -> [u16; 2 * lanes] {
  require pixels.size == lanes

  var row = [u32(0); lanes], halves = [u16(0); 2 * lanes]
  for k in 0..lanes { row[k] = pixels[k] }
  for k in 0..lanes {
    halves[2 * k] = u16(row[k] & 0xffff)
    halves[2 * k + 1] = u16(row[k] >> 16)
  }

  halves
}
