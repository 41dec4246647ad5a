// Turns the pixels' marks into what's blended into their Y, U and V.
//
// The marks are tagged `:by_index`, so each tag is its band's place in a `Palette`.

import masks { Lane16 }
import cpu/simd
import ./blend { ShortWeight, Weight, mixed_byte }
import ./encoding { Encoding, Yuv, encode }
import ./lanes { lanes }
import ./paint { Mark, Marks }
import ./style { Band, max_bands }
import ./tiles { tile_height }

// Each band's color as 0xVVUUYY, so that one load fetches all three.
pub type Palette { colors: List<u32> } where 1 <= colors.size <= max_bands

pub fn Palette.new(bands: [Band], encoding: Encoding) -> Palette {
  require 1 <= bands.size <= max_bands

  claim every i, band in bands {
    Yuv { y, u, v } = encode(band.color, encoding)
    result.luma(u32(i)) == y and result.chroma(u32(i), 0) == u and result.chroma(u32(i), 1) == v
  }

  Palette { colors: bands.map(band => packed(encode(band.color, encoding))) }
}

fn packed(color: Yuv) -> u32 {
  claim result & 0xff == color.y
  claim (result >> 8) & 0xff == color.u and (result >> 16) & 0xff == color.v

  u32(color.y) | (u32(color.u) << 8) | (u32(color.v) << 16)
}

pub spec fn Palette.luma(self, band: u32) -> Sample { u16(@at(band) & 0xff) }

// It's the U for a pixel in an even column, and the V for one in an odd column.
pub spec fn Palette.chroma(self, band: u32, x: Int) -> Sample {
  u16(if x % 2 == 0 { (@at(band) >> 8) & 0xff } else { (@at(band) >> 16) & 0xff })
}

// A pixel that's on no band reads the last color, and gives it no weight.
inline fn Palette.at(self, band: u32) -> u32 { @colors[min(band, u32(@colors.size - 1))] }

pub type Sample = u16 where it <= 255

// For each pixel of a run, the value that one of its samples is blended toward, and how far.
pub data Coat { values: [Sample; lanes], weights: [ShortWeight; lanes] }

pub spec fn Coat.has(self, k: Lane16, value: Sample, weight: Weight) -> Bool {
  @values[k] == value and @weights[k] == weight
}

// The same, except that a value with no weight can be anything.
pub spec fn Coat.blends(self, k: Lane16, value: Sample, weight: Weight) -> Bool {
  @weights[k] == weight and (weight == 0 or @values[k] == value)
}

pub spec fn Coat.on(self, k: Lane16, byte: u8) -> Int { mixed_byte(byte, @values[k], @weights[k]) }

// `chroma` has the U in each even pixel's lane, and the V in each odd one's.
pub data Coats { luma: Coat, chroma: Coat }

pub type TileCoats = [Coats; tile_height]

inline fn Coats.blank() -> Coats {
  nothing = Coat { values: [0; lanes], weights: [0; lanes] }
  Coats { luma: nothing, chroma: nothing }
}

// For a tile that's all ground, and has one mark all over.
pub inline fn even_coats(mark: Mark, palette: Palette) -> TileCoats {
  claim every coats in result {
    every k in 0..lanes {
      coats.luma.has(k, palette.luma(mark.tag), mark.weight)
        and coats.chroma.has(k, palette.chroma(mark.tag, k), mark.weight)
    }
  }

  (colors, weights) = ([palette.at(mark.tag); lanes], [mark.weight; lanes])
  [Coats { luma: luma_coat(colors, weights), chroma: chroma_coat(colors, weights) }; tile_height]
}

// A U and V are shared by two pixels of a row, and with `shares_rows` by the two below them too.
pub inline fn tile_coats(
  marks: [Marks; tile_height],
  palette: Palette,
  shares_rows: Bool,
) -> TileCoats {
  claim every row, coats in result {
    both = shared_marks(marks[row], marks[if shares_rows { partner(row) } else { row }])
    every k in 0..lanes {
      coats.luma.has(k, palette.luma(marks[row].tag[k]), marks[row].weight[k])
        and coats.chroma.is_shared(k, both, palette)
    }
  }

  var coats = [Coats.blank(); tile_height]
  for row in 0..tile_height {
    coats[row].luma = luma_coat(colors_of(marks[row], palette), marks[row].weight)
  }

  if shares_rows {
    for half in 0..tile_height / 2 {
      chroma = shared_coat(shared_marks(marks[2 * half], marks[2 * half + 1]), palette)
      (coats[2 * half].chroma, coats[2 * half + 1].chroma) = (chroma, chroma)
    }
  } else {
    for row in 0..tile_height { coats[row].chroma = shared_coat(marks[row], palette) }
  }

  coats
}

// The other row or column of a pair.
pub spec fn partner(i: Int) -> Int {
  if i % 2 == 0 { i + 1 } else { i - 1 }
}

pub spec fn Coat.is_shared(self, k: Lane16, marks: Marks, palette: Palette) -> Bool {
  nearest = min(marks.tag[k], marks.tag[partner(k)])
  greatest = max(marks.weight[k], marks.weight[partner(k)])
  is_ground = marks.is_ground[k] != 0 and marks.is_ground[partner(k)] != 0
  @has(k, palette.chroma(nearest, k), if is_ground { greatest } else { 0 })
}

inline fn shared_coat(marks: Marks, palette: Palette) -> Coat {
  claim every k in 0..lanes { result.is_shared(k, marks, palette) }

  pairs = shared_marks(marks, with_pairs_swapped(marks))
  var weights = [Weight(0); lanes]
  for k in 0..lanes {
    weights[k] = if pairs.is_ground[k] != 0 { pairs.weight[k] } else { 0 }
  }

  chroma_coat(colors_of(pairs, palette), weights)
}

// Two pixels together have the nearer band and the greater weight, and are ground if both are.
pub inline fn shared_marks(a: Marks, b: Marks) -> Marks {
  claim every k in 0..lanes {
    result.tag[k] == min(a.tag[k], b.tag[k])
      and result.weight[k] == max(a.weight[k], b.weight[k])
      and result.is_ground[k] == min(a.is_ground[k], b.is_ground[k])
  }

  var both = a
  for k in 0..lanes {
    both.tag[k] = min(a.tag[k], b.tag[k])
    both.weight[k] = max(a.weight[k], b.weight[k])
    both.is_ground[k] = min(a.is_ground[k], b.is_ground[k])
  }

  both
}

inline fn with_pairs_swapped(marks: Marks) -> Marks {
  claim every k in 0..lanes {
    result.tag[k] == marks.tag[partner(k)]
      and result.weight[k] == marks.weight[partner(k)]
      and result.is_ground[k] == marks.is_ground[partner(k)]
  }

  var swapped = marks
  for k in 0..lanes {
    swapped.tag[k] = marks.tag[k ^ 1]
    swapped.weight[k] = marks.weight[k ^ 1]
    swapped.is_ground[k] = marks.is_ground[k ^ 1]
  }

  swapped
}

inline fn colors_of(marks: Marks, palette: Palette) -> [u32; lanes] {
  claim every k in 0..lanes { result[k] == palette.at(marks.tag[k]) }

  simd.enable_gathers()
  var colors = [u32(0); lanes]
  for k in 0..lanes { colors[k] = palette.at(marks.tag[k]) }
  colors
}

inline fn luma_coat(colors: [u32; lanes], weights: [Weight; lanes]) -> Coat {
  claim every k in 0..lanes { result.has(k, u16(colors[k] & 0xff), weights[k]) }

  var coat = Coat { values: [0; lanes], weights: [0; lanes] }
  for k in 0..lanes {
    (coat.values[k], coat.weights[k]) = (u16(colors[k] & 0xff), u16(weights[k]))
  }

  coat
}

inline fn chroma_coat(colors: [u32; lanes], weights: [Weight; lanes]) -> Coat {
  claim every k in 0..lanes {
    sample = if k % 2 == 0 { colors[k] >> 8 } else { colors[k] >> 16 }
    result.has(k, u16(sample & 0xff), weights[k])
  }

  var samples = [u32(0); lanes]
  for k in 0..lanes {
    samples[k] = if k % 2 == 0 { colors[k] >> 8 } else { colors[k] >> 16 }
  }

  luma_coat(samples, weights)
}
