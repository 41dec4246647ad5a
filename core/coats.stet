// Turns the pixels' marks into what's blended into their Y, U and V.
//
// Shared samples go by the bands' order, which their colors don't tell. So a YUV frame's outline
// is made of `numbered` bands, and a mark's color is its band's place in a `Palette`.

import cpu/simd
import ./blend { ShortWeight, Weight }
import ./encoding { Encoding, encode }
import ./ground { lanes }
import ./paint { Mark, Marks }
import ./style { Band, max_bands }
import ./tiles { tile_height }

// The same bands, each with its index for a color. The nearer of two then has the lesser.
pub fn numbered(bands: [Band]) -> List<Band> {
  require bands.size <= max_bands

  List.filled_by(bands.size, i => Band { until: bands[i].until, color: u32(i) })
}

// Each band's color as 0xVVUUYY, so that one load fetches all three.
pub type Palette { colors: List<u32> } where 1 <= colors.size <= max_bands

pub fn Palette.new(bands: [Band], encoding: Encoding) -> Palette {
  require 1 <= bands.size <= max_bands

  colors = bands.map(band => {
    yuv = encode(band.color, encoding)
    u32(yuv.y) + u32(yuv.u) * 0x100 + u32(yuv.v) * 0x1_0000
  })

  Palette { colors }
}

// A pixel that's on no band reads the last color, and gives it no weight.
inline fn Palette.at(self, band: u32) -> u32 { @colors[min(band, u32(@colors.size - 1))] }

type Sample = u16 where it <= 255

// For each pixel of a run, the value that one of its samples is blended toward, and how far.
pub data Coat { values: [Sample; lanes], weights: [ShortWeight; lanes] }

// `chroma` has the U in each even pixel's lane, and the V in each odd one's.
pub data Coats { luma: Coat, chroma: Coat }

pub type TileCoats = [Coats; tile_height]

inline fn Coats.blank() -> Coats {
  nothing = Coat { values: [0; lanes], weights: [0; lanes] }
  Coats { luma: nothing, chroma: nothing }
}

// For a tile that's all ground, and has one mark all over.
pub inline fn even_coats(mark: Mark, palette: Palette) -> TileCoats {
  (colors, weights) = ([palette.at(mark.color); lanes], [mark.weight; lanes])
  [Coats { luma: luma_coat(colors, weights), chroma: chroma_coat(colors, weights) }; tile_height]
}

// A U and V are shared by two pixels of a row, and with `shares_rows` by the two below them too.
pub inline fn tile_coats(
  marks: [Marks; tile_height],
  palette: Palette,
  shares_rows: Bool,
) -> TileCoats {
  var coats = [Coats.blank(); tile_height]
  for row in 0..tile_height {
    coats[row].luma = luma_coat(colors_of(marks[row], palette), marks[row].weight)
  }

  if shares_rows {
    for half in 0..tile_height / 2 {
      chroma = shared_coat(joined(marks[2 * half], marks[2 * half + 1]), palette)
      (coats[2 * half].chroma, coats[2 * half + 1].chroma) = (chroma, chroma)
    }
  } else {
    for row in 0..tile_height { coats[row].chroma = shared_coat(marks[row], palette) }
  }

  coats
}

inline fn shared_coat(marks: Marks, palette: Palette) -> Coat {
  pairs = joined(marks, with_pairs_swapped(marks))
  var weights = [Weight(0); lanes]
  for k in 0..lanes {
    weights[k] = if pairs.is_ground[k] != 0 { pairs.weight[k] } else { 0 }
  }

  chroma_coat(colors_of(pairs, palette), weights)
}

// Two pixels together have the nearer band and the greater weight, and are ground if both are.
inline fn joined(a: Marks, b: Marks) -> Marks {
  var both = a
  for k in 0..lanes {
    both.color[k] = min(a.color[k], b.color[k])
    both.weight[k] = max(a.weight[k], b.weight[k])
    both.is_ground[k] = min(a.is_ground[k], b.is_ground[k])
  }

  both
}

inline fn with_pairs_swapped(marks: Marks) -> Marks {
  var swapped = marks
  for k in 0..lanes {
    swapped.color[k] = marks.color[k ^ 1]
    swapped.weight[k] = marks.weight[k ^ 1]
    swapped.is_ground[k] = marks.is_ground[k ^ 1]
  }

  swapped
}

inline fn colors_of(marks: Marks, palette: Palette) -> [u32; lanes] {
  simd.enable_gathers()
  var colors = [u32(0); lanes]
  for k in 0..lanes { colors[k] = palette.at(marks.color[k]) }
  colors
}

inline fn luma_coat(colors: [u32; lanes], weights: [Weight; lanes]) -> Coat {
  var coat = Coat { values: [0; lanes], weights: [0; lanes] }
  for k in 0..lanes {
    (coat.values[k], coat.weights[k]) = (u16(colors[k] & 0xff), u16(weights[k]))
  }

  coat
}

inline fn chroma_coat(colors: [u32; lanes], weights: [Weight; lanes]) -> Coat {
  var samples = [u32(0); lanes]
  for k in 0..lanes {
    samples[k] = if k % 2 == 0 { colors[k] >> 8 } else { colors[k] >> 16 }
  }

  luma_coat(samples, weights)
}
