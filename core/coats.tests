import ./outline { no_band }
import ./style { Style }

// Red is (106, 96, 222), yellow is (187, 29, 163) and green is (145, 93, 59).
fn default_palette() -> Palette {
  Palette.new(Style {}.bands, Encoding { standard: :bt601, range: :limited })
}

// Each pixel is a band and a weight, or none for one that isn't ground. The rest are on no band.
fn run_of(pixels: [(u32, Weight)?]) -> Marks {
  var marks = Marks { tag: [no_band; lanes], weight: [0; lanes], is_ground: [1; lanes] }
  for k, pixel in pixels {
    (marks.tag[k], marks.weight[k]) = pixel else (no_band, 0)
    marks.is_ground[k] = u32(pixel is not none)
  }

  marks
}

test "a pair's U and V go to its nearer band, at its greater weight" {
  run = run_of([(1, 230), (0, 51), (1, 0), (2, 100), (no_band, 0), (2, 9)])
  Coats { luma, chroma } = tile_coats([run; tile_height], default_palette(), false)[0]
  expect luma.values[..4] == [187, 106, 187, 145] and luma.weights[..6] == [230, 51, 0, 100, 0, 9]
  expect chroma.values[..6] == [96, 222, 29, 163, 93, 59]
  expect chroma.weights[..8] == [230, 230, 100, 100, 9, 9, 0, 0]
}

test "a pair's U and V are left alone if either pixel isn't ground" {
  run = run_of([(0, 230), none, none, (0, 230), (0, 230), (0, 230)])
  Coats { luma, chroma } = tile_coats([run; tile_height], default_palette(), false)[0]
  expect luma.weights[..6] == [230, 0, 0, 230, 230, 230]
  expect chroma.weights[..6] == [0, 0, 0, 0, 230, 230]
}

test "a block of four goes by all of its pixels, and by no others" {
  first = run_of([(2, 51), (2, 51), (1, 230), (1, 230)])
  second = run_of([(1, 10), (2, 51), (1, 230), none])
  third = run_of([(0, 230), (0, 230), (0, 51), (0, 51)])
  coats = tile_coats([first, second, third, run_of([])], default_palette(), shares_rows: true)
  expect coats[0].chroma.values[..2] == [29, 163] and coats[0].chroma.weights[..4] == [51, 51, 0, 0]
  expect coats[2].chroma.values[..2] == [96, 222]
  expect coats[2].chroma.weights[..4] == [230, 230, 51, 51]
}

test "an even tile's coats are those of any tile with its mark" {
  mark = Mark { tag: each(0, 1, 2), weight: each(0, 51, 256) }
  run = Marks { tag: [mark.tag; lanes], weight: [mark.weight; lanes], is_ground: [1; lanes] }
  expect tile_coats([run; tile_height], default_palette(), each(false, true))
    == even_coats(mark, default_palette())
}
