// The distance bands, and how they're drawn.

import ./settings { BadSetting, check_length, check_range, is_length, max_length, min_length }

// A band starts where the one before it ends, or else at the bumper. `until` is how many meters
// the car has reversed when its bumper reaches the band's far end. The color has the same layout
// as the picture's pixels, and its top byte isn't used.
pub data Band { until: F64, color: u32 }

pub const red: u32 = 0xff_28_28
pub const yellow: u32 = 0xff_d2_00
pub const green: u32 = 0x28_dc_50

pub data Style {
  // From the nearest to the farthest.
  bands: List<Band> = [
    Band { until: 0.5, color: red },
    Band { until: 1.5, color: yellow },
    Band { until: 3.0, color: green },
  ],
  line_width: F64 = 0.07,  // In meters on the ground.
  line_opacity: F64 = 0.9,
  fill_opacity: F64 = 0.2,  // Of the ground between the lines.
}

// In meters. A wider line has most likely been given in centimeters or pixels.
const max_line_width = 0.5

// It's a nanometer under 1 mm, since a difference such as 0.009 - 0.008 can round down.
const min_gap = min_length - 1e-9

// No more than this can pass `check_style`, since each ends at least 1 mm beyond the one before.
pub const max_bands = 101_000

// Whether `check_style` accepts it.
pub spec fn Style.is_valid(self) -> Bool {
  @is_drawable() and @line_width <= 0.5 and @has_gaps_of(min_gap)
}

// What the proofs about drawing need. They hold even for a line that's refused as too wide.
pub spec fn Style.is_drawable(self) -> Bool {
  1 <= @bands.size <= max_bands
    and is_length(@line_width)
    and 0.0 <= @line_opacity <= 1.0
    and 0.0 <= @fill_opacity <= 1.0
    and (every band in @bands { is_length(band.until) })
    and (every i in 1..@bands.size { @bands[i - 1].until < @bands[i].until })
}

// Whether each band ends at least this many meters beyond the one before it.
spec fn Style.has_gaps_of(self, meters: F64) -> Bool {
  every i in 1..@bands.size { @bands[i].until - @bands[i - 1].until >= meters }
}

pub fn check_style(style: Style) {
  claim succeeds == style.is_valid()

  // Bands that are 1 mm apart are accepted, however their distances were rounded.
  claim if style.is_drawable() and style.has_gaps_of(min_length - 1e-12) {
    succeeds == (style.line_width <= 0.5)
  }

  claim if succeeds { style.is_drawable() and style.has_gaps_of(min_length - 1e-6) }

  check_length("style.line_width", style.line_width, max_line_width)
  check_range("style.line_opacity", style.line_opacity, 0.0, 1.0)
  check_range("style.fill_opacity", style.fill_opacity, 0.0, 1.0)
  if style.bands.is_empty() {
    fail BadSetting { name: "style.bands", rule: "one band or more" }
  }

  var start = 0.0
  for i, band in style.bands {
    invariant i <= max_bands and F64(i) * 0.000999 <= start <= max_length
    invariant identical(start, if i == 0 { 0.0 } else { style.bands[i - 1].until })

    name = "style.bands[{i}].until"
    check_length(name, band.until)
    if band.until - start < min_gap {
      fail BadSetting { name, rule: "at least {min_length} beyond the band before it" }
    }

    start = band.until
  }
}

// How far the path goes. With no bands, there's no path.
pub fn Style.reach(self) -> F64 {
  if @bands.is_empty() { 0.0 } else { @bands[@bands.size - 1].until }
}
