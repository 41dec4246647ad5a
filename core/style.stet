// The distance bands, and how they're drawn.

import ./settings { BadSetting, check_length, check_range, max_length, min_length }

// A band starts where the one before it ends, or else at the bumper. `until` is how many meters
// the car has reversed when its bumper reaches the band's far end. The color has the same layout
// as the picture's pixels, and its top byte isn't used.
pub data Band { until: F64, color: u32 }

pub const red: u32 = 0xff_28_28
pub const yellow: u32 = 0xff_d2_00
pub const green: u32 = 0x28_dc_50

pub data Style {
  // From the nearest to the farthest.
  bands: List<Band> = [
    Band { until: 0.5, color: red },
    Band { until: 1.5, color: yellow },
    Band { until: 3.0, color: green },
  ],
  line_width: F64 = 0.07,  // In meters on the ground.
  line_opacity: F64 = 0.9,
  fill_opacity: F64 = 0.2,  // Of the ground between the lines.
}

pub fn check_style(style: Style) {
  check_length("style.line_width", style.line_width)
  check_range("style.line_opacity", style.line_opacity, 0.0, 1.0)
  check_range("style.fill_opacity", style.fill_opacity, 0.0, 1.0)
  if style.bands.is_empty() {
    fail BadSetting { name: "style.bands", rule: "one band or more" }
  }

  var start = 0.0
  for i, band in style.bands {
    check_range("style.bands[{i}].until", band.until, start + min_length, max_length)
    start = band.until
  }
}

// How far the path goes. The style must have passed `check_style`.
pub fn Style.reach(self) -> F64 {
  require not @bands.is_empty()

  @bands[@bands.size - 1].until
}
