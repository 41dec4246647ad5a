// How a video frame encodes its colors as Y, U and V.

pub type Standard = bt601 | bt709

// In the limited range, Y goes from 16 to 235, and U and V from 16 to 240.
pub type Range = limited | full

// It has no defaults, since a wrong guess would shift every color and never be refused.
pub data Encoding { standard: Standard, range: Range }

pub data Yuv { y: u8, u: u8, v: u8 }

// The standards give their shares of brightness to four places, so whole numbers are exact.
const whole = 10_000

// The color is 0xRRGGBB, and its top byte isn't used.
pub fn encode(color: u32, encoding: Encoding) -> Yuv {
  [blue, green, red, _] = color.le_bytes()
  (red_share, blue_share) = match encoding.standard {
    :bt601 => (2990, 1140)
    :bt709 => (2126, 722)
  }

  (black, y_span, uv_span) = match encoding.range {
    :limited => (16, 219, 224)
    :full => (0, 255, 255)
  }

  brightness = red_share * red + (whole - red_share - blue_share) * green + blue_share * blue
  Yuv {
    y: nearest_byte(black, y_span * brightness, 255 * whole),
    u: nearest_byte(128, uv_span * (whole * Int(blue) - brightness), 510 * (whole - blue_share)),
    v: nearest_byte(128, uv_span * (whole * Int(red) - brightness), 510 * (whole - red_share)),
  }
}

// The byte that's nearest to zero + above / below. In the full range, pure blue's U and pure red's
// V are 255.5, which would round past the last byte.
inline fn nearest_byte(zero: Int, above: Int, below: Int) -> u8 {
  require below > 0

  u8((zero + (2 * above + below).floor_div(2 * below)).clamp(0, 255))
}
