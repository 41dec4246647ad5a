// What all of the vector code shares. A lane is one item of a vector, and a mask has a bit for
// each.

import masks { Lane16, clear_first_set_bit, first_set_bit }

// How many pixels the vector code takes at once.
pub const lanes = 16
pub type Lanes = [F32; lanes]

// Unlike `min` and `max`, each of these is one instruction. They return b if either is NaN.
pub inline fn lesser(a: F32, b: F32) -> F32 {
  if a < b { a } else { b }
}

pub inline fn greater(a: F32, b: F32) -> F32 {
  if a > b { a } else { b }
}

pub inline fn has_bit(mask: u16, lane: Lane16) -> Bool { mask >> lane & 1 == 1 }

// Loops over the lanes whose bits are set in a mask, from the lowest.
pub data SetBits { mask: u16 }

pub inline fn set_bits(mask: u16) -> SetBits { SetBits { mask } }

pub SetBits is Iterator {
  inline fn next(edit self) -> Lane16? {
    claim if result is some(lane) {
      has_bit(old @mask, lane) and @mask < old @mask
    } else {
      old @mask == 0
    }

    claim every k in 0..lanes { has_bit(@mask, k) == (has_bit(old @mask, k) and result != k) }

    if @mask == 0 { return none }

    lane = first_set_bit(@mask)
    @mask = u16(clear_first_set_bit(@mask))
    lane
  }
}
