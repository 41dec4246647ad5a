// Checks for the numbers that describe a car, a camera and the lines.

// Lengths are in meters. Beyond these limits, the F32s that the vector code works in could no
// longer place a line, and such a length has most likely been given in another unit.
pub const min_length = 0.001
pub const max_length = 100.0

pub spec fn is_length(meters: F64) -> Bool { min_length <= meters <= max_length }

// `name` is a field, such as "car.width", and `rule` is what it has to be.
pub data BadSetting { name: Text, rule: Text }

pub BadSetting is Shown {
  fn text(self) -> Text { "{@name} must be {@rule}" }
}

// NaN is outside every range.
pub fn check_range(name: Str, value: F64, low: F64, high: F64, unit: Str = "") {
  claim succeeds == (low <= value <= high)

  if not (low <= value <= high) {
    fail BadSetting { name, rule: "from {low}{unit} to {high}{unit}" }
  }
}

pub fn check_length(name: Str, meters: F64, longest: F64 = max_length) {
  claim succeeds == (min_length <= meters <= longest)

  // A tighter limit is there to catch a slip of units, so its message gives the unit.
  check_range(name, meters, min_length, longest, unit: if longest < max_length { " m" } else { "" })
}

pub fn check_finite(name: Str, value: F64) {
  if not value.is_finite() { fail BadSetting { name, rule: "a finite number" } }
}
