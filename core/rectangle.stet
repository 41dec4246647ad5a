// Rectangles in the picture, whose edges needn't be on whole pixels.

import vectors { Vec2 }

// `low` is its top left corner, and `high` is its bottom right one.
pub data Rectangle { low: Vec2<F64>, high: Vec2<F64> }

pub fn Rectangle.around(point: Vec2<F64>) -> Rectangle { Rectangle { low: point, high: point } }

// Its edges count as part of it.
pub fn Rectangle.has(self, point: Vec2<F64>) -> Bool {
  @low.x <= point.x <= @high.x and @low.y <= point.y <= @high.y
}

// Whether the gap between the two is at most this much, both across and down.
pub fn Rectangle.is_within(self, margin: Vec2<F64>, other: Rectangle) -> Bool {
  gap = (@low - other.high).max(other.low - @high)
  gap.x <= margin.x and gap.y <= margin.y
}
