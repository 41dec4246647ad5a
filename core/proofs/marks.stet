// The terms and lemmas for proofs that go through a strip's marks, a tile at a time.

part of paint

pub proof fn strips_are_bounded(ground: Ground, strips: [Strip]) {
  require are_strips_of(ground, strips)

  claim strips.size <= max_side
  claim every strip in strips {
    strip.groups.size <= max_side and strip.top < ground.height and strip.top % strip_height == 0
  }
}

pub spec fn is_strip_in(ground: Ground, strips: [Strip], strip: Strip) -> Bool {
  strip.is_of(ground)
    and not strips.is_empty()
    and strip.top >= strips[0].top
    and (strip.top - strips[0].top) % strip_height == 0
    and strips.get((strip.top - strips[0].top) / strip_height) is some(found)
    and identical(found, strip)
}

// Whether a group's pixels have the marks that these plans give. `top` is its strip's.
pub spec fn has_marks_of(
  ground: Ground,
  strips: [Strip],
  outline: Outline,
  brush: Brush,
  top: Int,
  group: Group,
  plans: Plans,
) -> Bool {
  every x in group.left..group.left + group_width, y in top..top + strip_height {
    mark_at(ground, strips, outline, brush, x, y)
      == mark_in_group(ground, top, group, plans, outline, brush, x - group.left, y - top)
  }
}

// Whether a pixel of a strip is in one of these tiles of group i, or a later group's planned tile.
pub spec fn is_pending(
  strip: Strip,
  outline: Outline,
  brush: Brush,
  i: Int,
  tiles: u16,
  x: Int,
  y: Int,
) -> Bool {
  opaque

  own = group_at(strip, x)
  if not (max(i, 0) <= own < strip.groups.size and own / lanes < strip.boxes.size) { return false }

  waiting = if own == i { tiles } else { group_plans(strip, outline, brush, own).touched() }
  is_in_tiles(waiting, x - strip.groups[own].left, y)
}

// A pixel that's in no planned tile has no weight, and nor has any other in its block of 2 by 2.
pub proof fn unplanned_is_unmarked(
  ground: Ground,
  strips: [Strip],
  strip: Strip,
  outline: Outline,
  brush: Brush,
) {
  require is_strip_in(ground, strips, strip)

  claim every x: Size, y: Size, x2: Size, y2: Size {
    if y < strip_height
        and x2 / 2 == x / 2
        and y2 / 2 == y / 2
        and not is_pending(strip, outline, brush, -1, 0, x, y) {
      mark_at(ground, strips, outline, brush, x2, strip.top + y2).weight == 0
    }
  } by {
    if y < strip_height and x2 / 2 == x / 2 and y2 / 2 == y / 2 {
      unfold mark_in_strip(ground, strip, outline, brush, x2, y2)
      i = group_at(strip, x2)
      if i >= 0 {
        (group, plans) = (strip.groups[i], group_plans(strip, outline, brush, i))
        columns_of_group(ground, strip, i)
        unfold group.is_of(ground, strip.top)
      }
    }
  }
}

pub proof fn enter_group(
  ground: Ground,
  strips: [Strip],
  strip: Strip,
  outline: Outline,
  brush: Brush,
  i: Int,
) {
  spec group = strip.groups[i]
  spec plans = group_plans(strip, outline, brush, i)

  require is_strip_in(ground, strips, strip),
    strip.has_a_box_for_each_group(),
    0 <= i < strip.groups.size

  claim group.is_of(ground, strip.top)
    and group.left < ground.width
    and group.left % group_width == 0
  claim has_marks_of(ground, strips, outline, brush, strip.top, group, plans)
  claim every x: Int, y: Int {
    is_pending(strip, outline, brush, i - 1, 0, x, y)
      == is_pending(strip, outline, brush, i, plans.touched(), x, y)
  }

  claim every tiles: u16, x: Int, y: Int {
    is_pending(strip, outline, brush, i, tiles, x, y)
      == if 0 <= x - group.left < group_width {
        is_in_tiles(tiles, x - group.left, y)
      } else {
        is_pending(strip, outline, brush, i - 1, 0, x, y)
      }
  }

  columns_of_group(ground, strip, i)
}

pub proof fn nothing_is_pending(strip: Strip, outline: Outline, brush: Brush) {
  claim every x: Int, y: Int {
    not is_pending(strip, outline, brush, strip.groups.size - 1, 0, x, y)
  }
}

// An even tile is all ground, and all has one mark.
pub proof fn even_tile(
  ground: Ground,
  top: Int,
  group: Group,
  plans: Plans,
  tile: Lane16,
  outline: Outline,
  brush: Brush,
) {
  require group.is_of(ground, top), are_plans_for(plans, group, outline)
  require has_bit(even_tiles(plans, group.whole), tile)

  claim every x: Int, y: Int {
    if is_in_rows(tile, tile_height, x, y) {
      ground.sees(group.left + x, top + y)
        and mark_in_group(ground, top, group, plans, outline, brush, x, y)
          == tint_of(plans, outline, brush, tile)
    }
  }
}
