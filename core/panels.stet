// The dashboard's own panels, which it has painted over the camera's picture.

import vectors { Vec2, vec2 }
import ./camera { PicturePoint, Side }
import ./rectangle { Rectangle }
import ./settings { BadSetting }

// A rectangle of whole pixels, in the picture as it's given, after any mirroring.
pub data Panel { left: Int, top: Int, width: Int, height: Int }

const max_panels = 8

pub spec fn is_under_panel(panels: [Panel], x: Int, y: Int) -> Bool {
  any panel in panels { panel.covers(x, y) }
}

internal spec fn Panel.covers(self, x: Int, y: Int) -> Bool {
  @left <= x < @left + @width and @top <= y < @top + @height
}

internal inline fn Panel.has_column(self, x: Int) -> Bool { @left <= x < i128(@left) + @width }
internal inline fn Panel.has_row(self, y: Int) -> Bool { @top <= y < i128(@top) + @height }

// A panel reaches to the outer edges of its pixels, so two that touch have no gap between them.
internal fn Panel.edges_from(self, origin: Vec2<F64>) -> Rectangle {
  low = vec2(F64(@left) - 0.5, F64(@top) - 0.5) - origin
  Rectangle { low, high: low + vec2(F64(@width), F64(@height)) }
}

internal fn Panel.has_point(self, point: PicturePoint) -> Bool {
  @edges_from(Vec2.zero()).has(vec2(point.x, point.y))
}

// Whether they can be the panels of a picture of this size.
pub spec fn are_panels_of(panels: [Panel], width: Int, height: Int) -> Bool {
  panels.size <= 8 and every panel in panels {
    0 <= panel.left < panel.left + panel.width <= width
      and 0 <= panel.top < panel.top + panel.height <= height
  }
}

pub fn check_panels(panels: [Panel], width: Side, height: Side) {
  claim succeeds == are_panels_of(panels, width, height)

  if panels.size > max_panels {
    fail BadSetting { name: "panels", rule: "{max_panels} or fewer" }
  }

  for i, panel in panels {
    name = "panels[{i}]"
    if panel.width < 1 { fail BadSetting { name: "{name}.width", rule: "1 or more" } }
    if panel.height < 1 { fail BadSetting { name: "{name}.height", rule: "1 or more" } }
    if not (0 <= panel.left <= width - panel.width and 0 <= panel.top <= height - panel.height) {
      fail BadSetting { name, rule: "all inside the picture, which is {width} by {height} pixels" }
    }
  }
}
