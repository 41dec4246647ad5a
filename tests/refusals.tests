// Which settings `Overlay.new` refuses, and what it says of them.

import reversing { BadSetting, Camera, Car, Overlay, Panel, Style }
import ./samples { hatchback, readme_camera }

// Returns none if the settings are accepted.
fn refusal(
  car: Car = hatchback,
  camera: Camera = readme_camera,
  style: Style = Style {},
  panels: [Panel] = [],
) -> BadSetting? {
  _ = Overlay.new(car, camera, style, panels) catch e { return e }
  none
}

test "a line can be half a meter wide, and one in centimeters or pixels is refused" {
  expect refusal(style: Style { line_width: 0.5 }) is none
  expect refusal(style: Style { line_width: each(0.501, 1.0, 7.0) }) is some(e)
    and "{e}" == "style.line_width must be from 0.001 m to 0.5 m"
}
