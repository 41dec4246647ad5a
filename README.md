# reversing

A Stet package that draws a car's reversing path over the picture from a wide-angle rear camera. The lines bend with the steering and the lens, the ground between them is tinted by distance, and any part of the path that the camera can't see is reported.

Add it to a program with `stet add DIR dash/reversing`, where DIR is this folder.

```stet
import dash/reversing { Camera, Car, Lens, Mount, Overlay, Picture }

fn main() {
  // Lengths are in meters.
  car = Car { width: 1.8, wheelbase: 2.7, rear_overhang: 0.9, bumper_height: 0.55 }
  camera = Camera {
    width: 1280,
    height: 800,
    is_mirrored: true,
    lens: Lens {
      focal_x: 440.0,
      focal_y: 440.0,
      center_x: 639.5,
      center_y: 399.5,
      curve: [-0.03, 0.002, 0.0, 0.0],
      field_of_view_degrees: 190.0,
    },
    mount: Mount { height: 1.0, behind: -0.1, pitch_degrees: 34.0 },
  }

  // Once for each car model.
  overlay = Overlay.new(car, camera)

  // For each frame. Here the front wheels are turned 25 degrees to the right.
  frame = Picture { width: 1280, height: 800, pixels: List.filled(1280 * 800, u32(0x60_60_60)) }
  marked = overlay.mark(frame, 25.0)
  Console.print("the middle pixel is now {marked.picture.pixels[400 * 1280 + 640].hex(6)}")
  for hidden in marked.hidden { Console.print("{hidden}") }
}
```
```text
the middle pixel is now 80774d
the left corner's path is behind the bumper from 0.00 m to 0.12 m
ground between the corners is behind the bumper from 0.00 m to 0.16 m
the right corner's path is behind the bumper from 0.00 m to 0.16 m
```

| Call | What it does |
|-|-|
| `Overlay.new(car, camera, style, panels)` | Checks the settings, and finds the ground that the pixels see. It fails with `BadSetting`, which names the field. |
| `mark(picture, steering_degrees)` | Returns the marked picture, and the parts of the path that are out of view. It fails with `WrongSize` or `BadSteering`. |
| `draw(edit pixels, stride, steering_degrees)` | Does the same in your own buffer, whose rows may be padded. It refuses a buffer with spare rows, since that's how a wrong stride shows, so slice those off first. |
| `draw_nv12(edit y, y_stride, edit uv, uv_stride, encoding, steering_degrees)` | Does the same on an NV12 frame's two planes. It fails with `BadFrame` or `BadSteering`, and then neither plane has been drawn on. |
| `draw_yuyv(edit bytes, stride, encoding, steering_degrees)`, `draw_uyvy(…)` | Do the same on a YUYV or a UYVY frame. |
| `ground_at(x, y)` | Returns the ground point that a pixel sees, or none for the sky, the bumper or a panel. |

- **The camera's width and height** can be any whole numbers. `Overlay.new` refuses one that isn't from 1 to 16,384, and names `camera.width` first if both are bad.
- **The lens** is given as OpenCV's fisheye calibration gives it: two focal lengths, a center, and k1 to k4. They're for the picture as you pass it in, after any mirroring. The focal lengths are in pixels.
- **The mount** is measured from the ground below the middle of the bumper's rear edge. It can also have `right`, `yaw_degrees` and `roll_degrees`.
- **The bumper** is a box as wide as the car. There's no setting for a tow bar or a trunk lid that sticks out of it, so that's drawn over, and the ground that it hides isn't reported. A [panel](#panels) over a tow bar keeps the lines off it, and has the ground behind it reported.
- **The steering angle** is the front wheels' mean angle, not the steering wheel's, and is positive to the right. An angle is only refused if the car would turn about a point beneath itself, so a reading a little past full lock is still drawn.
- **The lines** follow the two rear corners alone. They don't warn of the nose, which can swing over a meter wide of them, or of the inner rear wheel.
- **A band's distance** is how far the middle of the rear axle travels before the bumper gets there, and not the distance in a straight line.
- **The style** is optional. By default the bands are red to 0.5 m of travel, yellow to 1.5 m and green to 3 m. For others, pass a `Style { bands: [Band { until: 1.0, color: 0xff_00_00 }] }`, which also has `line_width`, `line_opacity` and `fill_opacity`.
- **A line's width** is measured on the ground, but one that's too thin to show is widened in the picture, as the next section says.
- **Three limits catch slips of units.** `Overlay.new` refuses a `line_width` above 0.5 m, a mount whose `height` is above 10 m, and a focal length that's below 1/64 of the picture's width (for `focal_x`) or height (for `focal_y`). A slip that stays inside those limits isn't detected.
- **If several settings are bad,** any fault of the car's is named first, then any of the camera's, then the style's, and then the panels'.
- **A pixel** is a u32, 0xAARRGGBB. For another order of the three low bytes, give the bands' colors in that order too.
- **A hidden stretch** has a `part` (either corner's path, or the ground between), a `cause` (behind the bumper, or outside the picture, which includes under a panel), and `from` and `to` in meters of travel. The path is checked every 2 cm of travel and every 5 cm across, so a smaller gap can be missed, unless it's a panel that hides it.

## YUV frames
One overlay draws on NV12, YUYV, UYVY and 32-bit frames, in any order, and its report is the same in all. Here both of NV12's planes are in one buffer, but they needn't be. Add `Encoding` to the import above.

```stet
encoding = Encoding { standard: :bt601, range: :limited }

// A gray frame. It has 800 rows of Y, and then 400 rows of U, V pairs.
y_size = 1280 * 800
var bytes = List.filled(y_size, u8(60)) + List.filled(y_size / 2, u8(128))

hidden = overlay.draw_nv12(edit bytes[..y_size], 1280, edit bytes[y_size..], 1280, encoding, 0.0)
u_at = y_size + 295 * 1280 + 640
Console.print("the red bar is ({bytes[590 * 1280 + 640]}, {bytes[u_at]}, {bytes[u_at + 1]})")
Console.print("{hidden.size} stretches are hidden")
```
```text
the red bar is (101, 99, 212)
3 stretches are hidden
```

- **The encoding** has a `standard`, `:bt601` or `:bt709`, and a `range`, `:limited` or `:full`. A band's color is read as 0xRRGGBB, and converted to it. A sample that's outside the limited range is blended as it is.
- **A pixel's Y** is blended toward its own band's, at the opacity that it has in a 32-bit frame.
- **A shared U and V** are blended once, toward the nearest band that any of their pixels is on, at the greatest opacity that any of them has. If one of those pixels has no ground point they're left alone, so beside the sky, the bumper or a panel a pixel may change only in Y.
- **A stride** is in bytes, and can be any number that's at least a row's length. Padding is never changed, and a plane's last row needn't have any.
- **The camera's width** has to be even, and for NV12 its height too. An overlay of another size still draws 32-bit frames.
- **A `BadFrame`** is `:odd_width`, `:odd_height`, `:short_stride`, `:too_short` or `:spare_rows`. The last three hold a `PlaneSize`, whose `plane` says which one is wrong.

## Panels
If the dashboard has painted panels of its own on the frame, say where they are, and the overlay keeps off them in every format. Add `Panel` to the import above.

```stet
banner = Panel { left: 0, top: 0, width: 1280, height: 200 }
buttons = Panel { left: 900, top: 0, width: 380, height: 800 }
with_panels = Overlay.new(car, camera, panels: [banner, buttons])

Console.print("a tap on the banner is on the road: {with_panels.ground_at(640, 199) is not none}")
for stretch in with_panels.mark(frame, 0.0).hidden {
  if stretch.cause == :outside_picture { Console.print("{stretch}") }
}
```
```text
a tap on the banner is on the road: false
ground between the corners is outside the picture from 0.12 m to 0.80 m
the right corner's path is outside the picture from 0.12 m to 0.80 m
```

- **A panel** covers the columns from `left` to `left + width - 1`, and the rows from `top` to `top + height - 1`, in the picture as you pass it in, after any mirroring. There can be up to 8. They may touch or overlap, and may start and end on odd pixels.
- **A pixel that's under one** has no ground point, and is never changed. Nor is a U or a V that it has a share in. Every other pixel keeps its ground point, and is otherwise drawn exactly as it would be with no panels.
- **The path that a panel hides** is always reported, even if the panel is one pixel. Its cause is `:outside_picture`, unless it's also behind the bumper. The report errs on the long side: it may take a panel to be a pixel larger on every side, and run up to 4 cm of travel beyond that at each end. Stretches that overlap, and have the same part and cause, are reported as one.
- **`Overlay.new` refuses** more than 8, a width or a height that's less than 1, and a panel that's partly outside the picture. Its `BadSetting` names the first bad one, counting from 0, as in "panels[1].width must be 1 or more".

## Thin lines
A bar or a side line that's too far or too narrow to show is widened to a little over a pixel, whatever `line_width` is.
- At any point of its middle that's in view, if the four pixels around it have ground points, one of them is at least half covered.
- A pixel that's more than 3 pixels from every line's middle is unaffected, and no pixel is less covered than it would be without widening.
- The widened part has soft edges and its band's color, and the nearer band wins there too.

That holds for any lens, except where it spreads one degree over more than 50,000 pixels, as a focal length in the millions does. There a line may be left as thin as it is.

## The tolerance
The SIMD code works in F32. For a camera h meters up, a ground point that's d meters from it is within **d² / h / 100,000 meters** of the plain F64 calculation. With the camera 1 m up, that's 0.1 mm at 3 m, and 1 mm at 10 m.

## The demo and the benchmarks
    stet build demo/main.stet -o tmp/demo && tmp/demo 25 tmp/parking.bmp
    stet build bench/sessions.stet -o tmp/sessions && tmp/sessions
    stet build bench/main.stet -o tmp/bench && tmp/bench

The demo marks a made-up parking lot for the steering angle that you give it. bench/main.stet times one size of picture after another. bench/sessions.stet times reversing sessions of 600 frames for three cars in each format, and these are its hatchback's 32-bit times on a Xeon. A frame includes its report.

| Picture | Cores | `Overlay.new` | A frame, with AVX-512 | With AVX2 | An overlay's memory |
|-|-:|-:|-:|-:|-:|
| 1280 x 800 | 4 | 2 ms | 0.09 ms | 0.12 ms | 1.8 MB |
| | 1 | 5 ms | 0.16 ms | 0.23 ms | |
| 1920 x 1080 | 4 | 3 ms | 0.15 ms | 0.17 ms | 3.8 MB |
| | 1 | 9 ms | 0.32 ms | 0.40 ms | |

These are its frames in each format, with AVX-512 and then with AVX2, from the best of five runs.

| Picture | Cores | 32-bit | NV12 | YUYV | UYVY |
|-|-:|-:|-:|-:|-:|
| 1280 x 800 | 4 | 0.10, 0.12 ms | 0.08, 0.11 ms | 0.10, 0.11 ms | 0.10, 0.12 ms |
| | 1 | 0.14, 0.17 ms | 0.14, 0.18 ms | 0.15, 0.21 ms | 0.15, 0.19 ms |
| 1920 x 1080 | 4 | 0.14, 0.16 ms | 0.16, 0.20 ms | 0.17, 0.21 ms | 0.17, 0.20 ms |
| | 1 | 0.30, 0.40 ms | 0.27, 0.37 ms | 0.29, 0.43 ms | 0.29, 0.38 ms |

- **YUV frames** take up to 1.3 times as long as 32-bit ones in these sessions. The most that was measured outside them is 1.7 times, for a small picture that's all fill.
- **Cores.** Setup and the frames of a large picture use every core, and give the same answers on any number. Four cores take half the time of one, but nearly twice the CPU. Set `STET_CORES=1` to keep a program on one.
- **Real video** leaves the cores and their caches idle between frames. At 30 frames a second, a 1080p frame took 0.35 ms on four cores and 0.47 ms on one.
- **Widening** takes time where it's needed. These sessions' frames take up to a fifth longer for it. A 640 x 480 camera that's 0.45 m up takes twice as long, at about 0.12 ms, and lines that are thin from end to end take three or four times as long.
- **Panels** usually add 0.01 to 0.03 ms to a 1280 x 800 frame on one core, mostly for its report. Long, thin ones that cross the path add the most: about 0.12 ms for a column that's one pixel wide, and 0.35 ms for eight such rows.
- **Ground points** are only kept where a line can pass with the wheels turned up to 40 degrees. A tighter turn works out the others in each frame, which takes two or three times as long. `ground_at` always works its point out, in about 12 ns.

## What's proved, and what's tested
What's proved holds for every input, stride and number of cores. The claims on the public calls are in reversing.stet.

**That the lines are there, and in the right place, is only tested.** That covers working out each pixel's band and opacity, and widening a thin line. The proofs say which pixels are left alone, and that the others are blended with the band and opacity that were worked out. core/planned.stet and core/drawn.stet have the details.

| Proved | Only tested, or not covered |
|-|-|
| **No call panics.** Making an overlay and drawing a frame always finish. | A call can still run out of memory. |
| **Only the ground is drawn on.** A byte only changes if `ground_at` has a point for every pixel that shares it, in any format. Padding and a 32-bit pixel's top byte never change. | |
| **A pixel that has a ground point is below the horizon and clear of the bumper,** to a micron, and its point is within the tolerance. The SIMD code finds exactly the points that `ground_at` returns. | This assumes that the direction in which the pixel looks is right, to 0.000004 on each axis. Working that out from the lens, the mount's angles and the mirroring is only tested. |
| **A panel is never drawn on.** A pixel that's under one has no ground point, and no byte that it has a share in changes, in any format. Every other pixel keeps its ground point. | That the other pixels are drawn exactly as with no panels is only tested. |
| **A marked pixel is blended just once,** to the nearest value, however the rows are padded. A fill, and a pixel that a line fully covers, have the style's opacities, to the nearest 256th. | |
| **In a YUV frame, each byte is blended just once too.** A Y goes by its own pixel. A shared U or V gets the nearest band and the greatest opacity of its pixels. | That a pixel has the same band and opacity as in a 32-bit frame is only tested. So is converting a color to Y, U and V. |
| **The nearer band wins, for a pixel that's compared with all the lines.** It gets the color of the nearest band that it's found to be on, counting widened lines. Widening never leaves it less covered. | For speed, most pixels are compared with just one line, or none. That those get the same color is only tested, though a bar that two bands share is proved to have the nearer one's. See core/precedence.stet. |
| **The path is checked at least every 2 cm of travel and 5 cm across, and what's found hidden is reported,** with its part and cause, in every format. A stretch reaches to the checks on each side. Each check inside it is hidden, or is within 1 cm of travel of a point that was found to be under or just beside a panel. If there are panels, it may also lie between two such checks. | Finding whether a point of the path is hidden, by the bumper, the picture's edge or a panel, is only tested. That includes the quick SIMD estimate that settles most checks. |
| **The search for panels between the checks leaves out none of the path.** It cuts the path into patches, down to a trillionth of the car's width and of a step if it has to. A point that's under a panel is in a reported stretch of its part, provided that each patch that has it is judged rightly. | Judging a patch is only tested: whether it's clear of the panels, has a corner by one, or is behind the bumper. So is the limit of a pixel and 4 cm. |
| **A frame is drawn just when its sizes and strides are right and the steering angle is accepted.** For YUV, its sides also have to be even where the format needs that. If it's refused, nothing has been drawn. | Which angles are accepted, and which fault and plane a refusal names, are only tested. |
| **`Overlay.new` refuses bad settings:** a car, a picture size, a mount or a style whose numbers are out of range, a line width, a camera's height or a focal length that's beyond the limits above, bands that are out of order or under 1 mm apart, more than 8 panels, and a panel that's empty or partly outside the picture. Any other style or list of panels passes its check. | Which other lenses are refused, which setting a refusal names, and that `Overlay.new` as a whole accepts good settings, are only tested. |

Most tests compare the package with the plain calculations in tests/plain.tests, for generated cars, cameras, bands and steering. Among other things, they check that:
- The lines lie where the corners go, to 0.1 mm, and each marked pixel has the right color.
- Every line that's in view is unbroken, and widening stays within 3 pixels of its middle.
- A pixel that sees the ground has a point, unless it's in doubt or under a panel. One outside the lens's circle has none.
- Every byte of a YUV frame is what a plain model gives, and its Y and its report are exactly a 32-bit frame's.
- A frame with panels is, byte for byte, what drawing with none and putting their pixels back gives.
- A panel that's put over any point of the path has that point reported, and adds nothing that's over a pixel and 4 cm from it.
- The shortcuts change no answer. A picture is exactly what measuring every pixel against every line gives, and each of a report's checks is exactly what it would be in F64.

No rule rests on a check at run time. Some indexes are still tested as the code runs, but those tests are proved never to fail.
