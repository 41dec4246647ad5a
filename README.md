# reversing

This Stet package draws a car's reversing path over the picture from a wide-angle rear camera. It's for a dashboard that has to work on many car models. You describe the car and its camera once, and then pass in each frame with the steering angle. The lines bend with the steering and the lens, the ground between them is tinted by distance, and any part of the path that the camera can't see is reported.

Before you show it to a driver, read [what the lines don't show](#what-the-lines-dont-show) and [what's proved and what's only tested](#whats-proved-and-whats-only-tested).

## Marking a frame
Add the package to a program with `stet add DIR dash/reversing`, where DIR is this folder. Each example on this page is a whole program, and is followed by what it prints.

```stet
import dash/reversing { Camera, Car, Lens, Mount, Overlay, Picture }

// Lengths are in meters.
const car = Car { width: 1.8, wheelbase: 2.7, rear_overhang: 0.9, bumper_height: 0.55 }
const camera = Camera {
  width: 1280,
  height: 800,
  is_mirrored: true,
  lens: Lens {
    focal_x: 440.0,
    focal_y: 440.0,
    center_x: 639.5,
    center_y: 399.5,
    curve: [-0.03, 0.002, 0.0, 0.0],
    field_of_view_degrees: 190.0,
  },
  mount: Mount { height: 1.0, behind: -0.1, pitch_degrees: 34.0 },
}

fn main() {
  // Do this once for each car model.
  overlay = Overlay.new(car, camera)

  // Do this for each frame. Here the front wheels are turned 25 degrees to the right.
  frame = Picture { width: 1280, height: 800, pixels: List.filled(1280 * 800, u32(0x60_60_60)) }
  marked = overlay.mark(frame, 25.0)
  Console.print("the middle pixel is now {marked.picture.pixels[400 * 1280 + 640].hex(6)}")
  for hidden in marked.hidden { Console.print("{hidden}") }
}
```
```text
the middle pixel is now 80774d
the left corner's path is behind the bumper from 0.00 m to 0.12 m
ground between the corners is behind the bumper from 0.00 m to 0.16 m
the right corner's path is behind the bumper from 0.00 m to 0.16 m
```

`mark` returns the marked picture, and a report of the parts of the path that are out of view. The sky and the bumper are left as they were.

A pixel is a u32, 0xAARRGGBB. For another order of the three low bytes, give the bands' colors in that order too. The steering angle is the front wheels' mean angle, not the steering wheel's, and is positive to the right.

| Call | What it does | It fails with |
|-|-|-|
| `Overlay.new(car, camera, style, panels)` | Checks the settings, and makes an overlay. The last two are optional. | `BadSetting` |
| `mark(picture, steering_degrees)` | Returns the marked picture and the report. | `WrongSize`, `BadSteering` |
| `draw(edit pixels, stride, steering_degrees)` | Marks your own buffer, whose rows may be padded, and returns the report. | `WrongSize`, `BadSteering` |
| `draw_nv12`, `draw_yuyv`, `draw_uyvy` | Do the same for a [YUV frame](#yuv-frames). | `BadFrame`, `BadSteering` |
| `ground_at(x, y)` | Returns the ground point that a pixel sees, or none for the sky, the bumper or a panel. | |

## What the lines don't show
**The car can hit something that's outside the lines.** They follow the two rear corners alone. They don't warn of the nose, which can swing over a meter wide of them, or of the inner rear wheel.

**A band's distance isn't measured in a straight line.** It's how far the middle of the rear axle travels before the bumper gets there.

**A tow bar is drawn over.** The bumper is taken to be a box as wide as the car, and there's no setting for a tow bar or a trunk lid that sticks out of it. The ground that one hides isn't reported either. A [panel](#panels) over a tow bar keeps the lines off it, and has the ground behind it reported.

**The report can miss a small gap.** The path is checked every 2 cm of travel and every 5 cm across, so anything smaller can be missed, unless it's a panel that hides it.

## Settings
### The camera
Give the lens as OpenCV's fisheye calibration gives it: two focal lengths in pixels, a center, and k1 to k4 as its `curve`. They're for the picture as you pass it in, after any mirroring.

The mount is measured from the ground below the middle of the bumper's rear edge. It can also have `right`, `yaw_degrees` and `roll_degrees`.

### The style
By default the bands are red to 0.5 m of travel, yellow to 1.5 m and green to 3 m. For others, pass a style such as `Style { bands: [Band { until: 1.0, color: 0xff_00_00 }] }`. A style also has a `line_width`, which is measured on the ground, a `line_opacity` and a `fill_opacity`.

A line that's too far or too narrow to show is widened to a little over a pixel, whatever `line_width` is. The widened part has soft edges and its band's color, and the nearer band wins there too.
- At any point of a line's middle that's in view, if the four pixels around it have ground points, one of them is at least half covered.
- A pixel that's more than 3 pixels from every line's middle is unaffected, and no pixel is less covered than it would be without widening.

A line may be left as thin as it is where the lens spreads one degree over more than 50,000 pixels, as a focal length in the millions does.

## The report
Each hidden stretch of the path has a `part`, a `cause`, and `from` and `to` in meters of travel. The part is either corner's path, or the ground between them. The cause is `:behind_bumper` or `:outside_picture`, which includes being under a panel. The report is the same in every format.

## What's refused
### Settings
`Overlay.new` fails with a `BadSetting` that names the field, as in "panels[1].width must be 1 or more". If several settings are bad, any fault of the car's is named first, then any of the camera's, then the style's, and then the panels'. These are the main limits, and [NOTES.md](NOTES.md) has the others.

| Setting | It has to be |
|-|-|
| The camera's `width` and `height` | From 1 to 16,384. The width is named first. |
| `focal_x` and `focal_y` | At least 1/64 of the picture's width, and of its height. |
| The mount's `height` | At most 10 m. |
| `line_width` | At most 0.5 m. |
| The panels | At most 8. The first bad one is named, counting from 0. |
| Each panel | At least a pixel wide and high, and all inside the picture. |

The limits on a focal length, a mount's height and a line's width are there to catch slips of units. **A slip that stays inside them isn't detected.**

### Frames
If a frame is refused, nothing has been drawn on it.

A picture has to be the camera's size. A buffer with spare rows is refused too, since that's how a wrong stride shows, so slice those off first. A steering angle is only refused if the car would turn about a point beneath itself, so a reading a little past full lock is still drawn.

A YUV frame needs a camera whose width is even, and for NV12 its height too. An overlay of another size still draws 32-bit frames. A `BadFrame` is `:odd_width`, `:odd_height`, `:short_stride`, `:too_short` or `:spare_rows`. The last three hold a `PlaneSize`, whose `plane` says which one is wrong.

## YUV frames
One overlay draws on NV12, YUYV, UYVY and 32-bit frames, in any order. Here both of NV12's planes are in one buffer, but they needn't be. For a packed frame, call `draw_yuyv(edit bytes, stride, encoding, steering_degrees)`, or `draw_uyvy` with the same arguments.

```stet
import dash/reversing { Camera, Car, Encoding, Lens, Mount, Overlay }

const car = Car { width: 1.8, wheelbase: 2.7, rear_overhang: 0.9, bumper_height: 0.55 }
const camera = Camera {
  width: 1280,
  height: 800,
  is_mirrored: true,
  lens: Lens {
    focal_x: 440.0,
    focal_y: 440.0,
    center_x: 639.5,
    center_y: 399.5,
    curve: [-0.03, 0.002, 0.0, 0.0],
    field_of_view_degrees: 190.0,
  },
  mount: Mount { height: 1.0, behind: -0.1, pitch_degrees: 34.0 },
}

fn main() {
  overlay = Overlay.new(car, camera)
  encoding = Encoding { standard: :bt601, range: :limited }

  // This is a gray frame. It has 800 rows of Y, and then 400 rows of U, V pairs.
  y_size = 1280 * 800
  var bytes = List.filled(y_size, u8(60)) + List.filled(y_size / 2, u8(128))

  // Each plane is followed by its stride, and the wheels are straight.
  report = overlay.draw_nv12(edit bytes[..y_size], 1280, edit bytes[y_size..], 1280, encoding, 0.0)
  u_at = y_size + 295 * 1280 + 640
  Console.print("the red bar is ({bytes[590 * 1280 + 640]}, {bytes[u_at]}, {bytes[u_at + 1]})")
  Console.print("{report.size} stretches are hidden")
}
```
```text
the red bar is (101, 99, 212)
3 stretches are hidden
```

The encoding's `standard` is `:bt601` or `:bt709`, and its `range` is `:limited` or `:full`. A band's color is read as 0xRRGGBB, and converted to it. A sample that's outside the limited range is blended as it is.

A stride is in bytes, and can be any number that's at least a row's length. Padding is never changed, and a plane's last row needn't have any.

A pixel's Y is blended toward its own band's, at the opacity that it has in a 32-bit frame. A shared U and V are blended once, toward the nearest band that any of their pixels is on, at the greatest opacity that any of them has. If one of those pixels has no ground point they're left alone, so beside the sky, the bumper or a panel, a pixel may change only in Y.

## Panels
If the dashboard has painted panels of its own on the frame, say where they are, and the overlay keeps off them in every format.

```stet
import dash/reversing { Camera, Car, Lens, Mount, Overlay, Panel }

const car = Car { width: 1.8, wheelbase: 2.7, rear_overhang: 0.9, bumper_height: 0.55 }
const camera = Camera {
  width: 1280,
  height: 800,
  is_mirrored: true,
  lens: Lens {
    focal_x: 440.0,
    focal_y: 440.0,
    center_x: 639.5,
    center_y: 399.5,
    curve: [-0.03, 0.002, 0.0, 0.0],
    field_of_view_degrees: 190.0,
  },
  mount: Mount { height: 1.0, behind: -0.1, pitch_degrees: 34.0 },
}

fn main() {
  banner = Panel { left: 0, top: 0, width: 1280, height: 200 }
  buttons = Panel { left: 900, top: 0, width: 380, height: 800 }
  with_panels = Overlay.new(car, camera, panels: [banner, buttons])
  Console.print("a tap on the banner is on the road: {with_panels.ground_at(640, 199) is not none}")

  var pixels = List.filled(1280 * 800, u32(0x60_60_60))
  stretches = with_panels.draw(edit pixels, 1280, 0.0)
  for stretch in stretches {
    if stretch.cause == :outside_picture { Console.print("{stretch}") }
  }
}
```
```text
a tap on the banner is on the road: false
ground between the corners is outside the picture from 0.12 m to 0.80 m
the right corner's path is outside the picture from 0.12 m to 0.80 m
```

A panel covers the columns from `left` to `left + width - 1`, and the rows from `top` to `top + height - 1`, in the picture as you pass it in, after any mirroring. Panels may touch or overlap, and may start and end on odd pixels.

A pixel that's under one has no ground point, and is never changed. Nor is a U or a V that it has a share in. Every other pixel keeps its ground point, and is otherwise drawn exactly as it would be with no panels.

The path that a panel hides is always reported, even if the panel is one pixel. Its cause is `:outside_picture`, unless it's also behind the bumper. The report errs on the long side: it may take a panel to be a pixel larger on every side, and run up to 4 cm of travel beyond that at each end. Stretches that overlap, and have the same part and cause, are reported as one.

## The tolerance
The SIMD code works in F32. For a camera h meters up, a ground point that's d meters from it is within **d² / h / 100,000 meters** of the plain F64 calculation. With the camera 1 m up, that's 0.1 mm at 3 m, and 1 mm at 10 m.

## Speed
These are the benchmark's times for its hatchback, on a Xeon with AVX-512. A frame includes its report, and takes about as long in every format. With only AVX2, it takes up to half as long again.

| Picture | Cores | `Overlay.new` | A frame | An overlay's memory |
|-|-:|-:|-:|-:|
| 1280 x 800 | 4 | 1 ms | 0.05 ms | 1.8 MB |
| | 1 | 2 ms | 0.10 ms | |
| 1920 x 1080 | 4 | 2 ms | 0.09 ms | 3.8 MB |
| | 1 | 5 ms | 0.21 ms | |

A large picture uses every core, and gets the same answers on any number. Four cores take half the time of one, but nearly twice the CPU. Set `STET_CORES=1` to keep a program on one.

Some frames take longer than the table says:
- In real video, the cores and their caches are idle between frames, and a frame can take two or three times as long.
- So can a turn that's tighter than 40 degrees, or lines that have to be widened from end to end. A low camera's lines need more widening than a high one's.
- A YUV frame has taken up to 1.7 times as long as a 32-bit one, for a small picture that's all fill.
- Panels usually take about 0.03 ms of a 1280 x 800 frame on one core. Long, thin ones that cross the path take the most, such as 0.35 ms for eight one-pixel rows.

## What's proved, and what's only tested
What's proved holds for every input, stride and number of cores. No rule rests on a check at run time. Some indexes are still tested as the code runs, but those tests are proved never to fail.

### The lines
**That the lines are there, and in the right place, is only tested.** That covers working out each pixel's band and opacity, and widening a thin line.

It's proved that each pixel is blended just once, to the nearest value, with the band and opacity that were worked out for it. A fill, and a pixel that a line fully covers, have the style's opacities, to the nearest 256th.

For a pixel that's compared with all the lines, it's proved that the nearest band that it's found to be on wins, counting widened lines, and that widening never leaves it less covered. For speed, most pixels are compared with just one line, or none. That those get the same color is only tested, though a bar that two bands share is proved to have the nearer one's.

In a YUV frame, it's proved that each byte is blended just once. A Y goes by its own pixel, and a shared U or V gets the nearest band and the greatest opacity of its pixels. That a pixel has the same band and opacity as in a 32-bit frame is only tested, and so is converting a color to Y, U and V.

### What's left alone
It's proved that a byte only changes if `ground_at` has a point for every pixel that shares it, in any format. Padding and a 32-bit pixel's top byte never change.

It's proved that a pixel under a panel has no ground point, that no byte that it has a share in changes, and that every other pixel keeps its ground point. That the other pixels are drawn exactly as with no panels is only tested.

It's proved that a pixel with a ground point is below the horizon and clear of the bumper, to a micron, and that its point is within the tolerance. The SIMD code finds exactly the points that `ground_at` returns. The proof assumes that the direction in which the pixel looks is right, to 0.000004 on each axis. Working that out from the lens, the mount's angles and the mirroring is only tested.

### What's reported
It's proved that the path is checked at least every 2 cm of travel and 5 cm across, and that what's found hidden is reported with its part and cause, in a stretch that reaches the checks on each side. Each check inside a stretch is hidden, or is within 1 cm of travel of a point that was found under or just beside a panel. If there are panels, it may also lie between two such checks.

Finding whether a point is hidden, by the bumper, the picture's edge or a panel, is only tested. That includes the quick SIMD estimate that settles most checks.

It's proved that the search for panels between the checks leaves out none of the path. It cuts the path into patches, down to a trillionth of the car's width and of a step if it has to. A point that's under a panel is then in a reported stretch of its part, provided that each patch that has it is judged rightly. That judging is only tested, and so is the margin of a pixel and 4 cm.

### Failures
It's proved that no call panics, and that making an overlay and drawing a frame always finish. A call can still run out of memory.

It's proved that a frame is drawn just when its sizes and strides are right for its format and the steering angle is accepted, and that a refused frame isn't drawn on. Which angles are accepted, and which fault and plane a refusal names, are only tested.

It's proved that `Overlay.new` refuses whatever breaks the table of limits above, a car, a mount or a style whose numbers are out of range, and bands that are out of order or under 1 mm apart. Any other style or list of panels passes its own check. Which other lenses are refused, which setting a refusal names, and that `Overlay.new` as a whole accepts good settings, are only tested.

### The tests
Most tests compare the package with plain calculations, for generated cars, cameras, bands and steering. Among other things, they check that:
- The lines lie where the corners go, to 0.1 mm, and each marked pixel has the right color.
- Every line that's in view is unbroken, and widening stays within 3 pixels of its middle.
- A pixel that sees the ground has a point, unless it's in doubt or under a panel. One outside the lens's circle has none.
- Every byte of a YUV frame is what a plain model gives, and its Y and its report are exactly a 32-bit frame's.
- A frame with panels is, byte for byte, what drawing with none and putting their pixels back gives.
- A panel that's put over any point of the path has that point reported, and adds nothing that's over a pixel and 4 cm from it.
- The shortcuts change no answer. A picture is exactly what measuring every pixel against every line gives, and each of a report's checks is exactly what it would be in F64.

## Working on the package
| Where | What's there |
|-|-|
| reversing.stet | The public calls and their claims. |
| promises.stet | The terms of those claims. They rest on planned.stet, drawn.stet and reported.stet in core/. |
| core/ | The code, with each module's tests beside it, and its lemmas in core/proofs/. |
| tests/ | Stet tests that span modules, their helpers, and the plain calculations. |
| test/ | Shell scripts. They have their own folder because `stet test --scripts` only runs those in test/. |
| proofs/ | Proofs that took a long search, which `stet prove` saves. |

A change has to pass `stet prove --thorough`, and then `stet test --thorough --scripts`.

The demo marks a made-up parking lot for the steering angle that you give it. The benchmark times reversing sessions of 600 frames for three cars in each format, and can take a picture's width and height.

    stet build demo/main.stet -o tmp/demo && tmp/demo 25 tmp/parking.bmp
    stet build bench/sessions.stet -o tmp/sessions && tmp/sessions
