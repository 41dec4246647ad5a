# Reviews

## 2027-01-07, of ba71a98
**No bug was found.** Everything was tried from a program that imports the package, in an optimized build on a processor with AVX-512.

### What was tried
- **About 17,000 generated cars, cameras, styles and steering angles,** on one core and four, against geometry that was written for this review. They went from toy cars to 90 m ones, up to 3840 x 2160, with pixels that aren't square, cameras on their sides or upside down, the tightest turns, and paths that go all the way around. It checked each pixel's ground point and band, the sky and the bumper, that thin lines are unbroken, and the report. With its own steering put 1 degree out, it failed as it should.
- **Each of those with 1 to 8 panels,** on a noisy frame in all four formats, with padded rows in YUV. Every byte was what drawing with no panels and putting theirs back gives.
- **Edges:** steering of -0, 1e-320, NaN and each side of the limit; focal lengths from 1e-300 to 1e300; a picture of one pixel; one panel over the whole picture; and panels and strides at the ends of an Int. Nothing panicked or hung, and the frames that were refused for their strides were untouched.
- **The largest inputs:** 16,384 x 16,384 took 0.14 s to set up and 9 ms to draw. 100,000 bands took 1.2 s and 2.3 s, and 300 bands took 6 ms a frame.

### For the owner to decide
README.md names each of these gaps, but they could hurt a driver. The car and camera are the README's, and the steering is straight unless it says otherwise.

1. **The car can hit something that's outside the lines.** At 35 degrees, the pixel (996, 518) is left unmarked, and it sees ground 12 cm outside the middle of the inner line. The car's side passes over that ground at the rear wheel, within the 3 m that's drawn. The nose swings 1.1 m outside the other line, if it's 0.9 m ahead of the front axle. Should the lines show all that the car sweeps?
2. **A focal length in millimeters loses the lines with no warning.** With `focal_x` and `focal_y` of 1.3, the overlay is made and a frame has just 6 pixels marked. The report is the same as for the right lens, so it has the path in view from 0.14 m on. Should a lens whose whole circle is a few pixels wide be refused?
3. **A panel can hide part of the red band and not be reported, even a tall one.** `Panel { left: 641, top: 560, width: 16, height: 100 }` hides a strip about 4 cm wide from 0.3 m to 0.6 m behind the middle of the bumper. The report is the same as with no panel, since the strip runs between two of the points that are checked. Should any panel that's on the path be reported?
4. **A tow bar would be drawn on.** A tow ball that's 0.15 m behind the bumper and 0.45 m up is at the pixel (639, 640), which is taken for ground and tinted red. Nothing is reported there. A panel can now keep the lines off it, but a narrow one may go unreported, as in 3. Should the car have a setting for it?

## 2027-01-07, a second review, of 853423d
**Two small bugs were found.** Each breaks a line under "Other rules" in NOTES.md, and neither could hurt a driver. The car, camera and style are the README's, and the steering is straight, unless it says otherwise.

### Bugs
1. **A low camera's side line is blurred over 4 to 6 pixels.**
   - Input: `Mount { height: 0.45, right: 0.9, pitch_degrees: 20.0 }`, so that the right line runs straight up the picture, and a frame of 0x606060.
   - Right answer: a solid line of 0x2ecf52 with about one faded pixel at each edge, since "a line fades out over about a pixel".
   - What it did: in row 340, columns 633 to 636 and 643 to 646 are all faded. In row 320 the line is 12 pixels wide, from 634 to 645, and every one is faded. A more usual mount, with `right: -0.4`, shows it too at 20 degrees, in row 340 from 632 to 646. The line's middle is in the right place, and can be seen.
2. **A bad panel is named ahead of a lens that's too steep.**
   - Input: `curve: [-0.03, 0.002, 0.0, 5.0]` and `Panel { left: 0, top: 0, width: 0, height: 10 }`.
   - Right answer: a refusal that names `lens.curve`, as it does with no panel, since "the car, the camera and the style are checked before the panels".
   - What it did: "panels[0].width must be 1 or more". With a k4 of -5.0, which folds back, the lens is named first as it should be.

### What was tried
All but the demo were tried from a program that imports the package. None of these showed a fault.
- **5,000 generated setups with odd styles:** any colors, opacities of 0, 1 and on a rounding tie, fills stronger than their lines, bands a few mm apart, and lines up to 3 m wide. Every byte of a noisy frame matched separate code for blending and converting, in all four formats and all four encodings. Each pixel's band and opacity were read from the package's own 32-bit frames.
- **Other builds.** Those 5,000 gave the same checksums of frames and reports with AVX2 as with AVX-512. So did 1,000 on one, two and three cores, and 500 with no vectors. **ARM wasn't tried,** since this toolchain couldn't build for it.
- **1,000 lens curves, each at the widest field of view that's accepted,** so many were nearly flat or very steep. The worst of 9 million ground points used 15% of the tolerance. No sky was taken for ground, and no line was broken.
- **Several callers.** One overlay gave the same frames from 16 tasks, inside a parallel loop, and after callers were stopped in the middle of a frame. A task that's past its deadline still gets whole frames. Memory didn't grow over 200,000 frames.
- **Symmetry,** at each degree up to 71, with this camera and a low one. Not mirroring, or turning the camera over, gives the flipped picture. So does steering the other way, but for 266 pixels in 144 frames. Three of those differ in their tint's band, and the rest by 4 in 255 at most.
- **Times, changing a setting or two at once.** The slowest frame took 6 ms, with a 100 m band and a panel whose edge runs down the middle of the path.
- **The demo, and README.md's examples,** which print what it shows. The YUV one and the panels one don't compile if both are pasted into one function, since each declares `hidden`.

### For the owner to decide
NOTES.md allows any length from 1 mm to 100 m, so these two slips of units are accepted. Should these lengths be checked against the car's size?

1. **A line width in centimeters or pixels paints over the road.** With `line_width: 7.0`, three quarters of the ground's pixels are red at an opacity of 0.9, including all of the path. A driver could hardly see an obstacle there, and the report is the same as for the right width.
2. **A mount in centimeters loses the lines.** With `height: 100.0, behind: -10.0`, a frame has 134 pixels marked, in place of about 220,000. The report has the path in view from 0.06 m on.
