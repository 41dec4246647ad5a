# Reviews

## 2027-01-07, of ba71a98
**No bug was found.** Everything was tried from a program that imports the package, in an optimized build on a processor with AVX-512.

### What was tried
- **About 17,000 generated cars, cameras, styles and steering angles,** on one core and four, against geometry that was written for this review. They went from toy cars to 90 m ones, up to 3840 x 2160, with pixels that aren't square, cameras on their sides or upside down, the tightest turns, and paths that go all the way around. It checked each pixel's ground point and band, the sky and the bumper, that thin lines are unbroken, and the report. With its own steering put 1 degree out, it failed as it should.
- **Each of those with 1 to 8 panels,** on a noisy frame in all four formats, with padded rows in YUV. Every byte was what drawing with no panels and putting theirs back gives.
- **Edges:** steering of -0, 1e-320, NaN and each side of the limit; focal lengths from 1e-300 to 1e300; a picture of one pixel; one panel over the whole picture; and panels and strides at the ends of an Int. Nothing panicked or hung, and the frames that were refused for their strides were untouched.
- **The largest inputs:** 16,384 x 16,384 took 0.14 s to set up and 9 ms to draw. 100,000 bands took 1.2 s and 2.3 s, and 300 bands took 6 ms a frame.

### For the owner to decide
README.md names each of these gaps, but they could hurt a driver. The car and camera are the README's, and the steering is straight unless it says otherwise.

1. **The car can hit something that's outside the lines.** At 35 degrees, the pixel (996, 518) is left unmarked, and it sees ground 12 cm outside the middle of the inner line. The car's side passes over that ground at the rear wheel, within the 3 m that's drawn. The nose swings 1.1 m outside the other line, if it's 0.9 m ahead of the front axle. Should the lines show all that the car sweeps?
2. **A focal length in millimeters loses the lines with no warning.** With `focal_x` and `focal_y` of 1.3, the overlay is made and a frame has just 6 pixels marked. The report is the same as for the right lens, so it has the path in view from 0.14 m on. Should a lens whose whole circle is a few pixels wide be refused?
3. **A panel can hide part of the red band and not be reported, even a tall one.** `Panel { left: 641, top: 560, width: 16, height: 100 }` hides a strip about 4 cm wide from 0.3 m to 0.6 m behind the middle of the bumper. The report is the same as with no panel, since the strip runs between two of the points that are checked. Should any panel that's on the path be reported?
4. **A tow bar would be drawn on.** A tow ball that's 0.15 m behind the bumper and 0.45 m up is at the pixel (639, 640), which is taken for ground and tinted red. Nothing is reported there. A panel can now keep the lines off it, but a narrow one may go unreported, as in 3. Should the car have a setting for it?
