# Notes

## Rules that must always hold
1. The sky, my bumper and my panels are never drawn on, however much a line is widened: no byte that they have any share in is changed, in any format.
2. The lines lie where my rear corners will really go, for my steering and my lens. One that's in view can always be seen.
3. Where two bands meet or overlap, I see the nearer warning. A widened line never hides one. Where pixels share a color, I see the nearest of their warnings.
4. If I can't see part of the path, I'm told which part. That includes whatever my own panel hides, however small the panel is.
5. The SIMD ground positions agree with a plain calculation, within the tolerance that README.md states.
6. A setting, a picture size, a steering angle or a picture that makes no sense is refused, and nothing is drawn from it. A setting that's beyond its limit is refused by name. If a frame is refused, none of its planes has been drawn on.
7. My picture is never lost to a panic or a hang in this package.
8. A panel never moves a line, or changes which warning a pixel outside it has.

## Other rules
- The ground is flat, and the steering is held still for the whole path.
- A pixel is sky, bumper or ground by what its middle sees. One that's in doubt is left alone: within 0.0001 radians below the horizon, or within the tolerance of ground that the bumper hides. So is one that's outside the lens's field of view, and one that's within a millionth of the circle's radius from its rim may be.
- A band has a bar across each end. All of a line that two bands share has the nearer band's color.
- A line fades out just inside each edge. That takes about a pixel nearby, but a far side line's edge may fade over several, most of all from a low camera.
- Where a line is widened, it covers a pixel by 1.1, less the pixel's distance from its middle, even if that middle is just out of view. The distance is the greater of how far it is across and down.
- A shared U and V may get their band from one pixel and their opacity from another, and a pixel is on its band even where its opacity is 0.
- A band's Y, U and V are each rounded to the nearest byte, and a half is rounded up.
- A hidden stretch is rounded outward, to a check. The ground between the corners counts as hidden wherever a corner is.
- For the report, a panel reaches to the outer edges of its pixels, and may be taken to reach half a pixel farther, or a ten-millionth of the focal length if that's more. Its stretch runs at most 3 cm of travel beyond that. If there are panels, two stretches of a part that are outside the picture are reported as one even where they only meet.
- A sliver of the bumper's shadow that the checks alone would miss is reported if it's under a panel, as behind the bumper.
- A length has to be from 1 mm to 100 m, unless README.md gives it a tighter limit. Each band has to end at least 1 mm beyond the one before it.
- The camera has to be within the car's width, and not inside the bumper.
- A lens curve is refused if it folds back, nearly flattens, or is too steep to tabulate, inside its field of view.
- Of several faults, the first is named, in these orders:
  - A camera's are its width, its height, its horizontal focal length, its vertical one, the rest of its lens, its mount, and last a curve that's too steep to tabulate.
  - The panels' are their number, and then each one's width, height and place.
  - A YUV frame's are its width, its height, the Y plane, the UV plane and the steering angle.
