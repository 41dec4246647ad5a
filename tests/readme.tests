// The answers that README.md shows. test/readme.sh also runs its examples as they're written.

import reversing { Overlay }
import ./frames { flat_picture }
import ./samples { hatchback, readme_camera, usual }

test "the README's first example prints what it says" {
  marked = Overlay.new(hatchback, readme_camera).mark(flat_picture(readme_camera), 25.0)
  expect marked.picture.pixels[400 * 1280 + 640] == 0x80_77_4d
  expect marked.hidden.map(hidden => "{hidden}") == [
    "the left corner's path is behind the bumper from 0.00 m to 0.12 m",
    "ground between the corners is behind the bumper from 0.00 m to 0.16 m",
    "the right corner's path is behind the bumper from 0.00 m to 0.16 m",
  ]
}

test "the README's NV12 example prints what it says" {
  overlay = Overlay.new(hatchback, readme_camera)
  y_size = 1280 * 800
  var bytes = List.filled(y_size, u8(60)) + List.filled(y_size / 2, u8(128))
  hidden = overlay.draw_nv12(edit bytes[..y_size], 1280, edit bytes[y_size..], 1280, usual, 0.0)
  u_at = y_size + 295 * 1280 + 640
  expect [bytes[590 * 1280 + 640], bytes[u_at], bytes[u_at + 1]] == [101, 99, 212]
  expect hidden.size == 3
}
