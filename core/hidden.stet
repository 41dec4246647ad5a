// What a report tells its caller about a part of the path that the camera can't see.

// `between` is any of the ground that the bumper sweeps, right up to its corners.
pub type Part = left_corner | between | right_corner

// `outside_picture` includes what's outside the lens's circle, or under a panel.
pub type Cause = behind_bumper | outside_picture

// A part of the path that's out of view. `from` and `to` are meters of travel, as a band's are.
pub data Hidden { part: Part, cause: Cause, from: F64, to: F64 }

pub Hidden is Shown {
  fn text(self) -> Text {
    what = match @part {
      :left_corner => "the left corner's path"
      :between => "ground between the corners"
      :right_corner => "the right corner's path"
    }

    why = match @cause {
      :behind_bumper => "behind the bumper"
      :outside_picture => "outside the picture"
    }

    "{what} is {why} from {@from.to_fixed(2)} m to {@to.to_fixed(2)} m"
  }
}
