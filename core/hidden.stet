// Finds the parts of the path that the camera can't see.

import ./bumper { Bumper }
import ./camera { Axes, Camera }
import ./car { GroundPoint }
import ./ground { tolerance }
import ./path { Course, Pose }
import ./settings { min_length }

// `between` is any of the ground that the bumper sweeps, right up to its corners.
pub type Part = left_corner | between | right_corner

// `outside_picture` includes what's outside the lens's circle.
pub type Cause = behind_bumper | outside_picture

// A part of the path that's out of view. `from` and `to` are meters of travel, as a band's are.
pub data Hidden { part: Part, cause: Cause, from: F64, to: F64 }

pub Hidden is Shown {
  fn text(self) -> Text {
    what = match @part {
      :left_corner => "the left corner's path"
      :between => "ground between the corners"
      :right_corner => "the right corner's path"
    }

    why = match @cause {
      :behind_bumper => "behind the bumper"
      :outside_picture => "outside the picture"
    }

    "{what} is {why} from {@from.to_fixed(2)} m to {@to.to_fixed(2)} m"
  }
}

// The path is checked at points that are at most this many meters apart.
const step_along = 0.02
const step_across = 0.05

type View { camera: Camera, axes: Axes, bumper: Bumper }

// Returns the stretches in the order that they start. Each runs from the last check that was in
// view to the next one that is, so it errs on the long side.
pub fn find_hidden(camera: Camera, course: Course, reach: F64) -> List<Hidden> {
  view = View { camera, axes: camera.axes(), bumper: Bumper.new(course.car, camera.mount) }
  steps = steps_in(reach, step_along)
  var found = List<Hidden>()

  // For each part and cause, the stretch of `found` that the last check was in.
  var open: [[Size?; 2]; 3] = [[none; 2]; 3]
  for step in 0..=steps {
    is_hidden = view.check_bumper(course.pose_after(share_of(reach, step, steps)), course.car.width)
    from = share_of(reach, max(step - 1, 0), steps)
    to = share_of(reach, min(step + 1, steps), steps)
    for part in Part.all {
      for cause in Cause.all {
        edit stretch = open[Int(part)][Int(cause)]
        if not is_hidden[Int(part)][Int(cause)] {
          stretch = none
        } else if stretch is some(at) {
          found[at].to = to
        } else {
          stretch = found.size
          found.push(Hidden { part, cause, from, to })
        }
      }
    }
  }

  found
}

// Says, by part and then by cause, what's hidden of the bumper's edge in this pose.
fn View.check_bumper(self, pose: Pose, width: F64) -> [[Bool; 2]; 3] {
  var is_hidden = [[false; 2]; 3]
  steps = steps_in(width, step_across)
  for step in 0..=steps {
    cause = @why_hidden(pose.along_bumper(share_of(width, step, steps) - width / 2.0)) else continue
    is_hidden[Int(Part.between)][Int(cause)] = true
    if step == 0 { is_hidden[Int(Part.left_corner)][Int(cause)] = true }
    if step == steps { is_hidden[Int(Part.right_corner)][Int(cause)] = true }
  }

  is_hidden
}

fn View.why_hidden(self, point: GroundPoint) -> Cause? {
  if @camera.project(@axes, point) is none { return :outside_picture }

  mount = @camera.mount
  right = F32(point.right - mount.right)

  // The bumper would always hide its own edge, so that's judged by the ground just clear of it.
  behind = F32((if point.behind == 0.0 { min_length } else { point.behind }) - mount.behind)
  slack = tolerance(right, behind, F32(mount.height))
  if @bumper.hides(right, behind, slack) { :behind_bumper } else { none }
}

fn steps_in(length: F64, longest_step: F64) -> Int {
  (length / longest_step).ceil().to_int(1, 1 << 31) else panic("a length wasn't checked")
}

fn share_of(length: F64, step: Int, steps: Int) -> F64 { length * (F64(step) / F64(steps)) }
