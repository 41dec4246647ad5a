// Finds the parts of the path that the camera can't see.

import ./bumper { Bumper }
import ./camera { Axes, Camera }
import ./car { Car, GroundPoint }
import ./estimate { Estimator, Poses, behind_bumper_bit, in_doubt_bit, outside_picture_bit }
import ./ground { lanes, tolerance }
import ./path { Course, Pose }
import ./settings { min_length }

// `between` is any of the ground that the bumper sweeps, right up to its corners.
pub type Part = left_corner | between | right_corner

// `outside_picture` includes what's outside the lens's circle.
pub type Cause = behind_bumper | outside_picture

// A part of the path that's out of view. `from` and `to` are meters of travel, as a band's are.
pub data Hidden { part: Part, cause: Cause, from: F64, to: F64 }

pub Hidden is Shown {
  fn text(self) -> Text {
    what = match @part {
      :left_corner => "the left corner's path"
      :between => "ground between the corners"
      :right_corner => "the right corner's path"
    }

    why = match @cause {
      :behind_bumper => "behind the bumper"
      :outside_picture => "outside the picture"
    }

    "{what} is {why} from {@from.to_fixed(2)} m to {@to.to_fixed(2)} m"
  }
}

// The path is checked at points that are at most this many meters apart.
const step_along = 0.02
const step_across = 0.05

// What's hidden of the bumper's edge in one pose. Each part has two bits, one for each cause.
type Findings = u32

fn finding(part: Part, cause: Cause) -> Findings {
  bit = match cause {
    :behind_bumper => behind_bumper_bit
    :outside_picture => outside_picture_bit
  }

  bit << (2 * Int(part))
}

// All that a report needs, apart from the steering.
pub type View {
  camera: Camera,
  axes: Axes,
  bumper: Bumper,
  estimator: Estimator,
  reach: F64,
  steps: Int,
  offsets: List<F64>,  // The points of the bumper's edge that are checked, from left to right.
  at_start: Findings,  // The path starts in the same pose for any steering.
}

// The car and the camera must have passed their checks.
pub fn View.new(car: Car, camera: Camera, reach: F64) -> View {
  gaps = steps_in(car.width, step_across)
  var view = View {
    camera,
    axes: camera.axes(),
    bumper: Bumper.new(car, camera.mount),
    estimator: Estimator.new(car, camera, reach),
    reach,
    steps: steps_in(reach, step_along),
    offsets: List.filled_by(gaps + 1, i => share_of(car.width, i, gaps) - car.width / 2.0),
    at_start: 0,
  }

  view.at_start = view.check_exactly(Pose.start())
  view
}

// Returns the stretches in the order that they start. Each runs from the last check that was in
// view to the next one that is, so it errs on the long side.
pub fn View.find_hidden(self, course: Course) -> List<Hidden> {
  var report = Report {}
  report.note(@at_start, 0.0, 0.0, @reach)

  // For the estimates, each pose is worked out from the one before, which needs no trigonometry.
  one_step = course.pose_after(@travel_at(1))
  var pose = Pose.start(), poses = Poses {}
  for first in 1..=@steps by lanes {
    for k in 0..lanes {
      pose = pose.then(one_step)
      poses.set(k, pose, @camera.mount)
    }

    estimates = @estimate(poses)
    for k in 0..min(lanes, @steps + 1 - first) {
      step = first + k
      findings = if estimates[k] & in_doubt_bit == 0 {
        estimates[k]
      } else {
        @check_exactly(course.pose_after(@travel_at(step)))
      }

      if findings != report.latest {
        report.note(findings, @travel_at(step - 1), @travel_at(step), @reach)
      }
    }
  }

  report.found
}

fn View.travel_at(self, step: Int) -> F64 { share_of(@reach, step, @steps) }

// The stretches so far, and the findings of the latest check.
type Report { found: List<Hidden> = [], latest: Findings = 0 }

// Takes in the check at `travel`, which follows one at `last_travel`. A stretch runs to `reach`
// until a check ends it.
fn Report.note(edit self, findings: Findings, last_travel: F64, travel: F64, reach: F64) {
  for part in Part.all {
    for cause in Cause.all {
      bit = finding(part, cause)
      if findings & bit == @latest & bit { continue }

      if findings & bit != 0 {
        @found.push(Hidden { part, cause, from: last_travel, to: reach })
      } else {
        edit stretch = @found.last_where(hidden => hidden.part == part and hidden.cause == cause)
          else panic("a stretch ended that hadn't started")
        stretch.to = travel
      }
    }
  }

  @latest = findings
}

// Returns each pose's findings, with `in_doubt_bit` set if they can't be trusted.
simd fn View.estimate(self, poses: Poses) -> [Findings; lanes] {
  var findings = [u32(0); lanes]
  if @estimator.is_plainly_in_view(poses) { return findings }

  for i, offset in @offsets {
    if_behind = findings_at(i, @offsets.size, :behind_bumper)
    if_outside = findings_at(i, @offsets.size, :outside_picture)
    verdicts = @estimator.judge(poses, F32(offset))
    for k in 0..lanes {
      findings[k] |= (verdicts[k] & in_doubt_bit)
        | (if verdicts[k] & behind_bumper_bit != 0 { if_behind } else { 0 })
        | (if verdicts[k] & outside_picture_bit != 0 { if_outside } else { 0 })
    }
  }

  findings
}

fn View.check_exactly(self, pose: Pose) -> Findings {
  var findings: Findings = 0
  for i, offset in @offsets {
    cause = @why_hidden(pose.along_bumper(offset)) else continue
    findings |= findings_at(i, @offsets.size, cause)
  }

  findings
}

// What it means if the point with this index, of `count` along the bumper, is hidden.
inline fn findings_at(index: Int, count: Int, cause: Cause) -> Findings {
  finding(:between, cause)
    | (if index == 0 { finding(:left_corner, cause) } else { 0 })
    | (if index == count - 1 { finding(:right_corner, cause) } else { 0 })
}

fn View.why_hidden(self, point: GroundPoint) -> Cause? {
  if @camera.project(@axes, point) is none { return :outside_picture }

  mount = @camera.mount
  right = F32(point.right - mount.right)

  // The bumper would always hide its own edge, so that's judged by the ground just clear of it.
  behind = F32((if point.behind == 0.0 { min_length } else { point.behind }) - mount.behind)
  slack = tolerance(right, behind, F32(mount.height))
  if @bumper.hides(right, behind, slack) { :behind_bumper } else { none }
}

fn steps_in(length: F64, longest_step: F64) -> Int {
  (length / longest_step).ceil().to_int(1, 1 << 31) else panic("a length wasn't checked")
}

fn share_of(length: F64, step: Int, steps: Int) -> F64 { length * (F64(step) / F64(steps)) }
