// Finds the parts of the path that the camera can't see.

part search, proofs/hidden, proofs/search

import ./bumper { Bumper }
import ./camera { Axes, Camera }
import ./car { Car, GroundPoint }
import ./estimate { Estimator, Poses, behind_bumper_bit, in_doubt_bit, outside_picture_bit }
import ./ground { lanes, tolerance }
import ./panels { Panel }
import ./path { Course, Pose }
import ./settings { is_length, min_length }
import ./survey { Survey, Surveyor }

// `between` is any of the ground that the bumper sweeps, right up to its corners.
pub type Part = left_corner | between | right_corner

// `outside_picture` includes what's outside the lens's circle, or under a panel.
pub type Cause = behind_bumper | outside_picture

// A part of the path that's out of view. `from` and `to` are meters of travel, as a band's are.
pub data Hidden { part: Part, cause: Cause, from: F64, to: F64 }

pub Hidden is Shown {
  fn text(self) -> Text {
    what = match @part {
      :left_corner => "the left corner's path"
      :between => "ground between the corners"
      :right_corner => "the right corner's path"
    }

    why = match @cause {
      :behind_bumper => "behind the bumper"
      :outside_picture => "outside the picture"
    }

    "{what} is {why} from {@from.to_fixed(2)} m to {@to.to_fixed(2)} m"
  }
}

// The path is checked at points that are at most this many meters apart.
const step_along = 0.02
const step_across = 0.05

// How many gaps there are between checks. The longest path has 5,000, unless rounding adds one.
type Steps = Int where 1 <= it <= 5001

// What's hidden of the bumper's edge in one pose. Each part has two bits, one for each cause.
type Findings = u32

fn finding(part: Part, cause: Cause) -> Findings {
  bit = match cause {
    :behind_bumper => behind_bumper_bit
    :outside_picture => outside_picture_bit
  }

  bit << (2 * Int(part))
}

inline fn has_finding(findings: Findings, part: Part, cause: Cause) -> Bool {
  findings & finding(part, cause) != 0
}

// All that a report needs, apart from the steering.
pub type View {
  camera: Camera,
  axes: Axes,
  bumper: Bumper,
  panels: List<Panel>,
  estimator: Estimator,
  surveyor: Surveyor,
  reach: F64,
  steps: Steps,
  offsets: List<F64>,  // The points of the bumper's edge that are checked, from left to right.
  at_start: Findings,  // The path starts in the same pose for any steering.
}
  claim is_length(@reach)

// Whether it checks this camera's view of the whole path, from corner to corner, closely enough.
pub spec fn View.is_for(self, car: Car, camera: Camera, reach: F64, panels: [Panel]) -> Bool {
  identical(@camera, camera)
    and @panels == panels
    and identical(@axes, camera.axes())
    and identical(@bumper, Bumper.new(car, camera.mount))
    and identical(@estimator, Estimator.new(car, camera, reach, panels))
    and identical(@surveyor, Surveyor.new(car, camera, panels))
    and @at_start == @check_exactly(Pose.start())
    and @offsets.size >= 2
    and are_within(@offsets[0], -car.width / 2.0, 0.0)
    and are_within(@offsets[@offsets.size - 1], car.width / 2.0, 0.0)
    and (every i in 1..@offsets.size { are_within(@offsets[i - 1], @offsets[i], step_across) })
    and are_within(@travel_at(0), 0.0, 0.0)
    and are_within(@travel_at(@steps), reach, 0.0)
    and every step in 0..@steps {
      are_within(@travel_at(step), @travel_at(step + 1), step_along)
    }
}

// It allows a nanometer for rounding.
spec fn are_within(a: F64, b: F64, meters: F64) -> Bool { (a - b).abs() <= meters + 1e-9 }

// The car and the camera must have passed their checks.
pub fn View.new(car: Car, camera: Camera, reach: F64, panels: [Panel] = []) -> View {
  proved require is_length(car.width) and is_length(reach)

  claim result.is_for(car, camera, reach, panels)

  gaps = steps_in(car.width, step_across)
  var view = View {
    camera,
    axes: camera.axes(),
    bumper: Bumper.new(car, camera.mount),
    panels,
    estimator: Estimator.new(car, camera, reach, panels),
    surveyor: Surveyor.new(car, camera, panels),
    reach,
    steps: steps_in(reach, step_along),
    offsets: List.filled_by(gaps + 1, i => share_of(car.width, i, gaps) - car.width / 2.0),
    at_start: 0,
  }

  proof shares_are_even(car.width, gaps, step_across)
  proof shares_are_even(reach, view.steps, step_along)
  view.at_start = view.check_exactly(Pose.start())
  view
}

// Returns the stretches in the order that they start. Each reaches to the checks on either side of
// what was found hidden, so it errs on the long side.
pub fn View.find_hidden(self, course: Course) -> List<Hidden> {
  proved require @at_start == @check_exactly(Pose.start())

  claim if @estimates_are_right(course) { @is_report(course, result) }

  checks = @findings(course)

  // Most of a path is in view, so the searches stop after the last check that isn't.
  count = (checks.find_last_where(findings => findings != 0) else 0) + 1
  var stretches = List<Stretch>()
  for _p, part in Part.all {
    invariant every p: Part, c: Cause {
      if Int(p) < _p { cover(stretches, checks, p, c) }
    }

    for _c, cause in Cause.all {
      invariant every p: Part, c: Cause {
        if Int(p) < _p or (p == part and Int(c) < _c) { cover(stretches, checks, p, c) }
      }

      add_stretches(checks, count, part, cause, edit stretches)
    }
  }

  stretches.sort_by(stretch => stretch.first)
  prove every p: Part, c: Cause { cover(stretches, checks, p, c) }
  report = stretches.map(stretch => @in_meters(stretch))
  proof if @estimates_are_right(course) {
    stretches_make_report(self, course, checks, stretches, report)
  }

  report
}

// Whatever is hidden at a check or by a panel is reported, and nothing else is.
pub spec fn View.is_report(self, course: Course, report: [Hidden]) -> Bool {
  opaque

  (every step in 0..=@steps, part: Part, cause: Cause {
    if @is_hidden(@pose_at(course, step), part, cause) { @is_reported(report, step, part, cause) }
  })
    and (every part: Part, across: Tick, along: Tick {
      if @is_on(part, across, along) and @is_surveyed(course, across, along) {
        @has_point(report, part, :outside_picture, along)
          or (@has_point(report, part, :behind_bumper, along)
            and @is_fair_cause(course, across, along, :behind_bumper))
      }
    })
    and every hidden in report { @is_borne_out(course, hidden) }
}

// Whether a stretch reaches the checks on each side of a position.
spec fn View.has_point(self, report: [Hidden], part: Part, cause: Cause, along: Tick) -> Bool {
  gap = min(along / ticks, @steps - 1)
  @is_reported(report, gap, part, cause) or @is_reported(report, gap + 1, part, cause)
}

// Whether a stretch has this check, and reaches the checks on each side of it.
spec fn View.is_reported(self, report: [Hidden], step: Int, part: Part, cause: Cause) -> Bool {
  opaque

  require 0 <= step <= @steps

  any hidden in report {
    hidden.part == part
      and hidden.cause == cause
      and hidden.from <= @travel_at(max(step - 1, 0))
      and hidden.to >= @travel_at(min(step + 1, @steps))
  }
}

// Whether a stretch has a check that belongs in it, and none inside it that doesn't.
spec fn View.is_borne_out(self, course: Course, hidden: Hidden) -> Bool {
  Hidden { part, cause, from, to } = hidden
  0.0 <= from < to
    and (any step in 0..=@steps {
      from <= @travel_at(step) <= to and @belongs_in_stretch(course, step, part, cause)
    })
    and every step in 0..=@steps {
      if from < @travel_at(step) < to { @belongs_in_stretch(course, step, part, cause) }
    }
}

// With panels, a check also belongs if it's all that parts two stretches outside the picture.
spec fn View.belongs_in_stretch(self, course: Course, step: Int, part: Part, cause: Cause) -> Bool {
  @is_hidden_near(course, step, part, cause)
    or (not @panels.is_empty()
      and cause == :outside_picture
      and @is_hidden_near(course, step - 1, part, cause)
      and @is_hidden_near(course, step + 1, part, cause))
}

// Whether a part is hidden at a check, or is by a panel within half a step of it.
spec fn View.is_hidden_near(self, course: Course, step: Int, part: Part, cause: Cause) -> Bool {
  opaque

  0 <= step <= @steps
    and (@is_hidden(@pose_at(course, step), part, cause) or any across: Tick, along: Tick {
      @is_on(part, across, along)
        and nearest_check(along) == step
        and @surveyor.is_by_panel(@point_at(course, across, along), cause)
    })
}

// Whether any of a part's points is hidden in this pose.
spec fn View.is_hidden(self, pose: Pose, part: Part, cause: Cause) -> Bool {
  opaque

  any i, offset in @offsets {
    is_of_part(i, @offsets.size, part) and @why_hidden(pose.along_bumper(offset)) == cause
  }
}

spec fn is_of_part(index: Int, count: Int, part: Part) -> Bool {
  match part {
    :left_corner => index == 0
    :between => true
    :right_corner => index == count - 1
  }
}

// Whether each estimate that isn't in doubt is what the exact check finds. This rests on bounds for
// the errors in trigonometry, so it's only tested.
pub spec fn View.estimates_are_right(self, course: Course) -> Bool {
  @agree(course, @estimate_path(course))
}

spec fn View.agree(self, course: Course, estimates: [Findings]) -> Bool {
  estimates.size == @steps and every i in 0..@steps {
    estimates[i] & in_doubt_bit != 0 or estimates[i] == @check_exactly(@pose_at(course, i + 1))
  }
}

fn View.travel_at(self, step: Int) -> F64 { share_of(@reach, step, @steps) }

fn View.pose_at(self, course: Course, step: Int) -> Pose {
  if step == 0 { Pose.start() } else { course.pose_after(@travel_at(step)) }
}

// A part is hidden at the checks from `first` up to `end`, and `end` isn't one of them.
data Stretch { part: Part, cause: Cause, first: Size, end: Size }

fn add_stretches(
  checks: [Findings],
  count: Size,
  part: Part,
  cause: Cause,
  edit stretches: List<Stretch>,
) {
  require count <= checks.size
  proved require every step in count..checks.size { checks[step] == 0 }
  proved require every stretch in stretches { stretch.is_in(checks) }

  claim every stretch in stretches { stretch.is_in(checks) }
  claim cover(stretches, checks, part, cause)
  claim every stretch in old stretches { stretches.has(stretch) }

  var first: Size = 0
  while first < count {
    decreases count - first

    var end = first
    while end < count and has_finding(checks[end], part, cause) {
      invariant every step in first..end { has_finding(checks[step], part, cause) }

      end += 1
    }

    if end > first { stretches.push(Stretch { part, cause, first, end }) }
    first = max(end, first + 1)
  }
}

fn View.in_meters(self, stretch: Stretch) -> Hidden {
  Hidden {
    part: stretch.part,
    cause: stretch.cause,
    from: @travel_at(max(stretch.first - 1, 0)),
    to: @travel_at(min(stretch.end, @steps)),
  }
}

// Returns what's hidden at each check, or by a panel that's near it.
fn View.findings(self, course: Course) -> List<Findings> {
  proved require @at_start == @check_exactly(Pose.start())

  claim result.size == @steps + 1
  claim if @estimates_are_right(course) { @are_findings(course, result) }

  var checks = @check_path(course)
  if @panels.is_empty() { return checks }

  @search(course, edit checks)
  joined(checks)
}

// Returns what's hidden at the start, and after each step.
fn View.check_path(self, course: Course) -> List<Findings> {
  proved require @at_start == @check_exactly(Pose.start())

  claim result.size == @steps + 1
  claim if @estimates_are_right(course) {
    every step in 0..=@steps { result[step] == @check_exactly(@pose_at(course, step)) }
  }

  estimates = @estimate_path(course)
  List.filled_by(@steps + 1, step => {
    if step == 0 { return @at_start }

    estimate = estimates[step - 1]
    if estimate & in_doubt_bit == 0 { estimate } else { @check_exactly(@pose_at(course, step)) }
  })
}

// Returns an estimate of what's hidden after each step.
fn View.estimate_path(self, course: Course) -> List<Findings> {
  claim result.size == @steps
  tested claim if @is_for(course.car, @camera, @reach, @panels) { @agree(course, result) }

  // Each pose is worked out from the one before, which needs no trigonometry.
  one_step = course.pose_after(@travel_at(1))
  var pose = Pose.start(), poses = Poses {}, estimates = List<Findings>()
  estimates.reserve(@steps + lanes)
  while estimates.size < @steps {
    decreases @steps - estimates.size

    for k in 0..lanes {
      pose = pose.then(one_step)
      poses.set(k, pose, @camera.mount)
    }

    estimates.extend(@estimate(poses))
  }

  estimates.truncate(@steps)
  estimates
}

// Returns each pose's findings, with `in_doubt_bit` set if they can't be trusted.
simd fn View.estimate(self, poses: Poses) -> [Findings; lanes] {
  var findings = [u32(0); lanes]
  if @estimator.is_plainly_in_view(poses) { return findings }

  for i, offset in @offsets {
    if_behind = findings_at(i, @offsets.size, :behind_bumper)
    if_outside = findings_at(i, @offsets.size, :outside_picture)
    verdicts = @estimator.judge(poses, F32(offset))
    for k in 0..lanes {
      findings[k] |= (verdicts[k] & in_doubt_bit)
        | (if verdicts[k] & behind_bumper_bit != 0 { if_behind } else { 0 })
        | (if verdicts[k] & outside_picture_bit != 0 { if_outside } else { 0 })
    }
  }

  findings
}

fn View.check_exactly(self, pose: Pose) -> Findings {
  claim every part: Part, cause: Cause {
    has_finding(result, part, cause) == @is_hidden(pose, part, cause)
  }

  var findings: Findings = 0
  for i, offset in @offsets {
    invariant every p: Part, c: Cause {
      has_finding(findings, p, c) == any j in 0..i {
        is_of_part(j, @offsets.size, p) and @why_hidden(pose.along_bumper(@offsets[j])) == c
      }
    }

    cause = @why_hidden(pose.along_bumper(offset)) else continue
    proof add_findings(findings, i, @offsets.size, cause)
    findings |= findings_at(i, @offsets.size, cause)
  }

  findings
}

// What it means if the point with this index, of `count` along the bumper, is hidden.
inline fn findings_at(index: Int, count: Size, cause: Cause) -> Findings {
  finding(:between, cause)
    | (if index == 0 { finding(:left_corner, cause) } else { 0 })
    | (if index == count - 1 { finding(:right_corner, cause) } else { 0 })
}

fn View.why_hidden(self, point: GroundPoint) -> Cause? {
  spot = @camera.project(@axes, point) else return :outside_picture

  mount = @camera.mount
  right = F32(point.right - mount.right)

  // The bumper would always hide its own edge, so that's judged by the ground just clear of it.
  behind = F32((if point.behind == 0.0 { min_length } else { point.behind }) - mount.behind)
  slack = tolerance(right, behind, F32(mount.height))
  if @bumper.hides(right, behind, slack) { return :behind_bumper }
  if @panels.any(panel => panel.has_point(spot)) { :outside_picture } else { none }
}

fn steps_in(length: F64, longest_step: F64) -> Steps {
  proved require is_length(length) and step_along <= longest_step <= step_across

  claim length / F64(result) <= longest_step + 1e-12

  Int((length / longest_step).ceil())
}

fn share_of(length: F64, step: Int, steps: Int) -> F64 { length * (F64(step) / F64(steps)) }
