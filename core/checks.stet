// Checks what's hidden of the bumper's edge, at the start of the path and after each step.
//
// A quick estimate settles most checks, and those that it leaves in doubt are made exactly.

part of report

// What's hidden of the bumper's edge in one pose. Each part has two bits, one for each cause.
type Findings = u32

fn finding(part: Part, cause: Cause) -> Findings {
  bit = match cause {
    :behind_bumper => behind_bumper_bit
    :outside_picture => outside_picture_bit
  }

  bit << (2 * Int(part))
}

inline fn has_finding(findings: Findings, part: Part, cause: Cause) -> Bool {
  findings & finding(part, cause) != 0
}

// Returns what's hidden at the start, and after each step.
fn Reporter.check_path(self, course: Course) -> List<Findings> {
  proved require @at_start == @check_exactly(Pose.start())

  claim result.size == @steps + 1
  claim if @estimates_are_right(course) {
    every step in 0..=@steps { result[step] == @check_exactly(@pose_at(course, step)) }
  }

  estimates = @estimate_path(course)
  List.filled_by(@steps + 1, step => {
    if step == 0 { return @at_start }

    estimate = estimates[step - 1]
    if estimate & in_doubt_bit == 0 { estimate } else { @check_exactly(@pose_at(course, step)) }
  })
}

// Returns an estimate of what's hidden after each step.
fn Reporter.estimate_path(self, course: Course) -> List<Findings> {
  claim result.size == @steps
  tested claim if @is_for(course.car, @view.camera, @reach, @view.panels) { @agree(course, result) }

  // Each pose is worked out from the one before, which needs no trigonometry.
  one_step = course.pose_after(@travel_at(1))
  var pose = Pose.start(), poses = Poses {}, estimates = List<Findings>()
  estimates.reserve(@steps + lanes)
  while estimates.size < @steps {
    decreases @steps - estimates.size

    for k in 0..lanes {
      pose = pose.then(one_step)
      poses.set(k, pose, @view.camera.mount)
    }

    estimates.extend(@estimate(poses))
  }

  estimates.truncate(@steps)
  estimates
}

// Returns each pose's findings, with `in_doubt_bit` set if they can't be trusted.
simd fn Reporter.estimate(self, poses: Poses) -> [Findings; lanes] {
  var findings = [u32(0); lanes]
  if @estimator.is_plainly_in_view(@view.bumper, poses) { return findings }

  for i, offset in @offsets {
    if_behind = findings_at(i, @offsets.size, :behind_bumper)
    if_outside = findings_at(i, @offsets.size, :outside_picture)
    verdicts = @estimator.judge(@view.bumper, poses, F32(offset))
    for k in 0..lanes {
      findings[k] |= (verdicts[k] & in_doubt_bit)
        | (if verdicts[k] & behind_bumper_bit != 0 { if_behind } else { 0 })
        | (if verdicts[k] & outside_picture_bit != 0 { if_outside } else { 0 })
    }
  }

  findings
}

fn Reporter.check_exactly(self, pose: Pose) -> Findings {
  claim every part: Part, cause: Cause {
    has_finding(result, part, cause) == @is_hidden(pose, part, cause)
  }

  var findings: Findings = 0
  for i, offset in @offsets {
    invariant every p: Part, c: Cause {
      has_finding(findings, p, c) == any j in 0..i {
        is_of_part(j, @offsets.size, p) and @view.why_hidden(pose.along_bumper(@offsets[j])) == c
      }
    }

    cause = @view.why_hidden(pose.along_bumper(offset)) else continue
    proof add_findings(findings, i, @offsets.size, cause)
    findings |= findings_at(i, @offsets.size, cause)
  }

  findings
}

// What it means if the point with this index, of `count` along the bumper, is hidden.
inline fn findings_at(index: Int, count: Size, cause: Cause) -> Findings {
  finding(:between, cause)
    | (if index == 0 { finding(:left_corner, cause) } else { 0 })
    | (if index == count - 1 { finding(:right_corner, cause) } else { 0 })
}
