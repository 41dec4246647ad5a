// Says what a report has to have, and what else it may, for the claims on making one.

part of report

// Whatever is hidden at a check or by a panel is reported. A stretch may run past that, out to the
// next check and by a panel's margin, but no farther than `is_borne_out` allows.
pub spec fn Reporter.is_report(self, course: Course, report: [Hidden]) -> Bool {
  opaque

  (every step in 0..=@steps, part: Part, cause: Cause {
    if @is_hidden(@pose_at(course, step), part, cause) { @is_reported(report, step, part, cause) }
  })
    and (every part: Part, across: Tick, along: Tick {
      if @is_on(part, across, along) and @is_surveyed(course, across, along) {
        @has_point(report, part, :outside_picture, along)
          or (@has_point(report, part, :behind_bumper, along)
            and @is_fair_cause(course, across, along, :behind_bumper))
      }
    })
    and every hidden in report { @is_borne_out(course, hidden) }
}

// Whether a stretch reaches the checks on each side of a position.
spec fn Reporter.has_point(self, report: [Hidden], part: Part, cause: Cause, along: Tick) -> Bool {
  gap = min(along / ticks, @steps - 1)
  @is_reported(report, gap, part, cause) or @is_reported(report, gap + 1, part, cause)
}

// Whether a stretch has this check, and reaches the checks on each side of it.
spec fn Reporter.is_reported(self, report: [Hidden], step: Int, part: Part, cause: Cause) -> Bool {
  opaque

  require 0 <= step <= @steps

  any hidden in report {
    hidden.part == part
      and hidden.cause == cause
      and hidden.from <= @travel_at(max(step - 1, 0))
      and hidden.to >= @travel_at(min(step + 1, @steps))
  }
}

// Whether a stretch has a check that belongs in it, and none inside it that doesn't.
spec fn Reporter.is_borne_out(self, course: Course, hidden: Hidden) -> Bool {
  Hidden { part, cause, from, to } = hidden
  0.0 <= from < to
    and (any step in 0..=@steps {
      from <= @travel_at(step) <= to and @belongs_in_stretch(course, step, part, cause)
    })
    and every step in 0..=@steps {
      if from < @travel_at(step) < to { @belongs_in_stretch(course, step, part, cause) }
    }
}

// With panels, a check also belongs if it's all that parts two stretches outside the picture.
spec fn Reporter.belongs_in_stretch(
  self,
  course: Course,
  step: Int,
  part: Part,
  cause: Cause,
) -> Bool {
  @is_hidden_near(course, step, part, cause)
    or (not @view.panels.is_empty()
      and cause == :outside_picture
      and @is_hidden_near(course, step - 1, part, cause)
      and @is_hidden_near(course, step + 1, part, cause))
}

// Whether a part is hidden at a check, or is by a panel within half a step of it.
spec fn Reporter.is_hidden_near(self, course: Course, step: Int, part: Part, cause: Cause) -> Bool {
  opaque

  0 <= step <= @steps
    and (@is_hidden(@pose_at(course, step), part, cause) or any across: Tick, along: Tick {
      @is_on(part, across, along)
        and nearest_check(along) == step
        and is_found_at(@view, @point_at(course, across, along), cause)
    })
}

// Whether any of a part's points is hidden in this pose.
spec fn Reporter.is_hidden(self, pose: Pose, part: Part, cause: Cause) -> Bool {
  opaque

  any i, offset in @offsets {
    is_of_part(i, @offsets.size, part) and @view.why_hidden(pose.along_bumper(offset)) == cause
  }
}

spec fn is_of_part(index: Int, count: Int, part: Part) -> Bool {
  match part {
    :left_corner => index == 0
    :between => true
    :right_corner => index == count - 1
  }
}

// Whether each estimate that isn't in doubt is what the exact check finds. This rests on bounds for
// the errors in trigonometry, so it's only tested.
pub spec fn Reporter.estimates_are_right(self, course: Course) -> Bool {
  @agree(course, @estimate_path(course))
}

spec fn Reporter.agree(self, course: Course, estimates: [Findings]) -> Bool {
  estimates.size == @steps and every i in 0..@steps {
    estimates[i] & in_doubt_bit != 0 or estimates[i] == @check_exactly(@pose_at(course, i + 1))
  }
}
