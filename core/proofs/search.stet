// The terms that the claims about the search for panels use.

part of report

spec fn Patch.has(self, across: Int, along: Int) -> Bool {
  @left <= across <= @right and @near <= along <= @far
}

// How many patches there would be in all, if it were cut down to single points.
spec fn Patch.most_surveys(self) -> Int {
  opaque

  claim result >= 1

  2 * (@right - @left + 1) * (@far - @near + 1) - 1
}

spec fn Patch.is_cut_into(self, first: Patch, second: Patch) -> Bool {
  @most_surveys() > first.most_surveys() + second.most_surveys()
    and first.left == @left
    and first.near == @near
    and second.right == @right
    and second.far == @far
    and ((first.right + 1 == second.left and first.far == @far and second.near == @near)
      or (first.far + 1 == second.near and first.right == @right and second.left == @left))
}

spec fn Reporter.is_on(self, part: Part, across: Int, along: Int) -> Bool {
  0 <= across <= ticks and is_of_part(across, ticks + 1, part) and 0 <= along <= @steps * ticks
}

spec fn Reporter.has_patch(self, part: Part, patch: Patch) -> Bool {
  @is_on(part, patch.left, patch.near) and @is_on(part, patch.right, patch.far)
}

spec fn Reporter.point_at(self, course: Course, across: Tick, along: Tick) -> GroundPoint {
  opaque

  course.pose_after(@travel_of(along)).along_bumper(offset_of(course.car, across))
}

spec fn Reporter.corners_of(self, course: Course, patch: Patch) -> [GroundPoint; 4] {
  [
    @point_at(course, patch.left, patch.near),
    @point_at(course, patch.right, patch.near),
    @point_at(course, patch.left, patch.far),
    @point_at(course, patch.right, patch.far),
  ]
}

// Whether no survey overlooks this point, or blames the bumper unless that hides it. For a point
// that's under a panel, it rests on how far a patch can bend in the picture, so it's only tested.
spec fn Reporter.is_surveyed(self, course: Course, across: Tick, along: Tick) -> Bool {
  @view.is_under_panel(@point_at(course, across, along)) and every patch: Patch {
    if patch.has(across, along) {
      survey = @footprint_of(course, patch).survey(@view)
      not survey.is_clear
        and (survey.is_found or patch.left < patch.right or patch.near < patch.far)
        and @is_fair_cause(course, across, along, survey.cause)
    }
  }
}

spec fn Reporter.is_fair_cause(
  self,
  course: Course,
  across: Tick,
  along: Tick,
  cause: Cause,
) -> Bool {
  cause == :outside_picture or @view.why_hidden(@point_at(course, across, along)) == cause
}

spec fn is_in_stretch(checks: [Findings], part: Part, cause: Cause, along: Int) -> Bool {
  gap = min(along / ticks, checks.size - 2)
  gap >= 0 and (has_finding(checks[gap], part, cause) or has_finding(checks[gap + 1], part, cause))
}

spec fn Reporter.is_noted(
  self,
  course: Course,
  part: Part,
  checks: [Findings],
  across: Tick,
  along: Tick,
) -> Bool {
  if @is_surveyed(course, across, along) {
    is_in_stretch(checks, part, :outside_picture, along)
      or (is_in_stretch(checks, part, :behind_bumper, along)
        and @is_fair_cause(course, across, along, :behind_bumper))
  }
}

// Whether each of a part's points is either noted, or still to be looked at.
spec fn Reporter.accounts_for(
  self,
  course: Course,
  part: Part,
  checks: [Findings],
  pending: [Patch],
) -> Bool {
  every across: Tick, along: Tick {
    if @is_on(part, across, along) {
      @is_noted(course, part, checks, across, along)
        or any patch in pending { patch.has(across, along) }
    }
  }
}

spec fn has_all_of(checks: [Findings], before: [Findings]) -> Bool {
  checks.size == before.size and every step, findings in before, part: Part, cause: Cause {
    if has_finding(findings, part, cause) { has_finding(checks[step], part, cause) }
  }
}

spec fn Reporter.are_founded(self, course: Course, checks: [Findings]) -> Bool {
  checks.size == @steps + 1 and every step, findings in checks, part: Part, cause: Cause {
    if has_finding(findings, part, cause) { @is_hidden_near(course, step, part, cause) }
  }
}
