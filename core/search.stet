// Searches between the checks for path that a panel hides, since a panel can be a single pixel.
//
// The path is cut into smaller and smaller patches, until each is clear of the panels or has a
// corner by one. What's found is put down to the nearest check, so its stretch runs at most a
// step and a half beyond it.

part of report

// The search's positions. There are this many across the bumper, and in each step along the path.
const ticks = 1 << 40
const half_step = ticks / 2

type Tick = Int where 0 <= it <= 5001 * ticks

// The ground that some of the bumper's edge sweeps over some travel. It includes all four limits.
type Patch { left: Tick, right: Tick, near: Tick, far: Tick } where left <= right and near <= far

inline fn nearest_check(along: Tick) -> Int { (along + half_step) / ticks }

// Adds what the panels hide between the checks to their findings.
fn Reporter.search(self, course: Course, edit checks: [Findings]) {
  proved require checks.size == @steps + 1

  claim has_all_of(checks, old checks)
  claim if @are_founded(course, old checks) { @are_founded(course, checks) }
  claim every part: Part { @accounts_for(course, part, checks, []) }

  for _done, part in Part.all {
    invariant every p: Part {
      if Int(p) < _done { @accounts_for(course, p, checks, []) }
    }

    @search_part(course, part, edit checks)
  }
}

fn Reporter.search_part(self, course: Course, part: Part, edit checks: [Findings]) {
  proved require checks.size == @steps + 1

  claim has_all_of(checks, old checks)
  claim if @are_founded(course, old checks) { @are_founded(course, checks) }
  claim @accounts_for(course, part, checks, [])

  left = if part == :right_corner { ticks } else { 0 }
  right = if part == :left_corner { 0 } else { ticks }
  var pending: List<Patch> = [Patch { left, right, near: 0, far: @steps * ticks }]
  while pending.pop() is some(patch) {
    invariant every each in pending { @has_patch(part, each) }
    invariant has_all_of(checks, old checks)
    invariant if @are_founded(course, old checks) { @are_founded(course, checks) }
    invariant @accounts_for(course, part, checks, pending)
    decreases pending.sum(each => each.most_surveys())

    (first, second) = @settle(course, part, patch, edit checks) else continue
    pending.push(second)
    pending.push(first)
  }
}

// Returns two halves to look at in the patch's place, or none once the checks account for it.
fn Reporter.settle(
  self,
  course: Course,
  part: Part,
  patch: Patch,
  edit checks: [Findings],
) -> (Patch, Patch)? {
  proved require checks.size == @steps + 1, @has_patch(part, patch)

  claim has_all_of(checks, old checks)
  claim if @are_founded(course, old checks) { @are_founded(course, checks) }
  claim if result is some((first, second)) { patch.is_cut_into(first, second) }
  claim every across: Tick, along: Tick {
    if result is none and patch.has(across, along) {
      @is_noted(course, part, checks, across, along)
    }
  }

  if patch.is_in_stretches(checks, part, :outside_picture) { return none }

  footprint = @footprint_of(course, patch)
  survey = footprint.survey(@view)
  if survey.is_clear or patch.is_in_stretches(checks, part, survey.cause) { return none }

  if survey.is_found and patch.near / half_step == patch.far / half_step {
    prove @is_hidden_near(course, nearest_check(patch.near), part, survey.cause)
    patch.add_finding(edit checks, part, survey.cause)
    return none
  }

  // Only a shorter patch can show which checks a find belongs to.
  if not survey.is_found and footprint.is_wide(@view) {
    patch.narrower_halves() else patch.shorter_halves()
  } else {
    patch.shorter_halves() else patch.narrower_halves()
  }
}

fn Reporter.footprint_of(self, course: Course, patch: Patch) -> Footprint {
  claim result.is_of(@view, @corners_of(course, patch))

  (from, to) = (@travel_of(patch.near), @travel_of(patch.far))
  (near, far) = (course.pose_after(from), course.pose_after(to))
  (left, right) = (offset_of(course.car, patch.left), offset_of(course.car, patch.right))
  corners = [
    near.along_bumper(left),
    near.along_bumper(right),
    far.along_bumper(left),
    far.along_bumper(right),
  ]

  Footprint.new(@view, corners, course.bulge(to - from))
}

fn Reporter.travel_of(self, along: Tick) -> F64 { share_of(@reach, along, @steps * ticks) }

fn offset_of(car: Car, across: Tick) -> F64 { share_of(car.width, across, ticks) - car.width / 2.0 }

fn Patch.add_finding(self, edit checks: [Findings], part: Part, cause: Cause) {
  proved require checks.size >= 2, @far <= (checks.size - 1) * ticks
  proved require @near / half_step == @far / half_step

  claim every step, before in old checks, p: Part, c: Cause {
    has_finding(checks[step], p, c)
      == (has_finding(before, p, c) or (step == nearest_check(@near) and p == part and c == cause))
  }

  claim every along: Tick {
    if @near <= along <= @far { is_in_stretch(checks, part, cause, along) }
  }

  checks[nearest_check(@near)] |= finding(part, cause)
}

// Whether all of the patch's travel is already in the part's stretches that have this cause, or are
// outside the picture.
fn Patch.is_in_stretches(self, checks: [Findings], part: Part, cause: Cause) -> Bool {
  proved require checks.size >= 2, @far <= (checks.size - 1) * ticks

  claim every along: Tick {
    if result and @near <= along <= @far {
      is_in_stretch(checks, part, cause, along)
        or is_in_stretch(checks, part, :outside_picture, along)
    }
  }

  for gap in gap_at(checks, @near)..gap_at(checks, @far) + 1 {
    if not (spans(checks, part, cause, gap) or spans(checks, part, :outside_picture, gap)) {
      return false
    }
  }

  true
}

// The gap between two checks that a position is in. The path's very end is in the last.
inline fn gap_at(checks: [Findings], along: Tick) -> Int { min(along / ticks, checks.size - 2) }

// A stretch reaches to the checks on each side of its findings.
inline fn spans(checks: [Findings], part: Part, cause: Cause, gap: Int) -> Bool {
  require 0 <= gap < checks.size - 1

  has_finding(checks[gap], part, cause) or has_finding(checks[gap + 1], part, cause)
}

fn Patch.narrower_halves(self) -> (Patch, Patch)? {
  claim if result is some((first, second)) { @is_cut_into(first, second) } else { @left == @right }

  if @left == @right { return none }

  cut = (@left + @right + 1) / 2
  (Patch { ..self, right: cut - 1 }, Patch { ..self, left: cut })
}

// It's cut at a check or halfway between two if it can be, since one finding settles all of that.
fn Patch.shorter_halves(self) -> (Patch, Patch)? {
  claim if result is some((first, second)) { @is_cut_into(first, second) } else { @near == @far }

  if @near == @far { return none }

  (first, last) = (@near / half_step, @far / half_step)
  cut = if first < last { (first + last + 1) / 2 * half_step } else { (@near + @far + 1) / 2 }
  (Patch { ..self, far: cut - 1 }, Patch { ..self, near: cut })
}
