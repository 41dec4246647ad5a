// Turns the findings at the checks into stretches of the path.

part of report

// A part is hidden at the checks from `first` up to `end`, and `end` isn't one of them.
data Stretch { part: Part, cause: Cause, first: Size, end: Size }

// Returns them in the order that they start.
fn stretches_in(checks: [Findings]) -> List<Stretch> {
  require not checks.is_empty()

  claim every stretch in result { stretch.is_in(checks) }
  claim every p: Part, c: Cause { has_stretches_for(result, checks, p, c) }

  // Most of a path is in view, so the searches stop after the last check that isn't.
  count = (checks.find_last_where(findings => findings != 0) else 0) + 1
  var stretches = List<Stretch>()
  for _p, part in Part.all {
    invariant every p: Part, c: Cause {
      if Int(p) < _p { has_stretches_for(stretches, checks, p, c) }
    }

    for _c, cause in Cause.all {
      invariant every p: Part, c: Cause {
        if Int(p) < _p or (p == part and Int(c) < _c) { has_stretches_for(stretches, checks, p, c) }
      }

      add_stretches(checks, count, part, cause, edit stretches)
    }
  }

  stretches.sort_by(stretch => stretch.first)
  stretches
}

fn add_stretches(
  checks: [Findings],
  count: Size,
  part: Part,
  cause: Cause,
  edit stretches: List<Stretch>,
) {
  require count <= checks.size
  proved require every step in count..checks.size { checks[step] == 0 }
  proved require every stretch in stretches { stretch.is_in(checks) }

  claim every stretch in stretches { stretch.is_in(checks) }
  claim has_stretches_for(stretches, checks, part, cause)
  claim every stretch in old stretches { stretches.has(stretch) }

  var first: Size = 0
  while first < count {
    decreases count - first

    var end = first
    while end < count and has_finding(checks[end], part, cause) {
      invariant every step in first..end { has_finding(checks[step], part, cause) }

      end += 1
    }

    if end > first { stretches.push(Stretch { part, cause, first, end }) }
    first = max(end, first + 1)
  }
}

fn Reporter.in_meters(self, stretch: Stretch) -> Hidden {
  Hidden {
    part: stretch.part,
    cause: stretch.cause,
    from: @travel_at(max(stretch.first - 1, 0)),
    to: @travel_at(min(stretch.end, @steps)),
  }
}

// Makes one stretch of two that are outside the picture and meet at a check, since a panel may pass
// between that check's points.
fn with_gaps_closed(checks: [Findings]) -> List<Findings> {
  claim result.size == checks.size
  claim every step, findings in result, part: Part, cause: Cause {
    has_finding(findings, part, cause)
      == (has_finding(checks[step], part, cause)
        or (cause == :outside_picture
          and 0 < step < checks.size - 1
          and has_finding(checks[step - 1], part, cause)
          and has_finding(checks[step + 1], part, cause)))
  }

  outside = finding(:left_corner, :outside_picture)
    | finding(:between, :outside_picture)
    | finding(:right_corner, :outside_picture)

  List.filled_by(checks.size, step => {
    if step == 0 or step == checks.size - 1 { return checks[step] }
    checks[step] | (checks[step - 1] & checks[step + 1] & outside)
  })
}
