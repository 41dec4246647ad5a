// The terms and lemmas that the proofs about the report use.

part of report

spec fn Stretch.is_in(self, checks: [Findings]) -> Bool {
  @first < @end <= checks.size
    and every step in @first..@end { has_finding(checks[step], @part, @cause) }
}

// Whether every check with this finding is in one of the stretches.
spec fn has_stretches_for(
  stretches: [Stretch],
  checks: [Findings],
  part: Part,
  cause: Cause,
) -> Bool {
  every step, findings in checks {
    if has_finding(findings, part, cause) {
      any s in stretches {
        s.part == part and s.cause == cause and s.first <= step < s.end
      }
    }
  }
}

// Whether they have all that has to be reported, and nothing else.
spec fn Reporter.are_findings(self, course: Course, checks: [Findings]) -> Bool {
  checks.size == @steps + 1
    and (every part: Part { @accounts_for(course, part, checks, []) })
    and every step in 0..=@steps, part: Part, cause: Cause {
      if has_finding(checks[step], part, cause) {
        @belongs_in_stretch(course, step, part, cause)
      } else {
        not @is_hidden(@pose_at(course, step), part, cause)
      }
    }
}

proof fn add_findings(findings: Findings, index: Int, count: Size, cause: Cause) {
  claim every p: Part, c: Cause {
    has_finding(findings | findings_at(index, count, cause), p, c)
      == (has_finding(findings, p, c) or (c == cause and is_of_part(index, count, p)))
  }
}

proof fn shares_are_even(length: F64, steps: Steps, longest_step: F64) {
  require is_length(length), step_along <= longest_step <= step_across
  require length / F64(steps) <= longest_step + 1e-12
  claim share_of(length, 0, steps) == 0.0, (share_of(length, steps, steps) - length).abs() <= 1e-12
  claim every i in 0..=steps { 0.0 <= share_of(length, i, steps) <= 101.0 }
  claim every i in 0..steps {
    (share_of(length, i + 1, steps) - share_of(length, i, steps)).abs() <= longest_step + 1e-11
  }
}

proof fn travel_grows(reporter: Reporter, a: Int, b: Int) {
  require 0 <= a <= b <= reporter.steps
  claim 0.0 <= reporter.travel_at(a) <= reporter.travel_at(b)
  claim if a < b { reporter.travel_at(a) < reporter.travel_at(b) }
}

proof fn stretches_make_report(
  reporter: Reporter,
  course: Course,
  checks: [Findings],
  stretches: [Stretch],
  report: [Hidden],
) {
  require checks.size == reporter.steps + 1, report.size == stretches.size
  require reporter.are_findings(course, checks)
  require every stretch in stretches { stretch.is_in(checks) }
  require every p: Part, c: Cause { has_stretches_for(stretches, checks, p, c) }
  require every i, stretch in stretches { identical(report[i], reporter.in_meters(stretch)) }
  claim reporter.is_report(course, report)

  prove every a in 0..=reporter.steps, b in 0..=reporter.steps {
    if a <= b {
      0.0 <= reporter.travel_at(a) <= reporter.travel_at(b)
        and (a == b or reporter.travel_at(a) < reporter.travel_at(b))
    }
  } by {
    travel_grows(reporter, a, b)
  }

  prove every i, hidden in report { reporter.is_borne_out(course, hidden) } by {
    prove stretches[i].is_in(checks)
    prove reporter.belongs_in_stretch(course, stretches[i].first, hidden.part, hidden.cause)
  }

  prove every step in 0..=reporter.steps, p: Part, c: Cause {
    if has_finding(checks[step], p, c) { reporter.is_reported(report, step, p, c) }
  } by {
    prove has_stretches_for(stretches, checks, p, c)
    if stretches.find_where(s => s.part == p and s.cause == c and s.first <= step < s.end)
        is some(i) {
      travel_grows(reporter, min(step + 1, reporter.steps), min(stretches[i].end, reporter.steps))
    }
  }
}
