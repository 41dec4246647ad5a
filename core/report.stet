// Finds the parts of the path that the camera can't see.
//
// The path is checked at even steps, and searched between them if there are panels. The findings
// are then made into stretches.

part checks, reported, search, stretches, proofs/report, proofs/search

import ./camera { Camera }
import ./car { Car, GroundPoint }
import ./estimate { Estimator, Poses, behind_bumper_bit, in_doubt_bit, outside_picture_bit }
import ./hidden { Cause, Hidden, Part }
import ./lanes { lanes }
import ./panels { Panel }
import ./path { Course, Pose }
import ./settings { is_length }
import ./survey { Footprint, is_found_at }
import ./view { View }

// The path is checked at points that are at most this many meters apart.
const step_along = 0.02
const step_across = 0.05

// How many gaps there are between checks. The longest path has 5,000, unless rounding adds one.
type Steps = Int where 1 <= it <= 5001

// All that a report needs, apart from the steering.
pub type Reporter {
  view: View,
  estimator: Estimator,
  reach: F64,
  steps: Steps,
  offsets: List<F64>,  // The points of the bumper's edge that are checked, from left to right.
  at_start: Findings,  // The path starts in the same pose for any steering.
}
  claim is_length(@reach)

// Whether it checks this camera's view of the whole path, from corner to corner, closely enough.
pub spec fn Reporter.is_for(self, car: Car, camera: Camera, reach: F64, panels: [Panel]) -> Bool {
  identical(@view, View.new(car, camera, panels))
    and identical(@estimator, Estimator.new(@view, car, reach))
    and @at_start == @check_exactly(Pose.start())
    and @offsets.size >= 2
    and are_within(@offsets[0], -car.width / 2.0, 0.0)
    and are_within(@offsets[@offsets.size - 1], car.width / 2.0, 0.0)
    and (every i in 1..@offsets.size { are_within(@offsets[i - 1], @offsets[i], step_across) })
    and are_within(@travel_at(0), 0.0, 0.0)
    and are_within(@travel_at(@steps), reach, 0.0)
    and every step in 0..@steps {
      are_within(@travel_at(step), @travel_at(step + 1), step_along)
    }
}

// It allows a nanometer for rounding.
spec fn are_within(a: F64, b: F64, meters: F64) -> Bool { (a - b).abs() <= meters + 1e-9 }

// The car and the camera must have passed their checks.
pub fn Reporter.new(car: Car, camera: Camera, reach: F64, panels: [Panel] = []) -> Reporter {
  proved require is_length(car.width) and is_length(reach)

  claim result.is_for(car, camera, reach, panels)

  gaps = steps_in(car.width, step_across)
  view = View.new(car, camera, panels)
  var reporter = Reporter {
    estimator: Estimator.new(view, car, reach),
    view,
    reach,
    steps: steps_in(reach, step_along),
    offsets: List.filled_by(gaps + 1, i => share_of(car.width, i, gaps) - car.width / 2.0),
    at_start: 0,
  }

  proof shares_are_even(car.width, gaps, step_across)
  proof shares_are_even(reach, reporter.steps, step_along)
  reporter.at_start = reporter.check_exactly(Pose.start())
  reporter
}

// Returns the stretches in the order that they start. Each reaches to the checks on either side of
// what was found hidden, so it errs on the long side.
pub fn Reporter.find_hidden(self, course: Course) -> List<Hidden> {
  proved require @at_start == @check_exactly(Pose.start())

  claim if @estimates_are_right(course) { @is_report(course, result) }

  checks = @findings(course)
  stretches = stretches_in(checks)
  report = stretches.map(stretch => @in_meters(stretch))
  proof if @estimates_are_right(course) {
    stretches_make_report(self, course, checks, stretches, report)
  }

  report
}

fn Reporter.travel_at(self, step: Int) -> F64 { share_of(@reach, step, @steps) }

fn Reporter.pose_at(self, course: Course, step: Int) -> Pose {
  if step == 0 { Pose.start() } else { course.pose_after(@travel_at(step)) }
}

// Returns what's hidden at each check, or by a panel that's near it.
fn Reporter.findings(self, course: Course) -> List<Findings> {
  proved require @at_start == @check_exactly(Pose.start())

  claim result.size == @steps + 1
  claim if @estimates_are_right(course) { @are_findings(course, result) }

  var checks = @check_path(course)
  if @view.panels.is_empty() { return checks }

  @search(course, edit checks)
  with_gaps_closed(checks)
}

fn steps_in(length: F64, longest_step: F64) -> Steps {
  proved require is_length(length) and step_along <= longest_step <= step_across

  claim length / F64(result) <= longest_step + 1e-12

  Int((length / longest_step).ceil())
}

fn share_of(length: F64, step: Int, steps: Int) -> F64 { length * (F64(step) / F64(steps)) }
