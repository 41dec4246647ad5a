// Tries the shortcuts on boxes that pictures seldom have: those by the center of a tight turn, by
// a corner, or near several lines at once.

import masks { Lane16 }
import sim
import ./plain
import ./samples { any_bands, any_car, between, tightest_turn }
import /core/boxes { Bounds, Boxes }
import /core/car { Car, GroundPoint }
import /core/ground { Run }
import /core/lanes { has_bit, lanes }
import /core/outline { Measures, Outline, Plans }
import /core/path { Course }
import /core/strokes { Widening }
import /core/style { Band }

// What shows of a point's measures: its band, its fill, and how far it is into a line.
fn mark_of(outline: Outline, found: Measures, k: Lane16) -> (u32, F32, F32)? {
  depth = max(outline.half_line - found.line_distance[k], 0.0)
  if found.filled[k] == 0.0 and depth == 0.0 { return none }
  (found.tag[k], found.filled[k], depth)
}

// Each lane of the run is a point in that lane's box.
fn expect_same_marks(outline: Outline, plans: Plans, run: Run) {
  found = outline.measure(run, Widening {})
  for k in 0..lanes {
    (expected, station) = (mark_of(outline, found, k), plans.stations[k])
    if not has_bit(plans.touched(), k) {
      expect expected is none
    } else if has_bit(plans.solid, k) {
      expect expected is some((color, _, depth))
        and color == outline.tag_at(station)
        and depth > 0.0
    } else if has_bit(plans.fill, k) {
      expect expected == (outline.tag_at(station), 1.0, 0.0)
    } else if has_bit(plans.bar, k) {
      expect expected == mark_of(outline, outline.bar_at(station).measure(run, [0.0; lanes]), k)
    } else if not has_bit(plans.measure, k) {
      by_arc = outline.measure_by_arc(run, has_bit(plans.left_arc, k), outline.tag_at(station))
      expect expected == mark_of(outline, by_arc, k)
    }
  }
}

fn any_point_in(bounds: Bounds) -> (F32, F32) {
  (
    F32(between(F64(bounds.left), F64(bounds.right))),
    F32(between(F64(bounds.near), F64(bounds.far))),
  )
}

fn boxes_of(all: [Bounds]) -> Boxes {
  var boxes = Boxes {}
  for k, bounds in all { boxes.set(k, bounds) }
  boxes
}

fn run_in(all: [Bounds]) -> Run {
  var run = Run.no_ground()
  for k, bounds in all { (run.right[k], run.behind[k]) = any_point_in(bounds) }
  run
}

// It's around a point that the bumper, or a line through it, passes over.
fn any_bounds(car: Car, steering: F64, bands: [Band]) -> Bounds {
  travel = sim.one_of([0.0, sim.one_of(bands).until, between(0.0, bands[bands.size - 1].until)])
  offset = car.width * sim.one_of([-0.5, 0.5, between(-1.5, 1.5)])
  point = plain.bumper_point(car, steering, offset, travel)
  (right, behind) = (point.right + between(-0.4, 0.4), point.behind + between(-0.4, 0.4))
  size = sim.one_of([0.01, 0.1, 0.5, 2.0])
  (width, depth) = (between(0.0, size), between(0.0, size))
  Bounds {
    left: F32(right - width),
    right: F32(right + width),
    near: F32(behind - depth),
    far: F32(behind + depth),
  }
}

fn any_part_of(bounds: Bounds) -> Bounds {
  (a, b) = (any_point_in(bounds), any_point_in(bounds))
  Bounds { left: min(a.0, b.0), right: max(a.0, b.0), near: min(a.1, b.1), far: max(a.1, b.1) }
}

test "a box's plan marks each of its points as measuring it would, up to the tightest turn" (
  _seed: u32,
) {
  car = Car { ..any_car(), rear_overhang: between(0.01, sim.one_of([0.3, 3.5])) }
  steering = tightest_turn(car) * between(sim.one_of([0.0, 0.8]), 1.0) * sim.one_of([1.0, -1.0])
  bands = any_bands()
  line_width = between(0.01, sim.one_of([0.1, 1.0]))
  origin = GroundPoint { right: 0.0, behind: 0.0 }
  outline = Outline.new(Course.new(car, steering), bands, line_width, origin)
  for _ in 0..10 {
    all = List.filled_by(lanes, _ => any_bounds(car, steering, bands))
    plans = outline.plan(boxes_of(all))
    for _ in 0..8 { expect_same_marks(outline, plans, run_in(all)) }

    lane = Sim.below(lanes)
    parts = List.filled_by(lanes, _ => any_part_of(all[lane]))
    refined = outline.refine(plans, lane, boxes_of(parts), [0.0; lanes])
    for _ in 0..4 { expect_same_marks(outline, refined, run_in(parts)) }
  }
}

test "so does the plan of a box that's near both arcs, as a narrow car's are" (_seed: u32) {
  car = Car { ..any_car(), width: between(0.01, 0.4), wheelbase: between(0.05, 2.0) }
  steering = tightest_turn(car) * between(-1.0, 1.0)
  (bands, origin) = (any_bands(), GroundPoint { right: 0.0, behind: 0.0 })
  outline = Outline.new(Course.new(car, steering), bands, between(car.width, 0.5), origin)
  for _ in 0..10 {
    all = List.filled_by(lanes, _ => any_bounds(car, steering, bands))
    for _ in 0..8 {
      expect_same_marks(outline, outline.plan(boxes_of(all)), run_in(all))
    }
  }
}

test "a box has room to spare for rounding, even around a single point" {
  bounds = each(
    Bounds { left: 2.0, right: 2.0, near: 9.0, far: 9.0 },
    Bounds { left: -90.0, right: 80.0, near: 1.0, far: 900.0 },
  )
  boxes = boxes_of([bounds])
  expect boxes.right[0] + boxes.half_width[0] > bounds.right + 5e-4
  expect boxes.behind[0] - boxes.half_depth[0] < bounds.near - 5e-4
}
