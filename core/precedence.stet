// Says which band a ground point belongs to, and proves that the nearer one wins.
//
// Stretch i is the ground that the bumper sweeps on its way to station i. The first station has no
// such ground, and only has its bar.

part of outline

// If a point is on a band, it gets that band's tag or a nearer one's. If it's on none, it gets
// none.
pub proof fn nearer_band_wins(
  outline: Outline,
  course: Course,
  bands: [Band],
  foot: GroundPoint,
  tagging: Tagging,
  run: Run,
  widening: Widening,
  k: Lane16,
) {
  spec tag = outline.measure(run, widening).tag[k]
  spec right = run.right[k]
  spec behind = run.behind[k]
  spec widened = widening.station[k]

  require outline.has_bands(course, bands, foot, tagging)

  claim every i, band in bands {
    if outline.is_on_band(i, right, behind, widened)
        and (every nearer in 0..i { not outline.is_on_band(nearer, right, behind, widened) }) {
      tag == tagging.tag_of(i, band)
    }
  }

  claim (tag == no_band)
    == every i in 0..bands.size { not outline.is_on_band(i, right, behind, widened) }

  stations = outline.stations
  first = min(outline.first_touched(right, behind, stations.size), widened)
  if first < stations.size {
    prove outline.is_on_band(band_of(stations, first), right, behind, widened)
  }
}

// Whether a point is inside a band or on one of its lines. `widened` is the first station whose
// strokes cover any of the point's pixel.
pub spec fn Outline.is_on_band(self, band: Int, right: F32, behind: F32, widened: u32) -> Bool {
  any i in 0..@stations.size {
    band_of(@stations, i) == band and (@is_touched(i, right, behind) or i == widened)
  }
}

// Whether the stations go through the bands in order, and each band ends in a bar at its distance.
pub spec fn Outline.has_bands(
  self,
  course: Course,
  bands: [Band],
  foot: GroundPoint,
  tagging: Tagging,
) -> Bool {
  are_stations_of(@stations, course, bands, foot, tagging) and bars_in(@stations) == bands.size + 1
}

spec fn are_stations_of(
  stations: [Station],
  course: Course,
  bands: [Band],
  foot: GroundPoint,
  tagging: Tagging,
) -> Bool {
  opaque

  bands.size <= max_bands and every i, station in stations {
    bands.get(band_of(stations, i)) is some(band)
      and station.tag == tagging.tag_of(band_of(stations, i), band)
      and if station.has_bar {
        identical(
          station,
          station_at(course, foot, if i == 0 { 0.0 } else { band.until }, station.tag, true),
        )
      }
  }
}

// A stretch belongs to the band whose far bar comes next.
spec fn band_of(stations: [Station], i: Int) -> Int {
  require 0 <= i <= stations.size

  max(bars_in(stations[..i]) - 1, 0)
}

spec fn bars_in(stations: [Station]) -> Int { stations.count(station => station.has_bar) }

spec fn Outline.is_inside(self, i: Int, right: F32, behind: F32) -> Bool {
  opaque

  require 0 <= i < @stations.size

  arc = arc_offset(@curvature, right - @axle_right, behind - @axle_behind)
  is_reached(@leads(i - 1, right, behind).2, @leads(i, right, behind).2)
    and @left.arc <= arc <= @right.arc
}

// Whether a point is inside a stretch, on one of its arcs, or on the bar at its end.
spec fn Outline.is_touched(self, i: Int, right: F32, behind: F32) -> Bool {
  opaque

  require 0 <= i < @stations.size

  arc = arc_offset(@curvature, right - @axle_right, behind - @axle_behind)
  (start, end) = (@leads(i - 1, right, behind), @leads(i, right, behind))
  to_left = if is_reached(start.0, end.0) { square(arc - @left.arc) } else { F32.infinity() }
  to_right = if is_reached(start.1, end.1) { square(arc - @right.arc) } else { F32.infinity() }

  (across, along) = @stations[i].locate(right, behind)
  no_bar = if @stations[i].has_bar { F32(0) } else { F32.infinity() }
  to_bar = square(greater(across.abs() - @right.offset, 0.0)) + square(along) + no_bar
  @is_inside(i, right, behind) or lesser(to_bar, lesser(to_left, to_right)) < square(@half_line)
}

// How far a point is past a station's left corner, its right corner and its bumper.
spec fn Outline.leads(self, i: Int, right: F32, behind: F32) -> (F32, F32, F32) {
  station = @stations.get(i) else return (-1.0, -1.0, -1.0)
  (across, along) = station.locate(right, behind)
  (@left.lead(across, along), @right.lead(across, along), greater(@curvature * across - 1.0, along))
}

// The next three are about the first `count` stretches. This one is `count` if none has the point.
spec fn Outline.first_touched(self, right: F32, behind: F32, count: Int) -> Int {
  require 0 <= count <= @stations.size
  decreases count

  claim 0 <= result <= count
  claim result == count or @is_touched(result, right, behind)
  claim every i in 0..result { not @is_touched(i, right, behind) }

  if count == 0 { return 0 }

  first = @first_touched(right, behind, count - 1)
  if first < count - 1 or @is_touched(first, right, behind) { first } else { count }
}

spec fn Outline.first_tag(self, right: F32, behind: F32, widened: u32, count: Int) -> Tag {
  require 0 <= count <= @stations.size

  first = min(@first_touched(right, behind, count), widened)
  if first < count { @stations[first].tag } else { no_band }
}

spec fn Outline.filled_by(self, right: F32, behind: F32, count: Int) -> F32 {
  require 0 <= count <= @stations.size

  if any i in 0..count { @is_inside(i, right, behind) } { 1.0 } else { 0.0 }
}

spec fn Outline.has_measured(
  self,
  right: F32,
  behind: F32,
  widened: u32,
  count: Int,
  tag: Tag,
  filled: F32,
  leads: (F32, F32, F32),
) -> Bool {
  require 0 <= count <= @stations.size

  tag == @first_tag(right, behind, widened, count)
    and identical(filled, @filled_by(right, behind, count))
    and identical(leads, @leads(count - 1, right, behind))
}
