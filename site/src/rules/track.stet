// One line of points that's made of GPX tracks, with a height and a day for each.
import ./globe { Position }
import ./gpx { Fix }
import ./graph { Graph }

// In meters. A point that's nearer than the first to the last one kept is ignored, and the second
// is how near a place counts as being there.
const least_move = 20.0
pub const nearby = 200.0

pub const default_height = 2000

// `walked` is in centimeters from the start, and `height` is in meters.
pub data TrackPoint { at: Position, walked: Int, height: F64, day: Int }
pub data Track { points: List<TrackPoint>, has_heights: Bool }

// `part` says which of the tracks it came from.
data Kept { fix: Fix, walked: F64, part: Int }

pub fn Track.new(parts: [List<Fix>]) -> Track {
  kept = thinned(parts)
  var known = Graph {}
  for point in kept {
    if point.fix.height is some(height) { known.add(point.walked, height) }
  }

  has_heights = not known.xs.is_empty()
  days = days_by_date(kept) else kept.map(point => point.part + 1)
  points = List.filled_by(kept.size, i => {
    Kept { fix, walked, .. } = kept[i]
    height = fix.height else if has_heights { known.at(walked) } else { F64(default_height) }
    TrackPoint {
      at: fix.at,
      walked: (walked * 100.0).round().to_int_clamped(),
      height,
      day: days[i],
    }
  })

  Track { points, has_heights }
}

fn thinned(parts: [List<Fix>]) -> List<Kept> {
  var kept: List<Kept> = [Kept { fix: parts[0][0], walked: 0.0, part: 0 }]
  for part, fixes in parts {
    for fix in fixes {
      (last, walked) = (copy kept[kept.size - 1].fix.at, kept[kept.size - 1].walked)
      step = last.distance(fix.at)
      if step < least_move { continue }
      kept.push(Kept { fix: Fix { ..fix, at: fix.at.beside(last) }, walked: walked + step, part })
    }
  }

  kept
}

// The date is by the sun at the first point. Returns none unless every point has a time.
fn days_by_date(kept: [Kept]) -> List<Int>? {
  ahead_of_utc = (kept[0].fix.at.longitude * 240_000.0).round().to_int_clamped()
  var dates = List<Int>()
  for point in kept {
    date = ((try point.fix.time).ms() + ahead_of_utc).floor_div(24h.ms())
    dates.push(max(date, dates.last() else date))
  }

  dates.map(date => date - dates[0] + 1)
}

pub fn leaves_its_start(parts: [List<Fix>]) -> Bool {
  thinned(parts).any(point => point.fix.at.distance(parts[0][0].at) >= nearby)
}

// The start, and each day's last point.
pub fn Track.ends(self) -> List<TrackPoint> {
  [@points[0]] + @points.chunks_by(point => point.day).map(day => day[day.size - 1])
}

// The points that come after one and before another.
pub fn Track.between(self, from: TrackPoint, to: TrackPoint) -> [TrackPoint] {
  first = @points.partition_point(point => point.walked <= from.walked)
  @points[first..max(@points.partition_point(point => point.walked < to.walked), first)]
}

// The point that's some part of the way to the next one. A day is over at its last point.
pub fn TrackPoint.toward(self, next: TrackPoint, part: F64) -> TrackPoint {
  walked = @walked + (F64(next.walked - @walked) * part).round().to_int_clamped()
  if walked == @walked { return self }
  degrees = @at.degrees().mix(next.at.degrees(), part)
  height = @height + (next.height - @height) * part
  TrackPoint { at: Position.at_degrees(degrees), walked, height, day: next.day }
}
