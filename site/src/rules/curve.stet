// The smooth line through a leg's bends, and ways to measure a line.
import ./stage { Vector }

pub const pieces_per_span = 16

pub fn nearest_on_segment(point: Vector, from: Vector, to: Vector) -> Vector {
  span = to - from
  from.mix(to, ((point - from).dot(span) / max(span.length_squared(), 1e-9)).clamp(0.0, 1.0))
}

pub fn distance_to_segment(point: Vector, from: Vector, to: Vector) -> F64 {
  (point - nearest_on_segment(point, from, to)).length()
}

pub fn distance_to_line(point: Vector, line: [Vector]) -> F64 {
  var least = F64.max_value()
  for i in 1..line.size {
    least = min(least, distance_to_segment(point, line[i - 1], line[i]))
  }

  least
}

// A smooth line through all the corners. It's the same line if they're given in reverse, so a leg
// that's walked back lies exactly on the way out.
pub fn smooth(corners: [Vector]) -> List<Vector> {
  var line: List<Vector> = [corners[0]]
  for span in 0..corners.size - 1 { line.extend(span_line(corners, span)[1..]) }
  line
}

// The part of that line from one corner to the next.
pub fn span_line(corners: [Vector], span: Int) -> List<Vector> {
  List.filled_by(
    pieces_per_span + 1,
    i => point_on_span(corners, span, F64(i) / F64(pieces_per_span)),
  )
}

// The point that's a fraction `t` of the way from one corner to the next, on a Bézier curve.
pub fn point_on_span(corners: [Vector], span: Int, t: F64) -> Vector {
  (from, to) = (corners[span], corners[span + 1])
  reach = (to - from).length() / 3.0
  leaving = from + heading(corners, span) * reach
  arriving = to - heading(corners, span + 1) * reach
  middle = leaving.mix(arriving, t)
  from.mix(leaving, t).mix(middle, t).mix(middle.mix(arriving.mix(to, t), t), t)
}

// The direction of a line at one of its points.
pub fn heading(line: [Vector], at: Int) -> Vector {
  (line[min(at + 1, line.size - 1)] - line[max(at - 1, 0)]).normalize_or_zero()
}

pub fn length(line: [Vector]) -> F64 {
  var total = 0.0
  for i in 1..line.size { total += (line[i] - line[i - 1]).length() }
  total
}

// How far along a line each of its points is.
pub fn lengths_along(line: [Vector]) -> List<F64> {
  var lengths: List<F64> = [0.0]
  for i in 1..line.size {
    lengths.push(lengths[i - 1] + (line[i] - line[i - 1]).length())
  }

  lengths
}

// The points that cut a line into this many equal steps, without its two ends.
pub fn divide(line: [Vector], steps: Int) -> List<Vector> {
  step = length(line) / F64(steps)
  var points = List<Vector>(), segment = 1, passed = 0.0
  for i in 1..steps {
    goal = step * F64(i)
    var size = (line[segment] - line[segment - 1]).length()
    while passed + size < goal and segment < line.size - 1 {
      passed += size
      segment += 1
      size = (line[segment] - line[segment - 1]).length()
    }

    points.push(line[segment - 1].mix(line[segment], (goal - passed) / max(size, 1e-9)))
  }

  points
}

// The parts that a line falls into when it's cut at these distances along it, which are in order.
pub fn cut(line: [Vector], distances: [F64]) -> List<List<Vector>> {
  var parts = List<List<Vector>>(), part: List<Vector> = [line[0]], passed = 0.0
  for i in 1..line.size {
    size = (line[i] - line[i - 1]).length()
    while distances.get(parts.size) is some(goal) and goal <= passed + size {
      at = line[i - 1].mix(line[i], (goal - passed) / max(size, 1e-9))
      parts.push(replace(edit part, [at]) + [at])
    }

    part.push(line[i])
    passed += size
  }

  parts + [part]
}

// Which points between two others are corners, by Douglas and Peucker's method. It doesn't recurse,
// since a long zigzag would go a level deeper for each of its corners.
pub fn corners_between(line: [Vector], first: Int, last: Int, tolerance: F64) -> List<Int> {
  var corners = List<Int>(), ahead = List<Int>(), from = first
  loop {
    if farthest_between(line, from, ahead.last() else last, tolerance) is some(corner) {
      ahead.push(corner)
    } else {
      from = ahead.pop() else return corners
      corners.push(from)
    }
  }
}

// Each point is measured from what's left of the straight way, so that doubling back along it
// counts too.
fn farthest_between(line: [Vector], first: Int, last: Int, tolerance: F64) -> Int? {
  var farthest: Int? = none, most = tolerance, reached = line[first]
  for at in first + 1..last {
    reached = nearest_on_segment(line[at], reached, line[last])
    away = (line[at] - reached).length()
    if away > most { (farthest, most) = (some(at), away) }
  }

  farthest
}
