// From a hand's stroke to a few bends, and from those to a smooth line.
import ./stage { Vector }

const pieces_per_span = 16

// The corners of a stroke that's within `tolerance` of the given one, by Douglas and Peucker's
// method. Both ends are kept.
pub fn simplify(stroke: [Vector], tolerance: F64) -> List<Vector> {
  if stroke.size <= 2 { return stroke }

  (first, last) = (stroke[0], stroke[stroke.size - 1])
  var farthest = 0, most = tolerance
  for i in 1..stroke.size - 1 {
    away = distance_to_segment(stroke[i], first, last)
    if away > most { (farthest, most) = (i, away) }
  }

  if farthest == 0 { return [first, last] }
  simplify(stroke[..farthest + 1], tolerance) + simplify(stroke[farthest..], tolerance)[1..]
}

pub fn distance_to_segment(point: Vector, from: Vector, to: Vector) -> F64 {
  span = to - from
  along = ((point - from).dot(span) / max(span.length_squared(), 1e-9)).clamp(0.0, 1.0)
  (point - from.mix(to, along)).length()
}

// A smooth line through all the corners. It's the same line if they're given in reverse, so a leg
// that's walked back lies exactly on the way out.
pub fn smooth(corners: [Vector]) -> List<Vector> {
  var line: List<Vector> = [corners[0]]
  for span in 0..corners.size - 1 {
    for piece in 1..=pieces_per_span {
      line.push(point_on_span(corners, span, F64(piece) / F64(pieces_per_span)))
    }
  }

  line
}

// The point that's a fraction `t` of the way from one corner to the next, on a Bézier curve.
pub fn point_on_span(corners: [Vector], span: Int, t: F64) -> Vector {
  (from, to) = (corners[span], corners[span + 1])
  reach = (to - from).length() / 3.0
  leaving = from + heading(corners, span) * reach
  arriving = to - heading(corners, span + 1) * reach
  middle = leaving.mix(arriving, t)
  from.mix(leaving, t).mix(middle, t).mix(middle.mix(arriving.mix(to, t), t), t)
}

// The direction of a line at one of its points.
pub fn heading(line: [Vector], at: Int) -> Vector {
  (line[min(at + 1, line.size - 1)] - line[max(at - 1, 0)]).normalize_or_zero()
}

pub fn length(line: [Vector]) -> F64 {
  var total = 0.0
  for i in 1..line.size { total += (line[i] - line[i - 1]).length() }
  total
}

// The points that cut a line into this many equal steps, without its two ends.
pub fn divide(line: [Vector], steps: Int) -> List<Vector> {
  step = length(line) / F64(steps)
  var points = List<Vector>(), segment = 1, passed = 0.0
  for i in 1..steps {
    goal = step * F64(i)
    var size = (line[segment] - line[segment - 1]).length()
    while passed + size < goal and segment < line.size - 1 {
      passed += size
      segment += 1
      size = (line[segment] - line[segment - 1]).length()
    }

    points.push(line[segment - 1].mix(line[segment], (goal - passed) / max(size, 1e-9)))
  }

  points
}
