// Joins two legs into one that has the same line. A line turns sharply at a stop, but swings round
// a bend, so it's pinned with new bends wherever it would stray.
import ./curve
import ./stage { Point, Vector, clamp_to_map, margin }

const tolerance = 2.5

// A pin this near each side of a corner is usually all that it takes.
const pin_distance = 15.0

// A point of the new leg, and the part of the old line that leads to it.
data Span { to: Point, old_line: List<Vector> }

// Each leg is given with both of its ends.
pub fn bends(first: [Point], second: [Point]) -> List<Point> {
  var spans = spans_of(first) + spans_of(second)

  // A pin also turns the line at its neighbors, so they're all looked at again.
  loop {
    points = [first[0]] + spans.map(span => span.to)
    corners = points.map(Point.vector)
    var pinned = List<Span>()
    for i, span in spans {
      if keep_together(line_on_map(corners, i), span.old_line) {
        pinned.push(span)
      } else {
        pinned += span.split(points[i], second[0])
      }
    }

    if pinned.size == spans.size { return points[1..points.size - 1] }
    spans = pinned
  }
}

fn spans_of(leg: [Point]) -> List<Span> {
  corners = leg.map(Point.vector)
  List.filled_by(leg.size - 1, i => Span { to: leg[i + 1], old_line: line_on_map(corners, i) })
}

fn line_on_map(corners: [Vector], span: Int) -> List<Vector> {
  curve.span_line(corners, span).map(at => clamp_to_map(at, margin))
}

// This compares two lines at every pixel of their way. Lines that are a pixel long always pass, so
// the splitting ends.
fn keep_together(line: [Vector], other: [Vector]) -> Bool {
  if line == other { return true }
  steps = max(curve.length(line), curve.length(other)).ceil().to_int_clamped(1)
  (along, beside) = (curve.divide(line, steps), curve.divide(other, steps))
  List.filled_by(steps - 1, i => (along[i] - beside[i]).length()).all(gap => gap <= tolerance)
}

fn Span.split(self, from: Point, joint: Point) -> List<Span> {
  length = curve.length(@old_line)
  near = min(pin_distance, length / 2.0)
  distance = if from == joint { near } else if @to == joint { length - near } else { length / 2.0 }
  parts = curve.cut(@old_line, [distance])
  [Span { to: Point.near(parts[1][0]), old_line: parts[0] }, Span { to: @to, old_line: parts[1] }]
}
