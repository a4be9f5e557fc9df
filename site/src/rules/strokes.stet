// From a hand's stroke to a few bends, whose smooth line follows it.
import ./curve
import ./stage { Vector }

// A wobble smaller than this is taken for the hand's, and not the trail's.
const tolerance = 4.0

// No bend is within `spacing` of the next, or of the end that it's next to.
pub fn bends(drawn: [Vector], spacing: F64) -> List<Vector> {
  stroke = filled_in(drawn)
  all = pinned(stroke, corners_of(stroke, spacing), spacing)
  all[1..all.size - 1].map(at => stroke[at])
}

// Which points of a stroke that's been filled in are its ends and its corners.
pub fn corners_of(stroke: [Vector], spacing: F64) -> List<Int> {
  spaced(stroke, curve.corners_between(stroke, 0, stroke.size - 1, tolerance), spacing)
}

// The line swings wide of a sharp corner, by more the longer its sides are, until it's pinned.
pub fn pinned(stroke: [Vector], take corners: List<Int>, spacing: F64) -> List<Int> {
  loop {
    points = corners.map(at => stroke[at])
    var pins = List<Int>()
    for span in 0..corners.size - 1 {
      part = stroke[corners[span]..corners[span + 1] + 1]
      if pin_for(curve.span_line(points, span), part, spacing) is some(at) {
        pins.push(corners[span] + at)
      }
    }

    if pins.is_empty() { return corners }
    corners = (corners + pins).sorted()
  }
}

// A quick hand leaves long gaps between points, where a pin may be needed.
pub fn filled_in(drawn: [Vector]) -> List<Vector> {
  var stroke: List<Vector> = [drawn[0]]
  for i in 1..drawn.size {
    steps = ((drawn[i] - drawn[i - 1]).length() / tolerance).ceil().to_int_clamped(1)
    stroke += curve.divide(drawn[i - 1..i + 1], steps) + [drawn[i]]
  }

  stroke
}

// The stroke's two ends, and those of its corners that there's room for.
fn spaced(stroke: [Vector], corners: [Int], spacing: F64) -> List<Int> {
  var kept: List<Int> = [0]
  for at in corners {
    if (stroke[at] - stroke[kept[kept.size - 1]]).length() > spacing { kept.push(at) }
  }

  (last, end) = (kept[kept.size - 1], stroke.size - 1)
  if last == 0 or (stroke[end] - stroke[last]).length() > spacing { return kept + [end] }

  // Without the last, there may be room for a corner that it had crowded out.
  spaced(stroke, corners.filter(at => at != last), spacing)
}

// If a line strays from its part of a stroke, this is the nearest place to that with room for a
// bend.
fn pin_for(line: [Vector], part: [Vector], spacing: F64) -> Int? {
  stray = try line.max_by(point => curve.distance_to_line(point, part))
  if curve.distance_to_line(stray, part) <= tolerance { return none }

  ends = [part[0], part[part.size - 1]]
  List
    .filled_by(part.size, at => at)
    .filter(at => ends.all(end => (part[at] - end).length() > spacing))
    .min_by(at => (part[at] - stray).length())
}
