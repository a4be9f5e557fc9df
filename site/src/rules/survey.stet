// A trail's line before it's put in lanes, with what's known of each point on its own.
import ./curve
import ./stage { Vector }

// Passes are on the same path until they're 9 pixels apart. The points may straddle the widest
// place, and so measure a hair less.
pub const parting_distance = 8.95

// A sharp bend is a turn back if, this far after it, the line is still on the path that it came by.
const turn_back_length = 54.0

// Lanes close up within this distance of a halt, which is a stop or the end of a pass.
pub const closing_distance = 12.0

pub type Survey {
  // These are about `step` apart.
  pub readonly points: List<Vector>,
  pub readonly step: F64,
  pub readonly headings: List<Vector>,
  // A pass ends where the line does, or where it turns back.
  pub readonly is_end: List<Bool>,
  pub readonly halts: List<Int>,
  pub readonly nearest_halt: List<Int>,
  pub readonly from_halt: List<F64>,
}

// `stops` says which of the points are stops.
pub fn Survey.new(points: [Vector], step: F64, stops: [Int]) -> Survey {
  var is_end = List<Bool>(), pass_start = 0
  for at in 0..points.size {
    is_end.push(at == 0 or at == points.size - 1 or turns_back(points, pass_start, at, step))
    if is_end[at] { pass_start = at }
  }

  var halts = List<Int>(), nearest_halt = List<Int>()
  for at in 0..points.size {
    if not is_end[at] and not stops.has(at) { continue }
    if halts.last() is some(last) { nearest_halt.grow_by((at - last) / 2, last) }
    nearest_halt.grow_by(at + 1 - nearest_halt.size, at)
    halts.push(at)
  }

  headings = List.filled_by(points.size, at => curve.heading(points, at))
  from_halt = List.filled_by(points.size, at => F64((at - nearest_halt[at]).abs()) * step)
  Survey { points, step, headings, is_end, halts, nearest_halt, from_halt }
}

// Whether this is the tip of a bend that's sharper than about 75°.
pub fn is_sharp(points: [Vector], at: Int, step: F64) -> Bool {
  arm = (parting_distance / step).ceil().to_int_clamped(1)
  width = chord(points, at, arm)
  width <= F64(arm) * step * 1.2
    and width < chord(points, at - 1, arm)
    and width <= chord(points, at + 1, arm)
}

fn turns_back(points: [Vector], pass_start: Int, at: Int, step: F64) -> Bool {
  if not is_sharp(points, at, step) { return false }

  reach = min((turn_back_length / step).ceil().to_int_clamped(1), min(at, points.size - 1 - at))
  for before in max(at - 2 * reach, pass_start)..at {
    away = curve.distance_to_segment(points[at + reach], points[before], points[before + 1])
    if away < parting_distance { return true }
  }

  false
}

// The straight distance from `arm` points before this one to as many after it.
fn chord(points: [Vector], at: Int, arm: Int) -> F64 {
  (points[min(at + arm, points.size - 1)] - points[max(at - arm, 0)]).length()
}

// This is 0 where lanes have closed up, and 1 where they're their full width apart.
pub fn Survey.openness(self, at: Int) -> F64 { min(@from_halt[at] / closing_distance, 1.0) }

// At a tip, the line has no clear left or right.
pub fn Survey.is_tip(self, at: Int) -> Bool {
  @is_end[at] or @headings[at - 1].dot(@headings[at + 1]) < 0.0
}

pub fn Survey.distance_squared(self, at: Int, other: Int) -> F64 {
  (@points[other] - @points[at]).length_squared()
}

// Whether the line is within 35° of parallel at two points, in either direction.
pub fn Survey.are_aligned(self, at: Int, other: Int) -> Bool {
  @headings[at].dot(@headings[other]).abs() > 0.82
}

// The heading of another pass's point, turned round if that pass is oncoming.
pub fn Survey.heading_with(self, other: Int, is_oncoming: Bool) -> Vector {
  @headings[other] * if is_oncoming { -1.0 } else { 1.0 }
}

// From a point across to another pass. This leaves out as much as a step along the path, since the
// points of two passes aren't abreast.
pub fn Survey.across(self, at: Int, other: Int, is_oncoming: Bool) -> Vector {
  along = (@headings[at] + @heading_with(other, is_oncoming)) * 0.5
  apart = @points[other] - @points[at]
  apart - along * apart.dot(along).clamp(-@step, @step)
}
