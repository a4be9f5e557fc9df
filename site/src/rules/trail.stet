// The line that's drawn for a route, as points a small step apart.
import ./curve { pieces_per_span }
import ./lanes
import ./route { Route }
import ./stage { Point, Vector, clamp_to_map }

const shortest_step = 3.0

// A very long trail takes longer steps, so that editing it stays quick.
const most_steps = 2500.0

// A long step that would cut a corner by more than this goes by way of that corner.
const deepest_cut = 2.5

// Lanes may use the map's margin, as long as the whole marker stays in the picture.
const marker_radius = 9

// A position along the trail is a whole number, with this many to each step.
pub const units_per_step = 1000

pub type Trail {
  pub readonly points: List<Vector>,
  // For each stop, which of the points it is.
  pub readonly marks: List<Int>,
  // For each stop, the length of the leg that leads to it, in the stage's pixels.
  pub readonly leg_lengths: List<F64>,
}
  claim @marks.size >= 1 and @marks[0] == 0 and @marks[@marks.size - 1] == @points.size - 1
  claim every later in 0..@marks.size {
    every earlier in 0..later { @marks[earlier] < @marks[later] }
  }

pub fn Trail.new(route: Route) -> Trail {
  require not route.stops.is_empty()
  claim result.marks.size == route.stops.size

  // However the lanes are shifted, the line goes through every stop.
  claim every i in 0..route.stops.size {
    identical(result.points[result.marks[i]], route.stops[i].at.vector())
  }

  legs = List.filled_by(route.stops.size, to => route.center_line(to))
  leg_lengths = legs.map(leg => curve.length(leg))
  step = max(shortest_step, leg_lengths.sum() / most_steps)
  between = in_lanes(route, legs, step)

  var points: List<Vector> = [route.stops[0].at.vector()], marks: List<Int> = [0]
  for to in 1..route.stops.size {
    invariant marks.size == to and marks[0] == 0 and marks[to - 1] == points.size - 1
    invariant every i in 0..to {
      0 <= marks[i] < points.size and identical(points[marks[i]], route.stops[i].at.vector())
    }

    points.extend(between[to])
    marks.push(points.size)
    points.push(route.stops[to].at.vector())
  }

  Trail { points, marks, leg_lengths }
}

// A hairpin whose tip is on a stop has no room to swerve round it, so its lane closes up there as
// if it had stopped. This cuts a leg's line at each of those.
fn runs_between_halts(route: Route, to: Int, line: [Vector]) -> List<List<Vector>> {
  var runs = List<List<Vector>>(), start = 0
  for i, bend in route.stops[to].bends {
    tip = (i + 1) * pieces_per_span
    if route.stop_at(bend) is none or not is_hairpin(line, tip) { continue }
    runs.push(line[start..tip + 1])
    start = tip
  }

  runs + [line[start..]]
}

// Whether the ways to the corners on either side are less than 60° apart.
fn is_hairpin(line: [Vector], tip: Int) -> Bool {
  (back, on) = (line[tip - pieces_per_span] - line[tip], line[tip + pieces_per_span] - line[tip])
  back.normalize_or_zero().dot(on.normalize_or_zero()) > 0.5
}

// The part of a line that each step covers.
fn in_steps(line: [Vector], step: F64) -> List<List<Vector>> {
  length = curve.length(line)
  count = (length / step).round().to_int_clamped(1)
  curve.cut(line, List.filled_by(count - 1, i => length / F64(count) * F64(i + 1)))
}

// The points between each leg's ends, in their lanes.
fn in_lanes(route: Route, legs: [List<Vector>], step: F64) -> List<List<Vector>> {
  var line: List<Vector> = [route.stops[0].at.vector()], marks: List<Int> = [0]
  var steps = List<List<Vector>>(), halts: List<Int> = [0]
  for to in 1..legs.size {
    for run in runs_between_halts(route, to, legs[to]) {
      parts = in_steps(run, step)
      line += parts[1..].map(part => part[0]) + [Point.near(run[run.size - 1]).vector()]
      steps += parts
      halts.push(line.size - 1)
    }

    marks.push(line.size - 1)
  }

  placed = lanes.spread(line, step, halts)
  var between: List<List<Vector>> = [[]]
  for to in 1..legs.size {
    var points = List<Vector>()
    for at in marks[to - 1]..marks[to] {
      shift = (placed[at] - line[at]).mix(placed[at + 1] - line[at + 1], 0.5)
      points += [placed[at]] + corners_of(steps[at]).map(corner => corner + shift)
    }

    between.push(points[1..].map(at => clamp_to_map(at, marker_radius)))
  }

  between
}

fn corners_of(step: [Vector]) -> List<Vector> {
  curve.corners_between(step, 0, step.size - 1, deepest_cut).map(at => step[at])
}

pub fn Trail.position_of(self, stop: Int) -> Int { @marks[stop] * units_per_step }

pub fn Trail.point_at(self, position: Int) -> Vector {
  (step, rest) = (position / units_per_step, position % units_per_step)
  if rest == 0 { return @points[step] }
  @points[step].mix(@points[step + 1], F64(rest) / F64(units_per_step))
}

// The line from one position to a later one.
pub fn Trail.between(self, from: Int, to: Int) -> List<Vector> {
  first = from / units_per_step + 1
  [@point_at(from)] + @points[first..max(to.ceil_div(units_per_step), first)] + [@point_at(to)]
}
