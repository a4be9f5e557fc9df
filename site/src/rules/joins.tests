// Removing a stop is judged on the trail, and not on the bends that it leaves.
import random
import vectors { vec2 }
import ./curve
import ./route { Place, Route }
import ./route_fixtures { Edits, crossings_of, leg_line, point, route_after, route_through }
import ./stage { Point, Vector, clamp_to_map, margin }
import ./trail { Trail }

// Whether every pixel of one line is within `limit` of the other.
fn is_near(line: [Vector], other: [Vector], limit: F64) -> Bool {
  (line + curve.divide(line, curve.length(line).to_int_clamped(1))).all(
    at => curve.distance_to_line(at, other) <= limit
  )
}

fn are_alike(one: [Vector], other: [Vector], limit: F64) -> Bool {
  is_near(one, other, limit) and is_near(other, one, limit)
}

const corner = [(200, 450), (700, 450), (700, 100)]

test "straight legs stay straight when the stop at their corner is removed" {
  var route = route_through(corner)
  route.remove_stop(1, 128)
  expect route.stops.size == 2
  expect are_alike(Trail(route).points, corner.map(((x, y)) => point(x, y).vector()), 8.0)
}

test "a way back that loses its stop still runs beside the way out" {
  var route = route_through(corner)
  route.describe(point(700, 450), Place { name: "Bridge", height: 1234 })
  route.walk_back()
  route.walk_back()
  route.remove_stop(3, 128)
  expect route.stops[1].place == Place { name: "Bridge", height: 1234 }

  trail = Trail(route)
  (out, back) = (trail.points[..trail.marks[2] + 1], leg_line(trail, 3))
  expect are_alike(out, back, 12.0) and crossings_of(out, back) == 0
}

test "a stop on a straight way leaves no bend but its own" {
  var route = route_through([(100, 300), (400, 300), (700, 302)])
  route.remove_stop(1, 128)
  expect route.stops[1].bends == [point(400, 300)]
}

// The line of a leg, with lanes left aside.
fn center(route: Route, to: Int) -> List<Vector> {
  curve.smooth(route.leg_points(to).map(Point.vector)).map(at => clamp_to_map(at, margin))
}

fn keeps_its_line(route: Route, index: Int) -> Bool {
  var after = route
  after.remove_stop(index, 128)
  are_alike(center(route, index) + center(route, index + 1), center(after, index), 8.0)
}

// Some are on the margin, and some are only a few pixels from the one before.
fn next_point(edit rng: random.Rng, last: Point) -> Point {
  reach = [8.0, 60.0, 400.0, 2400.0][rng.below(4)]
  Point.near(last.vector() + vec2(rng.float() - 0.5, rng.float() - 0.5) * reach)
}

test "any two legs keep their line when the stop between them is removed" (seed: u32) {
  var rng = random.new(seed), route = route_through([(640, 285)]), at = point(640, 285)
  for _ in 0..2 {
    var bends = List<Point>()
    for _ in 0..rng.below(4) { bends.push(next_point(edit rng, bends.last() else at)) }

    at = next_point(edit rng, bends.last() else at)
    route.extend(bends, at)
  }

  expect keeps_its_line(route, 1)
}

test "so do legs that loop, or go back over each other" (edits: Edits, choice: u8) {
  route = route_after(edits)
  if route.stops.size >= 3 {
    expect keeps_its_line(route, 1 + Int(choice) % (route.stops.size - 2))
  }
}

type Laps = Int where 0 <= it <= 97
type Across = Int where 300 <= it <= 900

// The longer a trail is, the farther apart its points are.
fn keeps_its_corner(laps: Int, across: Int) -> Bool {
  var route = route_through([(100, 40), (across, 40), (across - 100, 200)])
  for lap in 0..laps {
    route.extend([], point(if lap % 2 == 0 { 1248 } else { 32 }, 240 + lap * 3))
  }

  before = Trail(route)
  route.remove_stop(1, 128)
  are_alike(before.points[..before.marks[2] + 1], leg_line(Trail(route), 1), 8.0)
}

test "a trail of any length still reaches the corner" (laps: Laps, across: Across) {
  set_time_limit(2m)
  expect keeps_its_corner(laps, across)
}

test "a step of 40 pixels doesn't cut the corner" { expect keeps_its_corner(79, 425) }

// Lanes close up to one point at a stop, under its dot, which isn't a crossing.
fn crossings_off_the_dot(one: [Vector], other: [Vector], stop: Vector) -> Int {
  List
    .filled_by(one.size - 1, i => one[i..i + 2].list())
    .filter(step => (step[0].mix(step[1], 0.5) - stop).length() > 5.0)
    .sum(step => crossings_of(step, other))
}

fn keeps_its_lane(turn: Int, bow: Int, removed: Int) -> Bool {
  (middle, heading) = (vec2(640.0, 285.0), 0.6 + F64(turn) / 50.0)
  var route = route_through([(400, 285)])
  route.extend([point(520, 285 + bow / 4)], Point.near(middle))
  route.extend([], Point.near(middle - vec2(heading.cos(), heading.sin()) * 240.0))
  route.walk_back()
  route.walk_back()
  route.remove_stop(removed, 128)

  trail = Trail(route)
  far_end = trail.marks[if removed == 1 { 1 } else { 2 }]
  (out, back) = (trail.points[..far_end + 1], trail.points[far_end..])
  are_alike(out, back, 18.0) and crossings_off_the_dot(out, back, middle) == 0
}

test "a pass that loses its stop keeps to its lane, at any corner" (turn: u8, bow: i8) {
  expect keeps_its_lane(turn, bow, each(1, 3))
}

test "a hairpin that loses its stop keeps to its lane" { expect keeps_its_lane(0, 4, 3) }
