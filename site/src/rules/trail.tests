import random
import vectors { vec2 }
import ./route_fixtures { Edits, crossings, leg_line, point, route_after, route_through }

fn middle_of_leg(trail: Trail, to: Int) -> Vector {
  trail.point_at((trail.position_of(to - 1) + trail.position_of(to)) / 2)
}

// How far down the stage the middle of each leg is.
fn lanes_of(points: [(Int, Int)]) -> List<F64> {
  trail = Trail(route_through(points))
  List.filled_by(points.size - 1, leg => middle_of_leg(trail, leg + 1).y.round_to(1))
}

test "a stretch that's walked once stays where it was drawn" {
  trail = Trail(route_through([(100, 200), (400, 200), (400, 500)]))
  expect trail.leg_lengths.map(length => length.round()) == [0.0, 300.0, 300.0]
  expect trail.points.all(at => at.y.is_near(200.0, 1e-6) or at.x.is_near(400.0, 1e-6))
}

test "the way out and the way back lie side by side" {
  expect lanes_of([(100, 200), (400, 200), (100, 200)]) == [204.5, 195.5]
}

test "three passes get three lanes" {
  expect lanes_of([(100, 200), (400, 200), (100, 200), (400, 200)]) == [209.0, 191.0, 200.0]
}

test "a stretch that's walked twice in the same direction gets two lanes" {
  found = lanes_of([(100, 200), (400, 200), (250, 450), (100, 200), (400, 200)])
  expect (found[0], found[3]) == (204.5, 195.5)
}

test "a way back that's drawn a little to either side gets the same gap, on that side" {
  for miss in [-5, 5] {
    found = lanes_of([(100, 200), (400, 200), (400, 200 + miss), (100, 200 + miss)])
    expect (found[2] - found[0]).is_near(if miss > 0 { 9.0 } else { -9.0 }, 0.2)
  }
}

// Whether the first two legs never cross, and are a lane apart except near the stops.
fn are_side_by_side(route: Route) -> Bool {
  trail = Trail(route)
  (out, back) = (leg_line(trail, 1), leg_line(trail, 2))
  crossings(trail, 1, 2) == 0
    and out[6..out.size - 6].all(at => back.all(other => (at - other).length() > 7.0))
}

fn out_and_back_by(bends: [Point]) -> Route {
  var route = route_through([(100, 300), (700, 300)])
  route.extend(bends, point(100, 300))
  route
}

test "a way back that bows to either side isn't braided with the way out" {
  expect are_side_by_side(out_and_back_by([point(400, each(270..331))]))
}

test "a way back that leaves the way out only in the middle keeps to that side throughout" {
  bends = [(600, 300), (500, 300), (400, each(270, 330)), (300, 300), (200, 300)]
  var route = route_through([(100, 300), (700, 300)])
  for (x, y) in bends { route.extend([], point(x, y)) }
  trail = Trail(route)
  for leg in 2..=6 { expect crossings(trail, 1, leg) == 0 }
}

test "a way back that was drawn across the way out crosses it once, if it gets 9 pixels away" {
  miss = each(-20, -9, -8, -3, 3, 8, 9, 20)
  route = out_and_back_by([point(550, 300 + miss), point(260, 300 - miss)])
  expect crossings(Trail(route), 1, 2) == if miss.abs() >= 9 { 1 } else { 0 }
}

test "a traced way back that's walked again makes three lanes that don't cross" {
  bend = point(400, each(280, 288, 296, 304, 312, 320))
  var route = out_and_back_by([bend])
  route.extend([bend], point(700, 300))
  trail = Trail(route)
  expect [crossings(trail, 1, 2), crossings(trail, 1, 3), crossings(trail, 2, 3)] == [0, 0, 0]
}

type Bow = Int where -80 <= it <= 80
type Miss = Int where -20 <= it <= 20

test "a curve that's traced back in any direction isn't braided" (turn: u8, bow: Bow, miss: Miss) {
  (middle, along) = (vec2(640.0, 285.0), vec2(F64(turn).cos(), F64(turn).sin()))
  (start, end) = (Point.near(middle - along * 200.0), Point.near(middle + along * 200.0))
  var route = route_through([(start.x, start.y)])
  route.extend([Point.near(middle + along.perpendicular() * F64(bow))], end)
  route.extend([Point.near(middle + along.perpendicular() * F64(bow + miss))], start)
  expect are_side_by_side(route)
}

test "trails that only cross aren't moved" {
  trail = Trail(route_through([(100, 300), (500, 300), (300, 100), (300, 500)]))
  expect (middle_of_leg(trail, 1) - vec2(300.0, 300.0)).length() < 1e-6
}

test "a winding way back keeps clear of the way out, except at the stops" {
  var route = route_through([(100, 300)])
  route.extend([point(180, 220), point(260, 330), point(350, 240)], point(450, 300))
  route.walk_back()
  trail = Trail(route)
  back = trail.points[trail.marks[1]..]
  for out in trail.points[6..trail.marks[1] - 6] {
    expect back.all(other => (out - other).length() > 7.0)
  }
}

// Neighbors are a step apart, give or take what joining a lane adds.
fn has_no_gap(trail: Trail) -> Bool {
  step = max(trail.leg_lengths.sum() / 2500.0, 3.0)
  points = trail.points
  List
    .filled_by(points.size - 1, i => (points[i + 1] - points[i]).length())
    .all(apart => { apart < step * 1.5 + 12.0 })
}

test "no route gives a line with a gap in it" (edits: Edits) {
  route = route_after(edits)
  if not route.stops.is_empty() { expect has_no_gap(Trail(route)) }
}

test "a very long trail takes longer steps" {
  trail = Trail(route_through(List.filled_by(100, i => (50 + i % 2 * 1100, 40 + i * 5))))
  expect trail.points.size < 2600 and has_no_gap(trail)
}

// The marker's radius is 9 pixels, and the map is 1,280 by 570.
fn keeps_marker_on_map(route: Route) -> Bool {
  Trail(route).points.all(at => 9.0 <= at.x <= 1271.0 and 9.0 <= at.y <= 561.0)
}

test "a leg that turns a corner of the map stays on the map" {
  var route = route_through([(40, 100)])
  route.extend([point(40, 530)], point(1240, 530))
  expect keeps_marker_on_map(route)
}

// About half of these are right on the margin.
fn anywhere(edit rng: random.Rng) -> Point {
  Point.near(vec2(rng.float() * 1680.0 - 200.0, rng.float() * 770.0 - 100.0))
}

type Returns = Int where 0 <= it <= 5

fn route_to_and_fro(seed: Int, returns: Int) -> Route {
  var rng = random.new(seed), route = Route()
  for _ in 0..2 + rng.below(3) {
    bends = List.filled_by(rng.below(4), _ => anywhere(edit rng))
    route.extend(bends, anywhere(edit rng))
  }

  // Going to and fro along the last leg pushes its lanes outward.
  last = route.stops.size - 1
  for pass in 0..returns {
    way = if pass % 2 == 0 { route.leg_points(last).reversed() } else { route.leg_points(last) }
    route.extend(way[1..way.size - 1], way[way.size - 1])
  }

  route
}

test "no route takes the marker off the map" (seed: u16, returns: Returns) {
  expect keeps_marker_on_map(route_to_and_fro(seed, returns))
}

test "lanes along the margin don't push the marker off the map" {
  expect keeps_marker_on_map(route_to_and_fro(47002, 2))
}
