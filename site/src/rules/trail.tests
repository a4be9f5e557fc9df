// The line as a whole. Its lanes are in lanes.tests.
import random
import vectors { vec2 }
import ./route_fixtures { Edits, point, route_after, route_through }

test "a stretch that's walked once stays where it was drawn" {
  trail = Trail(route_through([(100, 200), (400, 200), (400, 500)]))
  expect trail.leg_lengths.map(length => length.round()) == [0.0, 300.0, 300.0]
  expect trail.points.all(at => at.y.is_near(200.0, 1e-6) or at.x.is_near(400.0, 1e-6))
}

// Neighbors are a step apart, give or take what joining a lane adds.
fn has_no_gap(trail: Trail) -> Bool {
  step = max(trail.leg_lengths.sum() / 2500.0, 3.0)
  points = trail.points
  List
    .filled_by(points.size - 1, i => (points[i + 1] - points[i]).length())
    .all(apart => { apart < step * 1.5 + 12.0 })
}

test "no route gives a line with a gap in it" (edits: Edits) {
  route = route_after(edits)
  if not route.stops.is_empty() { expect has_no_gap(Trail(route)) }
}

test "a very long trail takes longer steps" {
  trail = Trail(route_through(List.filled_by(100, i => (50 + i % 2 * 1100, 40 + i * 5))))
  expect trail.points.size < 2600 and has_no_gap(trail)
}

// The marker's radius is 9 pixels, and the map is 1,280 by 570.
fn keeps_marker_on_map(route: Route) -> Bool {
  Trail(route).points.all(at => 9.0 <= at.x <= 1271.0 and 9.0 <= at.y <= 561.0)
}

test "a leg that turns a corner of the map stays on the map" {
  var route = route_through([(40, 100)])
  route.extend([point(40, 530)], point(1240, 530))
  expect keeps_marker_on_map(route)
}

// About half of these are right on the margin.
fn anywhere(edit rng: random.Rng) -> Point {
  Point.near(vec2(rng.float() * 1680.0 - 200.0, rng.float() * 770.0 - 100.0))
}

type Returns = Int where 0 <= it <= 5

fn route_to_and_fro(seed: Int, returns: Int) -> Route {
  var rng = random.new(seed), route = Route()
  for _ in 0..2 + rng.below(3) {
    bends = List.filled_by(rng.below(4), _ => anywhere(edit rng))
    route.extend(bends, anywhere(edit rng))
  }

  // Going to and fro along the last leg pushes its lanes outward.
  last = route.stops.size - 1
  for pass in 0..returns {
    way = if pass % 2 == 0 { route.leg_points(last).reversed() } else { route.leg_points(last) }
    route.extend(way[1..way.size - 1], way[way.size - 1])
  }

  route
}

test "no route takes the marker off the map" (seed: u16, returns: Returns) {
  expect keeps_marker_on_map(route_to_and_fro(seed, returns))
}

test "lanes along the margin don't push the marker off the map" {
  expect keeps_marker_on_map(route_to_and_fro(47002, 2))
}
