import random
import vectors { vec2 }
import ./route_fixtures { keep_together, point, route_through }

test "the first stroke makes a trailhead and a leg, with a bend at its corner" {
  var route = Route()
  draw(edit route, [
    point(100, 100), point(150, 101), point(200, 100), point(201, 150), point(200, 200),
  ])

  // The bends on either side keep the line from swinging wide.
  expect route.leg_points(1)
    == [point(100, 100), point(165, 101), point(200, 100), point(201, 127), point(200, 200)]
}

test "a second click on the last stop adds nothing" {
  var route = Route()
  draw(edit route, [point(100, 100)])
  draw(edit route, [point(103, 102), point(104, 102)])
  expect route.stops.size == 1
}

test "a slip of the hand across the last stop adds nothing" {
  var route = route_through([(100, 100), (300, 100)])
  draw(edit route, [point(290, 100), point(300, 100), point(310, 100)])
  expect route.stops.size == 2
}

type Miss = Int where -25 <= it <= 25

test "every leg that's drawn goes somewhere" (stroke: List<(Miss, Miss)>) {
  var route = route_through([(100, 100), (300, 100)])
  draw(edit route, stroke.map(((x, y)) => point(300 + x, 100 + y)))
  expect curve.length(route.leg_points(route.stops.size - 1).map(Point.vector)) > 13.0
}

test "a click near the stop before walks back by the same bends" {
  var route = route_through([(100, 100)])
  route.extend([point(150, 50), point(200, 150)], point(300, 100))
  draw(edit route, [point(108, 95)])
  expect route.leg_points(2) == route.leg_points(1).reversed()
}

test "a stroke may loop back to the stop that it left" {
  var route = route_through([(100, 100)])
  draw(edit route, [point(101, 100), point(200, 100), point(200, 200), point(104, 104)])
  loop_drawn = [point(100, 100), point(200, 100), point(200, 200), point(100, 100)]
  expect route.leg_points(1).filter(at => loop_drawn.has(at)) == loop_drawn
}

test "a stretch that's walked twice has one set of handles" {
  var route = route_through([(100, 100), (300, 100), (100, 100)])
  expect handles(route).map(handle => handle.at.x) == [100, 300, 200]
  move_handle(edit route, handles(route)[2], point(200, 160))
  expect route.stops.map(stop => stop.bends.size) == [0, 1, 1]
}

// Whether the line that's painted for a first stroke stays within `limit` of it.
fn follows(stroke: [Point], limit: F64) -> Bool {
  var route = Route()
  draw(edit route, stroke)
  keep_together(
    stroke.map(Point.vector),
    curve.smooth(route.leg_points(1).map(Point.vector)),
    limit,
  )
}

test "the line follows the long sides of a sharp corner" {
  expect follows([point(100, 100), point(100, 450), point(1100, 450)], 6.0)
  expect follows([point(100, 280), point(1100, 300), point(100, 320)], 6.0)
}

test "a stroke that loops back to one of its own corners keeps that corner" {
  loop_from_corner = [point(400, 400), point(400, 150), point(200, 200), point(398, 398)]
  expect follows([point(900, 400)] + loop_from_corner, 6.0)
}

test "a stroke that doubles back along itself keeps both turns" {
  expect follows([point(100, 300), point(500, 300), point(300, 300), point(700, 300)], 6.0)
}

test "a short spur at the end of a stroke is kept" {
  expect follows([point(600, 400), point(692, 500), point(763, 500), point(742, 500)], 6.0)
  expect follows(
    [point(600, 500), point(751, 500), point(745, 500), point(763, 500), point(742, 500)],
    14.0,
  )
}

// On a coarse grid, a stroke often comes back to a corner, or along a side.
data Corner { column: Int, row: Int } where 0 <= column <= 3 and 0 <= row <= 2
type Corners = List<Corner> where 2 <= it.size <= 6

test "the line follows any stroke of straight sides" (corners: Corners) {
  if corners.all(corner => corner == corners[0]) { return }
  expect follows(corners.map(it => point(100 + it.column * 150, 100 + it.row * 70)), 8.0)
}

// No two bends are within 14 pixels, so a curl that's smaller than that may be cut.
test "the line follows a hand that wanders, however fast it goes" (seed: u16) {
  var rng = random.new(seed), at = vec2(640.0, 285.0), heading = 0.0
  (speed, turn) = (3.0 + rng.float() * 30.0, rng.float() * 2.0)
  var stroke = List<Point>()
  for _ in 0..30 {
    stroke.push(Point.near(at))
    heading += (rng.float() - 0.5) * turn
    at += vec2(heading.cos(), heading.sin()) * speed
  }

  if stroke[0].distance(stroke[stroke.size - 1]) > 14.0 { expect follows(stroke, 18.0) }
}
