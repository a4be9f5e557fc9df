// Removing a stop is judged on the trail, and not on the bends that it leaves.
import ./curve
import ./route { Place, Route }
import ./routes { crossings_of, leg_line, point, route_through }
import ./stage { Point, Vector }
import ./trail { Trail }

// Whether every pixel of one line is within `limit` of the other.
fn is_near(line: [Vector], other: [Vector], limit: F64) -> Bool {
  (line + curve.divide(line, curve.length(line).to_int_clamped(1))).all(
    at => curve.distance_to_line(at, other) <= limit
  )
}

fn are_alike(one: [Vector], other: [Vector], limit: F64) -> Bool {
  is_near(one, other, limit) and is_near(other, one, limit)
}

const corner = [(200, 450), (700, 450), (700, 100)]

test "straight legs stay straight when the stop at their corner is removed" {
  var route = route_through(corner)
  route.remove_stop(1)
  expect route.stops.size == 2
  expect are_alike(Trail(route).points, corner.map(((x, y)) => point(x, y).vector()), 8.0)
}

test "a way back that loses its stop still runs beside the way out" {
  var route = route_through(corner)
  route.describe(point(700, 450), Place { name: "Bridge", height: 1234 })
  route.walk_back()
  route.walk_back()
  route.remove_stop(3)
  expect route.stops[1].place == Place { name: "Bridge", height: 1234 }

  trail = Trail(route)
  (out, back) = (trail.points[..trail.marks[2] + 1], leg_line(trail, 3))
  expect are_alike(out, back, 12.0) and crossings_of(out, back) == 0
}
