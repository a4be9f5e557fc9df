import vectors { vec2 }
import ./routes { Edits, point, route_after, route_through }

fn middle_of_leg(trail: Trail, to: Int) -> Vector {
  trail.point_at((trail.position_of(to - 1) + trail.position_of(to)) / 2)
}

// How far down the stage the middle of each leg is.
fn lanes_of(points: [(Int, Int)]) -> List<F64> {
  trail = Trail(route_through(points))
  List.filled_by(points.size - 1, leg => middle_of_leg(trail, leg + 1).y.round_to(1))
}

test "a stretch that's walked once stays where it was drawn" {
  trail = Trail(route_through([(100, 200), (400, 200), (400, 500)]))
  expect trail.leg_lengths.map(length => length.round()) == [0.0, 300.0, 300.0]
  expect trail.points.all(at => at.y.is_near(200.0, 1e-6) or at.x.is_near(400.0, 1e-6))
}

test "the way out and the way back lie side by side" {
  expect lanes_of([(100, 200), (400, 200), (100, 200)]) == [204.5, 195.5]
}

test "three passes get three lanes" {
  expect lanes_of([(100, 200), (400, 200), (100, 200), (400, 200)]) == [209.0, 200.0, 191.0]
}

test "a stretch that's walked twice in the same direction gets two lanes" {
  found = lanes_of([(100, 200), (400, 200), (250, 450), (100, 200), (400, 200)])
  expect (found[0], found[3]) == (204.5, 195.5)
}

test "a way back that's drawn a little to either side gets the same gap" {
  for miss in [-5, 5] {
    found = lanes_of([(100, 200), (400, 200), (400, 200 + miss), (100, 200 + miss)])
    expect (found[0] - found[2]).is_near(9.0, 0.2)
  }
}

test "trails that only cross aren't moved" {
  trail = Trail(route_through([(100, 300), (500, 300), (300, 100), (300, 500)]))
  expect (middle_of_leg(trail, 1) - vec2(300.0, 300.0)).length() < 1e-6
}

test "a winding way back keeps clear of the way out, except at the stops" {
  var route = route_through([(100, 300)])
  route.extend([point(180, 220), point(260, 330), point(350, 240)], point(450, 300))
  route.walk_back()
  trail = Trail(route)
  back = trail.points[trail.marks[1]..]
  for out in trail.points[6..trail.marks[1] - 6] {
    expect back.all(other => (out - other).length() > 7.0)
  }
}

// Neighbors are a step apart, give or take what joining a lane adds.
fn has_no_gap(trail: Trail) -> Bool {
  step = max(trail.leg_lengths.sum() / 2500.0, 3.0)
  points = trail.points
  List
    .filled_by(points.size - 1, i => (points[i + 1] - points[i]).length())
    .all(apart => { apart < step * 1.5 + 12.0 })
}

test "no route gives a line with a gap in it" (edits: Edits) {
  route = route_after(edits)
  if not route.stops.is_empty() { expect has_no_gap(Trail(route)) }
}

test "a very long trail takes longer steps" {
  trail = Trail(route_through(List.filled_by(100, i => (50 + i % 2 * 1100, 40 + i * 5))))
  expect trail.points.size < 2600 and has_no_gap(trail)
}
