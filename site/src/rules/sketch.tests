import ./routes { point, route_through }

test "the first stroke makes a trailhead and a leg, with a bend at its corner" {
  var route = Route()
  draw(edit route, [
    point(100, 100), point(150, 101), point(200, 100), point(201, 150), point(200, 200),
  ])
  expect route.leg_points(1) == [point(100, 100), point(200, 100), point(200, 200)]
}

test "a second click on the last stop adds nothing" {
  var route = Route()
  draw(edit route, [point(100, 100)])
  draw(edit route, [point(103, 102), point(104, 102)])
  expect route.stops.size == 1
}

test "a click near the stop before walks back by the same bends" {
  var route = route_through([(100, 100)])
  route.extend([point(150, 50), point(200, 150)], point(300, 100))
  draw(edit route, [point(108, 95)])
  expect route.leg_points(2) == route.leg_points(1).reversed()
}

test "a stroke may loop back to the stop that it left" {
  var route = route_through([(100, 100)])
  draw(edit route, [point(101, 100), point(200, 100), point(200, 200), point(104, 104)])
  expect route.leg_points(1) == [point(100, 100), point(200, 100), point(200, 200), point(100, 100)]
}

test "a stretch that's walked twice has one set of handles" {
  var route = route_through([(100, 100), (300, 100), (100, 100)])
  expect handles(route).map(handle => handle.at.x) == [100, 300, 200]
  move_handle(edit route, handles(route)[2], point(200, 160))
  expect route.stops.map(stop => stop.bends.size) == [0, 1, 1]
}
