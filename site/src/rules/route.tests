import json
import ./route_fixtures { Edits, point, route_after, route_through }

fn names(route: Route) -> List<Text> { route.stops.map(stop => stop.place.name) }
fn days(route: Route) -> List<Int> { route.stops.map(stop => Int(stop.day)) }

fn out_and_back() -> Route {
  var route = route_through([(100, 100)])
  route.extend([point(150, 50), point(200, 150)], point(300, 100))
  route.walk_back()
  route
}

test "a new day begins after a camp, but not after the trailhead or a pass" {
  var route = route_through([(100, 100), (200, 100), (300, 100)])
  route.describe(point(300, 100), Place { name: "Col", height: 4000, kind: :pass })
  route.extend([], point(400, 100))
  expect names(route) == ["Trailhead", "Camp 1", "Col", "Camp 2"]
  expect days(route) == [1, 1, 2, 2]
}

test "walking back retraces one leg after another, as far as the trailhead" {
  var route = route_through([(100, 100), (200, 100), (300, 100)])
  for _ in 0..5 { route.walk_back() }
  expect names(route) == ["Trailhead", "Camp 1", "Camp 2", "Camp 1", "Trailhead"]
  expect out_and_back().leg_points(2) == out_and_back().leg_points(1).reversed()
}

test "changing a day carries later stops along, and pushes earlier ones only if it has to" {
  var route = route_through([(100, 100), (200, 100), (300, 100), (400, 100), (500, 100)])
  route.set_day(2, 4)
  expect days(route) == [1, 1, 4, 5, 6]
  route.set_day(3, 2)
  expect days(route) == [1, 1, 2, 2, 3]
  route.set_day(3, 365)
  expect days(route) == [1, 1, 2, 365, 365]
}

test "a stretch that's walked twice is reshaped in both directions" {
  var route = out_and_back()
  route.move_point(point(150, 50), point(160, 60))
  route.add_bend((point(200, 150), point(300, 100)), point(250, 200))
  route.remove_bend(point(200, 150))
  expect route.stops[1].bends == [point(160, 60), point(250, 200)]
  expect route.leg_points(2) == route.leg_points(1).reversed()
  route.stop_at_bend(point(160, 60))
  expect names(route) == ["Trailhead", "Camp 2", "Camp 1", "Camp 2", "Trailhead"]
  expect route.stops.map(stop => stop.bends.size) == [0, 0, 1, 1, 0]
}

test "removing a stop keeps the trail through it, unless it's at an end" {
  var route = route_through([(100, 100), (200, 200), (300, 100), (400, 100)])
  route.remove_stop(1, 128)
  expect route.stops[1].bends == [point(189, 189), point(200, 200), point(211, 189)]
  route.remove_stop(0, 128)
  expect names(route) == ["Camp 2", "Camp 3"] and route.stops[0].bends.is_empty()
}

test "a route stops growing at a hundred stops" {
  route = route_through(List.filled_by(105, i => (100 + i * 10, 100)))
  expect route.stops.size == 100
}

test "every visit to a point describes the same place, and a route reads back" (edits: Edits) {
  route = route_after(edits)
  expect route.stops.all(a => route.stops.all(b => a.at != b.at or a.place == b.place))
  expect json.decode<Route>(json.encode(route)) == route
}

test "a saved route whose days run backward isn't read" {
  text = json.encode(route_through([(100, 100), (200, 100), (300, 100)]))
  expect json.try_decode<Route>(text.replace(`"day":1`, `"day":9`)) is none
}
