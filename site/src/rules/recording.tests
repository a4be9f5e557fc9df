// Edits to recorded legs are judged by the film that they leave.
import json
import ./film { Reading }
import ./film_fixtures { film_along }
import ./route { Route }
import ./route_fixtures { point, record, recorded_route, route_through, set_height }
import ./sketch

fn totals(route: Route) -> Text {
  film = film_along(route)
  "{film.distance().to_fixed(5)} km, {film.figures.climb} m"
}

test "Walk back and a click give a recorded leg again" {
  var route = recorded_route([1000.0, 2000.0, 1800.0, 1500.0])
  if each(true, false) { route.walk_back() } else { sketch.draw(edit route, [point(100, 300)]) }
  sketch.draw(edit route, [point(700, 300)])
  expect totals(route) == "9.00000 km, 2500 m"
  expect film_along(route).figures.recorded[2]?.heights.ys == [1500.0, 1800.0, 2000.0, 1000.0]
}

test "a stop that's made of a bend has the profile's height there" {
  var route = recorded_route([1000.0, 2000.0, 1500.0])
  set_height(edit route, point(700, 300), 1700)
  route.add_bend((point(100, 300), point(700, 300)), point(250, 300))
  route.stop_at_bend(point(250, 300))
  expect route.stops[1].place.height == 1550 and film_along(route).distance_to(1).is_near(0.5, 1e-4)
  expect totals(route) == "2.00000 km, 1100 m"
}

test "removing the stop between a recorded leg and a drawn one keeps the figures of both" {
  var route = recorded_route([1000.0, 2000.0, 1500.0])
  route.extend([], point(900, 300))
  set_height(edit route, point(900, 300), 1506)
  is_drawn_first = each(false, true)
  if is_drawn_first {
    for _ in 0..2 { route.walk_back() }
    for _ in 0..2 { route.remove_stop(0, 128) }
  }

  route.remove_stop(1, 128)
  film = film_along(route)
  expect totals(route) == if is_drawn_first { "22.00000 km, 500 m" } else { "22.00000 km, 1006 m" }

  // The ridge is still at 400 on the map, and the drawn part is still halfway at 800.
  for (x, figures) in [(400, "2,000 m · 1.0 km"), (800, "1,503 m · 12.0 km")] {
    along = if is_drawn_first { 900 - x } else { x - 100 }
    reading = film.reading(1, film.motion.trail.position_of(1) * along / 800)
    kilometers = if is_drawn_first { 22.0 - reading.kilometers } else { reading.kilometers }
    expect Reading { ..reading, kilometers }.figures() == figures
  }
}

test "a stop can be made where typed heights would lift the profile out of range" {
  var route = recorded_route([1000.0, 2000.0, 1000.0])
  for x in [100, 700] { set_height(edit route, point(x, 300), 8500) }
  before = totals(route)
  route.add_bend((point(100, 300), point(700, 300)), point(400, 300))
  route.stop_at_bend(point(400, 300))
  expect totals(route) == before and route.stops[1].place.height == 9000
}

// Heights that are often about 10 m apart, and seldom whole.
type Bump = Int where 0 <= it <= 250
type Bumps = List<Bump> where 2 <= it.size <= 8
type Across = Int where 101 <= it <= 1099
type Change = add(Across) | remove(u8) | type_height(u8, Bump) | move(u8)
type Changes = List<Change> where it.size <= 8

test "adding or removing a stop partway along never changes the totals" (
  first: Bumps,
  second: Bumps,
  changes: Changes,
) {
  var route = route_through([(100, 300)])
  record(edit route, first.map(it => F64(it) / 10.0), point(500, 300))
  record(edit route, second.map(it => F64(it) / 10.0), point(1100, 300))
  for i, change in changes {
    (before, count) = (totals(route), route.stops.size)
    match change {
      :add(x) => {
        leg = route.leg_points(1 + x % (count - 1))
        route.add_bend((leg[0], leg[1]), point(x, 100 + i))
        route.stop_at_bend(point(x, 100 + i))
      }
      :remove(at) => if count > 2 { route.remove_stop(1 + Int(at) % (count - 2), 128) }
      :move(at) => route.move_point(copy route.stops[Int(at) % count].at, point(600, 400 + i))
      :type_height(at, height) => {
        set_height(edit route, copy route.stops[Int(at) % count].at, height / 10)
        continue
      }
    }

    expect totals(route) == before
  }

  expect json.decode_strict<Route>(json.encode(route)) == route
}

test "a leg that's reversed twice is as it was" (recording: Recording) {
  expect recording.reversed().reversed() == recording
}
