// Recorded legs are judged by the film that they give.
import json
import vectors
import ./film { Film }
import ./film_fixtures { film_along, film_of, trek_along }
import ./profile { Profile }
import ./route_fixtures { point, record, recorded_route, recording_of, route_through, set_height }
import ./trek { Trek }

const ridge = [1000.0, 1500.0, 2000.0, 1750.0, 1500.0]

// The marker's figures after some hundredths of the first leg's line.
fn figures_at(film: Film, percent: Int) -> Text {
  film.reading(1, film.motion.trail.position_of(1) * percent / 100).figures()
}

test "a recorded leg has the track's figures, wherever its line is" {
  var route = recorded_route(ridge)
  route.add_bend((point(100, 300), point(700, 300)), point(400, 100))
  route.move_point(point(700, 300), point(900, 500))
  film = film_of(Trek { id: "", route, map_width: each(1, 5000) })
  expect film.summary() == "1 day · 4.0 km · 1,000 m of climbing"
  expect [0, 25, 50, 100].map(percent => figures_at(film, percent))
    == ["1,000 m · 0.0 km", "1,500 m · 1.0 km", "2,000 m · 2.0 km", "1,500 m · 4.0 km"]
}

test "a piece of the line may stand for more of the track than another" {
  var route = route_through([(100, 300)])
  route.extend([], point(700, 300), recording: Frozen.of(Recording {
    ..recording_of(ridge),
    paces: [3, 1],
  }))

  set_height(edit route, point(100, 300), 1000)
  set_height(edit route, point(700, 300), 1500)
  expect figures_at(film_along(route), 50) == "1,750 m · 3.0 km"
}

test "a typed height fades evenly along both of the stop's legs" {
  var route = recorded_route(ridge)
  record(edit route, [1500.0, 1400.0, 1000.0], point(900, 300))
  set_height(edit route, point(700, 300), 1700)
  film = film_along(route)
  expect film.figures.recorded[1]?.heights.ys == [1000.0, 1550.0, 2100.0, 1900.0, 1700.0]
  expect film.figures.recorded[2]?.heights.ys == [1700.0, 1500.0, 1000.0]
  expect film.figures.climb == 1100
}

test "the profile shows a ridge that's narrower than a pixel" {
  film =
    film_along(recorded_route(List.filled_by(5001, i => if i == 1234 { 3000.0 } else { 2100.0 })))
  profile = Profile(film)
  line = profile.leg(film, 1, film.motion.trail.position_of(1))
  expect (profile.low, profile.high) == (2000, 3000) and line.size < 1700
  expect line.min_by(at => at.y)?.map(F64.round) == vectors.vec2(645.0, 590.0)
}

test "the profile stays in the chart, and ends at the marker" (
  from: Height,
  to: Height,
  top: Height,
) {
  var route = recorded_route([1000.4, F64(top), 1499.6])
  set_height(edit route, point(100, 300), from)
  set_height(edit route, point(700, 300), to)
  film = film_along(route)
  for frame in [45, 400, 800, 1154, 1155] {
    shot = film.shot(frame)
    line = Profile(film).leg(film, 1, shot.position)
    expect line.all(at => 447.9 < at.x < 1248.1 and 589.9 < at.y < 692.0)
    expect line.first() == Profile(film).point(film.shot(0).marker)
    expect line.last() == Profile(film).point(shot.marker)
  }
}

test "screen time by distance goes by the track, beside a drawn leg" {
  // The recorded day is 4 km in 600 pixels, and the drawn one is 12 km in 120.
  var route = recorded_route(ridge)
  route.extend([], point(820, 300))
  var trek = Trek { ..trek_along(route), pacing: :distance }
  film = film_of(trek)
  expect film.motion.pause_end(1) == 300 and film.distance() == 16.0
  expect Trek.read(json.encode(trek)) == trek
}
