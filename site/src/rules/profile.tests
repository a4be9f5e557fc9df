import ./film_fixtures { film_of }
import ./route { Height, Place }
import ./route_fixtures { point, route_through }
import ./trek { Trek }

// The legs are 300 and 100 pixels long.
fn film_with(heights: [Height]) -> Film {
  var route = route_through([(100, 200), (400, 200), (400, 300)][..heights.size])
  for i, height in heights {
    route.describe(copy route.stops[i].at, Place { name: "", height })
  }

  film_of(Trek { id: "test", route })
}

test "stops are placed by distance and height" {
  film = film_with([2100, 3000, 2500])
  profile = Profile(film)
  expect (profile.low, profile.high, profile.step) == (2000, 3000, 500)
  points = [0, 1, 2].map(stop => profile.stop_point(film, stop).map(F64.round))
  expect points == [vec2(448.0, 682.0), vec2(1048.0, 590.0), vec2(1248.0, 641.0)]
}

test "the line that's been walked ends at the marker" {
  film = film_with([2100, 3000, 2500])
  for frame in [46, 300, 555, 700, 1199] {
    shot = film.shot(frame)
    expect Profile(film).leg(film, shot.stop, shot.position).last()
      == Profile(film).point(shot.marker)
  }
}

test "any heights stay inside the chart" (a: Height, b: Height, has_legs: Bool) {
  film = film_with([a, b, a][..if has_legs { 3 } else { 1 }])
  for frame in 0..1200 by 40 {
    at = Profile(film).point(film.shot(frame).marker)
    expect 447.9 < at.x < 1248.1 and 589.9 < at.y < 692.0
  }
}
