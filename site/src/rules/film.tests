import ./film_fixtures { film_along }
import ./route_fixtures { over_a_hill }

test "the totals count climbs and not descents" {
  film = film_along(over_a_hill())
  expect film.summary() == "2 days · 40.0 km · 1,000 m of climbing"
}

test "halfway through a leg, the map and the profile are both halfway" {
  // The first leg runs from frame 45 to 555.
  marker = film_along(over_a_hill()).shot(300).marker
  expect (marker.at.x.round(), marker.kilometers.round(), marker.height) == (250.0, 15.0, 2500.0)
}
