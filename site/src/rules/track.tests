import ./gpx_fixtures { fix, fix_at, ridge, timed }

fn northward(meters: [F64]) -> List<Fix> { meters.map(north => fix_at(0.0, north)) }
fn days(parts: [List<Fix>]) -> List<Int> { Track(parts).points.map(point => point.day) }

test "a point is measured from the last one kept, from one track to the next too" {
  track = Track([northward([0.0, 8.0, 16.0, 24.0]), northward([43.9, 4.5, 44.1])])
  expect track.points.map(point => point.walked) == [0, 2400, 4410]
}

test "heights are filled in evenly by distance, and are level at the ends" {
  var fixes = northward([0.0, 100.0, 200.0, 500.0, 600.0])
  expect not Track([fixes]).has_heights
  expect Track([fixes]).points.all(point => point.height == 2000.0)
  fixes[1].height = 1000.0
  fixes[3].height = 1400.0
  expect Track([fixes]).points.map(point => point.height.round())
    == [1000.0, 1000.0, 1100.0, 1400.0, 1400.0]
}

test "days go by the sun at the first point, and never backward" {
  // At 84° east, midnight is at 18:24 UTC.
  fixes = timed(ridge()[..3], "2026-05-01T18:23:00Z")
  expect days([fixes]) == [1, 2, 2]
  expect days([fixes, timed(ridge()[3..5], "2026-04-01T00:00:00Z", apart: 24h * 33)])
    == [1, 2, 2, 2, 4]

  // At 75° west it's at 05:00, however far the track then goes.
  expect days([timed([fix(0.0, -75.0), fix(0.0, -70.0), fix(0.0, -80.0)], "1969-12-31T04:58:00Z")])
    == [1, 1, 2]
}

test "if any point has no time, each track is a day" {
  first = timed(ridge()[..2], "2026-05-01T03:00:00Z", apart: 48h)
  expect days([first, ridge()[1..2].list(), ridge()[2..4].list()]) == [1, 1, 3, 3]
}

test "a track has to get 200 m from its start, however far it walks" {
  expect not leaves_its_start([northward([0.0, 199.0, -199.0, 199.0])])
  expect leaves_its_start([northward([0.0, 201.0, 0.0])])
}
