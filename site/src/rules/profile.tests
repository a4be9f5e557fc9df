import crc
import json
import ./route { Height, Place }
import ./route_fixtures { point, route_through }
import ./sample
import ./terrain
import ./trek { Pacing, Trek }

// The legs are 300 and 100 pixels long.
fn film_with(heights: [Height]) -> Film {
  var route = route_through([(100, 200), (400, 200), (400, 300)][..heights.size])
  for i, height in heights {
    route.describe(copy route.stops[i].at, Place { name: "", height })
  }

  Film.of(Trek { id: "test", route }) else panic("the route has stops")
}

test "stops are placed by distance and height" {
  film = film_with([2100, 3000, 2500])
  profile = Profile(film)
  expect (profile.low, profile.high, profile.step) == (2000, 3000, 500)
  points = [0, 1, 2].map(stop => profile.stop_point(film, stop).map(F64.round))
  expect points == [vec2(448.0, 682.0), vec2(1048.0, 590.0), vec2(1248.0, 641.0)]
}

test "the line that's been walked ends at the marker" {
  film = film_with([2100, 3000, 2500])
  for frame in [46, 300, 555, 700, 1199] {
    shot = film.shot(frame)
    expect Profile(film).leg(film, shot.stop, shot.position).last()
      == Profile(film).point(shot.marker)
  }
}

test "any heights stay inside the chart" (a: Height, b: Height, has_legs: Bool) {
  film = film_with([a, b, a][..if has_legs { 3 } else { 1 }])
  for frame in 0..1200 by 40 {
    at = Profile(film).point(film.shot(frame).marker)
    expect 447.9 < at.x < 1248.1 and 589.9 < at.y < 692.0
  }
}

// These checksums were taken before a leg could be recorded.
test "a drawn trek has the film and the saved text that it always had" {
  (pacing, checksum) = each((Pacing.even, 3775995392), (Pacing.distance, 22418846))
  trek = Trek { ..sample.everest(""), pacing }
  film = Film.of(trek) else panic("the sample has stops")
  profile = Profile(film)
  var numbers = terrain.samples(film).map(it => it.level)
  for frame in 0..1200 {
    shot = film.shot(frame)
    line = [shot.marker.at] + profile.leg(film, max(shot.stop, 1), shot.position)
    numbers += [shot.marker.kilometers, shot.marker.height] + line.flat_map(at => [at.x, at.y])
  }

  text = json.encode(trek) + film.summary() + numbers.map(it => it.to_fixed(6)).join(" ")
  expect crc.crc32(0, text) == checksum
}

// These were taken before rest days could be shown.
test "a trek that skips days has the film and the saved text that it always had" {
  (pacing, checksum) = each((Pacing.even, 3417563146), (Pacing.distance, 1170696868))
  var trek = Trek { ..sample.everest(""), pacing }
  trek.route.set_day(1, 3)
  trek.route.set_day(5, 10)
  trek.route.hold_pause(4, 70)
  film = Film.of(trek) else panic("the sample has stops")
  var text = json.encode(trek) + film.summary()
  for frame in 0..1200 {
    shot = film.shot(frame)
    shown = film.labels.filter_map(label => label.spot).count(spot => spot.has_frame(frame))
    text.add("{shot.day} {film.caption(shot)} {shot.position} {shown}\n")
  }

  expect crc.crc32(0, text) == checksum
}
