// Checksums of whole films, and of their treks' saved text. They notice any change to an answer,
// so take new ones only when that change is meant.
import crc
import json
import ./film_fixtures { film_of }
import ./profile { Profile }
import ./sample
import ./terrain
import ./trek { Pacing, Trek }

// These checksums were taken before a leg could be recorded.
test "a drawn trek has the film and the saved text that it always had" {
  (pacing, checksum) = each((Pacing.even, 3775995392), (Pacing.distance, 22418846))
  trek = Trek { ..sample.everest(""), pacing }
  film = film_of(trek)
  profile = Profile(film)
  var numbers = terrain.samples(film).map(it => it.level)
  for frame in 0..1200 {
    shot = film.shot(frame)
    line = [shot.marker.at] + profile.leg(film, max(shot.stop, 1), shot.position)
    numbers += [shot.marker.kilometers, shot.marker.height] + line.flat_map(at => [at.x, at.y])
  }

  text = json.encode(trek) + film.summary() + numbers.map(it => it.to_fixed(6)).join(" ")
  expect crc.crc32(0, text) == checksum
}

// These were taken before rest days could be shown.
test "a trek that skips days has the film and the saved text that it always had" {
  (pacing, checksum) = each((Pacing.even, 3417563146), (Pacing.distance, 1170696868))
  var trek = Trek { ..sample.everest(""), pacing }
  trek.route.set_day(1, 3)
  trek.route.set_day(5, 10)
  trek.route.hold_pause(4, 70)
  film = film_of(trek)
  var text = json.encode(trek) + film.summary()
  for frame in 0..1200 {
    shot = film.shot(frame)
    shown = film.labels.filter_map(label => label.spot).count(spot => spot.has_frame(frame))
    text.add("{shot.day} {film.caption(shot)} {shot.position} {shown}\n")
  }

  expect crc.crc32(0, text) == checksum
}
