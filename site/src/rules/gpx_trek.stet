// Makes one trek of the GPX files that were chosen together.
import ./gpx_files { ChosenFile, CopiedFile, Refusal, stem }
import ./projection { Projection }
import ./recording { Length, Recording, Step, level_near, nearest_height }
import ./route { Day, Place, Route, most_stops, new_camp, trailhead }
import ./stopping { Omission, Visit }
import ./tracing { Mark }
import ./track { Track, TrackPoint, leaves_its_start, nearby }
import ./trek { Trek }

// The trek has no id yet.
pub data Opened { trek: Trek, notices: Notices }

// What someone should be told of the trek that their files made.
pub data Notices { has_heights: Bool, copies: List<CopiedFile>, left_out: List<(Text, Omission)> }

pub fn Notices.is_empty(self) -> Bool {
  @has_heights and @copies.is_empty() and @left_out.is_empty()
}

pub fn open(chosen: [ChosenFile]) -> Opened fails Refusal {
  require not chosen.is_empty()

  (files, copies) = gpx_files.sort_out(chosen)
  subject = if chosen.size == 1 { files[0].name } else { "The track in these files" }
  parts = files.flat_map(file => file.gpx.tracks)
  if not leaves_its_start(parts) {
    fail Refusal { reason: "{subject} never gets 200 m from its start." }
  }

  track = Track(parts)
  projection = Projection.fitting(track.points.map(point => point.at))
    else fail Refusal { reason: "{subject} needs a map that’s over 5,000 km wide." }
  if Day.of(track.points[track.points.size - 1].day) is none {
    fail Refusal { reason: "{subject} lasts over 365 days." }
  }

  stops = stopping.find(track, files.flat_map(file => file.gpx.waypoints), projection)
    else fail Refusal { reason: "{subject} needs over {most_stops} stops, even without waypoints." }
  route = route_of(track, stops.visits, projection)
  Opened {
    trek: Trek { id: "", title: stem(files[0].name), route, map_width: projection.map_width },
    notices: Notices { has_heights: track.has_heights, copies, left_out: stops.left_out },
  }
}

fn route_of(track: Track, visits: [Visit], projection: Projection) -> Route {
  legs = List.filled_by(visits.size - 1, i => {
    (from, to) = (visits[i].point, visits[i + 1].point)
    [from] + track.between(from, to) + [to]
  })

  lines = List.filled_by(legs.size, i => marks_of(legs[i], visits[i], visits[i + 1], projection))
  traced = tracing.trace(lines, projection.pixels(nearby))
  places = places_of(visits)
  var route = Route()
  for i, visit in visits {
    if i == 0 {
      route.extend([], visit.site.pixel)
    } else {
      recording = Frozen.of(recording_of(legs[i - 1], traced[i - 1].paces))
      route.extend(traced[i - 1].bends, visit.site.pixel, recording: recording)
    }

    route.describe(visit.site.pixel, places[i])
    route.set_day(i, visit.point.day)
  }

  route
}

// The line leaves the track only to reach the stops at its ends.
fn marks_of(leg: [TrackPoint], from: Visit, to: Visit, projection: Projection) -> List<Mark> {
  [Mark { at: from.site.pixel.vector(), walked: from.point.walked }]
    + leg.map(point => Mark { at: projection.on_map(point.at), walked: point.walked })
    + [Mark { at: to.site.pixel.vector(), walked: to.point.walked }]
}

fn recording_of(leg: [TrackPoint], paces: [Length]) -> Recording {
  steps = List.filled_by(leg.size - 1, i => {
    Step { length: leg[i + 1].walked - leg[i].walked, level: level_near(leg[i + 1].height * 100.0) }
  })

  Recording { start: level_near(leg[0].height * 100.0), steps, paces }
}

// A place for each visit. A new camp doesn't take the name of a waypoint that's still to come.
fn places_of(visits: [Visit]) -> List<Place> {
  var places = List<Place>(), names = visits.filter_map(visit => visit.site.waypoint?.name)
  for i, Visit { site, .. } in visits {
    height = nearest_height(level_near((site.waypoint?.height else site.point.height) * 100.0))
    place = if visits[..i].find_where(other => other.site.pixel == site.pixel) is some(earlier) {
      copy places[earlier]
    } else if site.waypoint is some(waypoint) {
      Place { name: waypoint.name, height }
    } else if i == 0 {
      trailhead(height)
    } else {
      new_camp(names, height)
    }

    names.push(place.name)
    places.push(place)
  }

  places
}
