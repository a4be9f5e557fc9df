// Makes one trek of the GPX files that were chosen together.
import extra/text_order
import ./gpx { Fix, Gpx }
import ./projection { Projection }
import ./recording { Length, Recording, Step, level_near, nearest_height }
import ./route { Day, Place, Route, most_stops, new_camp, trailhead }
import ./stopping { Omission, Visit }
import ./tracing { Mark }
import ./track { Track, TrackPoint, leaves_its_start, nearby }
import ./trek { Trek }

pub data ChosenFile { name: Text, bytes: List<u8> }

// A file that has the same track as another.
pub data CopiedFile { name: Text, original: Text }

// The trek has no id yet.
pub data Opened {
  trek: Trek,
  has_heights: Bool,
  left_out: List<(Text, Omission)>,
  copies: List<CopiedFile>,
}

pub data Refusal { reason: Text }

data ReadFile { name: Text, gpx: Gpx, first_time: Moment? }

pub fn open(chosen: [ChosenFile]) -> Opened fails Refusal {
  require not chosen.is_empty()

  (originals, copies) = without_copies(chosen.map(file => read(file)))
  files = in_order(originals)
  subject = if chosen.size == 1 { files[0].name } else { "The track in these files" }
  parts = files.flat_map(file => file.gpx.tracks)
  if not leaves_its_start(parts) {
    fail Refusal { reason: "{subject} never gets 200 m from its start." }
  }

  track = Track(parts)
  projection = Projection.fitting(track.points.map(point => point.at))
    else fail Refusal { reason: "{subject} needs a map that’s over 5,000 km wide." }
  if Day.of(track.points[track.points.size - 1].day) is none {
    fail Refusal { reason: "{subject} lasts over 365 days." }
  }

  stops = stopping.find(track, files.flat_map(file => file.gpx.waypoints), projection)
    else fail Refusal { reason: "{subject} needs over {most_stops} stops, even without waypoints." }
  route = route_of(track, stops.visits, projection)
  trek = Trek { id: "", title: stem(files[0].name), route, map_width: projection.map_width }
  Opened { trek, has_heights: track.has_heights, left_out: stops.left_out, copies }
}

fn read(file: ChosenFile) -> ReadFile fails Refusal {
  name = file.name
  found = gpx.read(file.bytes) catch fault {
    fail Refusal {
      reason: match fault {
        :broken(why) => "{name} is broken: {why}."
        :impossible_position(latitude, longitude) =>
          "{name} has an impossible position: latitude “{latitude}”, longitude “{longitude}”."
      },
    }
  }

  if found.tracks.is_empty() { fail Refusal { reason: "{name} has no track or route." } }
  first_time = found.tracks.filter_map(fixes => fixes.first_where(it => it.time is not none)?.time)
  ReadFile { name, first_time: first_time.first(), gpx: found }
}

// A copy's name usually adds to its original's, so the shortest is kept. That matters, since names
// give the title, and may give the order. The original gains any waypoints that only a copy has.
fn without_copies(take files: List<ReadFile>) -> (List<ReadFile>, List<CopiedFile>) {
  // No track is counted twice, and each file is either kept or listed as a copy.
  claim every later in 0..result.0.size {
    every earlier in 0..later {
      result.0[earlier].gpx.tracks.flatten() != result.0[later].gpx.tracks.flatten()
    }
  }

  claim result.0.size + result.1.size == (old files).size

  files.sort_by(file => (file.name.char_count(), text_order.sort_key(file.name), file.name[..]))
  var originals = List<ReadFile>(), tracks = List<List<Fix>>(), copies = List<CopiedFile>()
  for file in take files {
    invariant tracks.size == originals.size
    invariant every i in 0..tracks.size { identical(tracks[i], originals[i].gpx.tracks.flatten()) }

    track = file.gpx.tracks.flatten()
    if tracks.find(track) is some(index) {
      edit original = originals[index]
      more = file.gpx.waypoints.filter(it => not original.gpx.waypoints.has(it))
      original.gpx.waypoints.append(more)
      copies.push(CopiedFile { name: file.name, original: original.name })
    } else {
      tracks.push(track)
      originals.push(file)
    }
  }

  (originals, copies)
}

fn in_order(take files: List<ReadFile>) -> List<ReadFile> {
  files.sort_by(file => (text_order.sort_key(stem(file.name)), file.name[..]))
  if files.all(file => file.first_time is not none) {
    files.sort_by(file => file.first_time else Moment.epoch())
  }

  files
}

// Phones often add ".xml" to a file's name.
fn stem(name: Str) -> Str { without(without(name, ".xml"), ".gpx") }

fn without(name: Str, extension: Str) -> Str {
  if name.lower_ascii().ends_with(extension) { name[..name.size - extension.size] } else { name }
}

fn route_of(track: Track, visits: [Visit], projection: Projection) -> Route {
  legs = List.filled_by(visits.size - 1, i => {
    (from, to) = (visits[i].point, visits[i + 1].point)
    [from] + track.between(from, to) + [to]
  })

  lines = List.filled_by(legs.size, i => marks_of(legs[i], visits[i], visits[i + 1], projection))
  traced = tracing.trace(lines, projection.pixels(nearby))
  places = places_of(visits)
  var route = Route()
  for i, visit in visits {
    if i == 0 {
      route.extend([], visit.site.pixel)
    } else {
      recording = Frozen.of(recording_of(legs[i - 1], traced[i - 1].paces))
      route.extend(traced[i - 1].bends, visit.site.pixel, recording: recording)
    }

    route.describe(visit.site.pixel, places[i])
    route.set_day(i, visit.point.day)
  }

  route
}

// The line leaves the track only to reach the stops at its ends.
fn marks_of(leg: [TrackPoint], from: Visit, to: Visit, projection: Projection) -> List<Mark> {
  [Mark { at: from.site.pixel.vector(), walked: from.point.walked }]
    + leg.map(point => Mark { at: projection.on_map(point.at), walked: point.walked })
    + [Mark { at: to.site.pixel.vector(), walked: to.point.walked }]
}

fn recording_of(leg: [TrackPoint], paces: [Length]) -> Recording {
  steps = List.filled_by(leg.size - 1, i => {
    Step { length: leg[i + 1].walked - leg[i].walked, level: level_near(leg[i + 1].height * 100.0) }
  })

  Recording { start: level_near(leg[0].height * 100.0), steps, paces }
}

// A place for each visit. A new camp doesn't take the name of a waypoint that's still to come.
fn places_of(visits: [Visit]) -> List<Place> {
  var places = List<Place>(), names = visits.filter_map(visit => visit.site.waypoint?.name)
  for i, Visit { site, .. } in visits {
    height = nearest_height(level_near((site.waypoint?.height else site.point.height) * 100.0))
    place = if visits[..i].find_where(other => other.site.pixel == site.pixel) is some(earlier) {
      copy places[earlier]
    } else if site.waypoint is some(waypoint) {
      Place { name: waypoint.name, height }
    } else if i == 0 {
      trailhead(height)
    } else {
      new_camp(names, height)
    }

    names.push(place.name)
    places.push(place)
  }

  places
}
