// Where a recorded track stops, and which place each of those stops is a visit to.
import ./globe { Position }
import ./gpx { Waypoint }
import ./projection { Projection, bounds }
import ./route { most_stops }
import ./stage { Point, Vector }
import ./track { Track, TrackPoint, nearby }

// A place is on the track, at the `point` where it was first found.
pub data Site { point: TrackPoint, pixel: Point, waypoint: Waypoint? = none }
pub data Visit { point: TrackPoint, site: Site }

pub table Omission | label: Str {
  too_far          | "over 200 m from the track"
  same_pixel       | "on another waypoint’s pixel"
  too_many         | "to keep to 100 stops"
}

pub data Stops { visits: List<Visit>, left_out: List<(Text, Omission)> }

// Returns none if there are too many, even with no waypoints.
pub fn find(track: Track, waypoints: [Waypoint], projection: Projection) -> Stops? {
  ends = track.ends().map(point => site_at(point, projection))
  if visits(track, ends, []).size > most_stops { return none }

  sections = sections_of(track)
  var sites = List<Site>(), pixels = Set<Point>(), left_out = List<(Text, Omission)>()
  for waypoint in waypoints {
    point = first_pass(track, sections, waypoint.at.beside(projection.center)) else {
      left_out.push((waypoint.name, :too_far))
      continue
    }

    site = Site { ..site_at(point, projection), waypoint }
    if pixels.has(site.pixel) {
      left_out.push((waypoint.name, :same_pixel))
    } else {
      sites.push(site)
    }

    pixels.add(site.pixel)
  }

  // A waypoint may stand in for a day's end, so the stops are counted again without each one.
  var count = min(sites.size, most_stops)
  while visits(track, ends, sites[..count]).size > most_stops { count -= 1 }
  left_out += sites[count..]
    .filter_map(site => site.waypoint)
    .map(it => (it.name, Omission.too_many))
  Stops { visits: visits(track, ends, sites[..count]), left_out }
}

fn site_at(point: TrackPoint, projection: Projection) -> Site {
  Site { point, pixel: Point.near(projection.on_map(point.at)) }
}

fn visits(track: Track, ends: [Site], waypoints: [Site]) -> List<Visit> {
  var sites = waypoints.list(), all = waypoints.map(site => Visit { point: site.point, site })
  for end in ends {
    known = known_site(sites, end)
    all.push(Visit { point: end.point, site: known else end })
    if known is none { sites.push(end) }
  }

  var kept = List<Visit>()
  for visit in all.sorted_by(visit => visit.point.walked) {
    if not (kept.last() is some(last) and is_one_stay(track, last, visit)) { kept.push(visit) }
  }

  // If the last two were one stay, what was walked between them still belongs to the last leg.
  end = track.points[track.points.size - 1]
  if kept.size > 1 {
    kept[kept.size - 1].point = TrackPoint { ..end, day: kept[kept.size - 1].point.day }
  }

  kept
}

// A wide map's pixel is more than 200 m across, and stops that share one have to be one place.
fn known_site(sites: [Site], end: Site) -> Site? {
  nearest = try sites.min_by(site => site.point.at.distance(end.point.at))
  if nearest.point.at.distance(end.point.at) <= nearby { return nearest }
  sites.first_where(site => site.pixel == end.pixel)
}

fn is_one_stay(track: Track, first: Visit, second: Visit) -> Bool {
  place = first.site.point.at
  first.site.pixel == second.site.pixel
    and [first.point, second.point].all(point => point.at.distance(place) <= nearby)
    and track.between(first.point, second.point).all(point => point.at.distance(place) <= nearby)
}

// The box round some of a track's steps, in degrees. Most can be passed over without a closer look.
data Section { first: Int, least: Vector, most: Vector }

const steps_per_section = 256

fn sections_of(track: Track) -> List<Section> {
  List.filled_by((track.points.size - 1).ceil_div(steps_per_section), i => {
    first = i * steps_per_section
    points = track.points[first..min(first + steps_per_section + 1, track.points.size)]
    (least, most) = bounds(points.map(point => point.at))
    Section { first, least, most }
  })
}

// The nearest point of the first stretch of the track that comes near a position.
fn first_pass(track: Track, sections: [Section], goal: Position) -> TrackPoint? {
  (center, scale) = (goal.degrees(), goal.meters_per_degree())
  var nearest: TrackPoint? = none, least = nearby
  for section in sections {
    if (center.max(section.least).min(section.most) - center).times(scale).length() > nearby {
      continue
    }

    for i in section.first..min(section.first + steps_per_section, track.points.size - 1) {
      (point, next) = (track.points[i], track.points[i + 1])
      from = (point.at.degrees() - center).times(scale)
      to = (next.at.degrees() - center).times(scale)
      part = (from.dot(from - to) / max((to - from).length_squared(), 1e-9)).clamp(0.0, 1.0)
      away = from.mix(to, part).length()
      if away < least { (nearest, least) = (some(point.toward(next, part)), away) }
      if nearest is not none and to.length() > nearby { return nearest }
    }
  }

  nearest
}
