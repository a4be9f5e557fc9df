// GPX tracks and files for the other tests to use.
import time
import ./globe { Position }
import ./gpx { Fix, Waypoint }

pub fn fix(latitude: F64, longitude: F64, height: F64? = none) -> Fix {
  Fix { at: Position { latitude, longitude }, height, time: none }
}

// A point that's some meters east and north of where Ridge starts.
pub fn fix_at(east: F64, north: F64, height: F64? = none) -> Fix {
  fix(28.0 + north / 111_195.08, 84.0 + east / 98_179.43, height: height)
}

// Ridge goes 11.1 km due north. It climbs from 1,000 m to 2,000 halfway, and drops to 1,500.
pub fn ridge(longitude: F64 = 84.0) -> List<Fix> {
  List.filled_by(101, i => {
    fix(28.0 + F64(i) / 1000.0, longitude, height: F64(min(1000 + 20 * i, 2500 - 10 * i)))
  })
}

pub fn timed(fixes: [Fix], from: Str, apart: Duration = 1m) -> List<Fix> {
  start = time.parse(from) else panic("that's a time")
  List.filled_by(fixes.size, i => Fix { ..fixes[i], time: start + apart * i })
}

// Three days' tracks, of which the second only goes 90 m east and back.
pub fn with_a_rest_day() -> List<List<Fix>> {
  stroll = [0.0, 45.0, 90.0, 45.0, 0.0].map(east => fix_at(east, 5559.754, height: 2000.0))
  [
    timed(ridge()[..51], "2026-05-01T03:00:00Z"),
    timed(stroll, "2026-05-02T03:00:00Z"),
    timed(ridge()[50..], "2026-05-03T03:00:00Z"),
  ]
}

// Two days that each go 5.6 km north, and climb 500 m.
pub fn two_days_uphill() -> (List<Fix>, List<Fix>) {
  slope = List.filled_by(101, i => fix(28.0 + F64(i) / 1000.0, 84.0, height: F64(1000 + 10 * i)))
  (timed(slope[..51], "2026-05-01T03:00:00Z"), timed(slope[50..], "2026-05-02T03:00:00Z"))
}

pub fn waypoint(name: Str, at: Fix) -> Waypoint { Waypoint { name, at: at.at, height: at.height } }

pub fn ridge_waypoints() -> List<Waypoint> {
  [
    waypoint("High La", fix(28.05, 84.001)),
    waypoint("Lodge", fix(28.1, 84.0)),
    waypoint("Far Peak", fix(28.05, 84.01)),
  ]
}

pub fn gpx_text(tracks: [List<Fix>], waypoints: [Waypoint] = []) -> Text {
  var text = `<?xml version="1.0"?><gpx version="1.1" xmlns="http://www.topografix.com/GPX/1/1">`
  for it in waypoints {
    text.add(
      element("wpt", Fix { at: it.at, height: it.height, time: none }, "<name>{it.name}</name>")
    )
  }

  for fixes in tracks {
    text.add("<trk><trkseg>")
    for it in fixes { text.add(element("trkpt", it, "")) }
    text.add("</trkseg></trk>")
  }

  text + "</gpx>"
}

// Ridge, with a waypoint halfway along whose name is these bytes.
pub fn ridge_with_name(name: [u8], declaration: Str) -> List<u8> {
  text = gpx_text([[ridge()[0], ridge()[100]].list()], waypoints: [waypoint("NAME", ridge()[50])])
  text.replace(`<?xml version="1.0"?>`, declaration).bytes.replace("NAME", name)
}

fn element(tag: Str, it: Fix, more: Str) -> Text {
  height = it.height.map(meters => "<ele>{meters}</ele>") else ""
  moment = it.time.map(at => "<time>{at}</time>") else ""
  (latitude, longitude) = (it.at.latitude.to_fixed(7), it.at.longitude.to_fixed(7))
  "<{tag} lat=\"{latitude}\" lon=\"{longitude}\">{height}{moment}{more}</{tag}>\n"
}
