// Reads what a GPX file has to say of a trek.
import zone
import ./globe { Position }
import ./gpx_encoding
import ./xml_reader { Malformed, Reader }

// A height is none if it's missing or out of range.
pub data Fix { at: Position, height: F64?, time: Moment? }
pub data Waypoint { name: Text, at: Position, height: F64? }

// The `tracks` are the file's routes if it has no others, and none is empty. Every waypoint is
// named.
pub data Gpx { tracks: List<List<Fix>>, waypoints: List<Waypoint> }

pub type Fault = broken(why: Text) | impossible_position(latitude: Text, longitude: Text)

// A file that's named otherwise may still be one, since phones often add ".xml".
pub fn is_gpx(name: Str, file: [u8]) -> Bool {
  text = file.strip_prefix("\u{feff}") else file
  name.lower_ascii().ends_with(".gpx") or (text.trim().starts_with("<") and text.contains("<gpx"))
}

pub fn read(file: [u8]) -> Gpx fails Fault {
  text = gpx_encoding.decode(file) else fail Fault.broken("its text can’t be read")
  var reader = Reader(text)
  read_document(edit reader) catch Malformed(fault) {
    fail Fault.broken("{fault.why}, on line {fault.line}")
  }
}

fn read_document(edit reader: Reader) -> Gpx {
  if not reader.next_child(0) or not reader.is_named("gpx") { fail Fault.broken("it isn’t GPX") }
  var tracks = List<List<Fix>>(), routes = List<List<Fix>>(), waypoints = List<Waypoint>()
  while reader.next_child(1) {
    if reader.is_named("trk") {
      tracks.push(read_track(edit reader))
    } else if reader.is_named("rte") {
      routes.push(read_points(edit reader, "rtept"))
    } else if reader.is_named("wpt") {
      (fix, name) = read_point(edit reader)
      if not name.is_empty() {
        waypoints.push(Waypoint { name, at: fix.at, height: fix.height })
      }
    }
  }

  if reader.next_child(0) { fail Fault.broken("there’s more after its end") }

  tracks.retain(track => not track.is_empty())
  routes.retain(route => not route.is_empty())
  Gpx { tracks: if tracks.is_empty() { routes } else { tracks }, waypoints }
}

fn read_track(edit reader: Reader) -> List<Fix> {
  var fixes = List<Fix>()
  depth = reader.depth()
  while reader.next_child(depth) {
    if reader.is_named("trkseg") { fixes.append(read_points(edit reader, "trkpt")) }
  }

  fixes
}

fn read_points(edit reader: Reader, tag: Str) -> List<Fix> {
  var fixes = List<Fix>()
  depth = reader.depth()
  while reader.next_child(depth) {
    if reader.is_named(tag) { fixes.push(read_point(edit reader).0) }
  }

  fixes
}

// Returns its name too.
fn read_point(edit reader: Reader) -> (Fix, Text) {
  at = position(reader.attribute("lat") else "", reader.attribute("lon") else "")
  var fix = Fix { at, height: none, time: none }, name = ""
  depth = reader.depth()
  while reader.next_child(depth) {
    if reader.is_named("ele") {
      fix.height = number(reader.inner_text(), -500.0, 9000.0)
    } else if reader.is_named("time") {
      fix.time = moment(reader.inner_text().trim())
    } else if reader.is_named("name") {
      name = reader.inner_text().words().list().join(" ")
    }
  }

  (fix, name)
}

fn position(latitude: Str, longitude: Str) -> Position {
  (some(north), some(east)) = (number(latitude, -90.0, 90.0), number(longitude, -180.0, 180.0))
    else fail Fault.impossible_position(latitude, longitude)
  Position { latitude: north, longitude: east }
}

fn number(text: Str, least: F64, most: F64) -> F64? {
  value = try text.trim().to_float()
  if least <= value <= most { value } else { none }
}

// GPX's times are in UTC unless they say otherwise.
fn moment(text: Str) -> Moment? {
  time = try zone.parse_iso8601(text)
  time.moment() else time.local_time().date.at(time.local_time().time)
}
