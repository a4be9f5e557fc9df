// GPX tracks and files for the other tests to use.
import time
import ./globe { Position }
import ./gpx { Fix, Waypoint }

pub fn fix(latitude: F64, longitude: F64, height: F64? = none) -> Fix {
  Fix { at: Position { latitude, longitude }, height, time: none }
}

// A point that's some meters east and north of where Ridge starts.
pub fn fix_at(east: F64, north: F64, height: F64? = none) -> Fix {
  fix(28.0 + north / 111_195.08, 84.0 + east / 98_179.43, height: height)
}

// This is the ticket's Ridge.gpx.
pub fn ridge(longitude: F64 = 84.0) -> List<Fix> {
  List.filled_by(101, i => {
    fix(28.0 + F64(i) / 1000.0, longitude, height: F64(min(1000 + 20 * i, 2500 - 10 * i)))
  })
}

pub fn timed(fixes: [Fix], from: Str, apart: Duration = 1m) -> List<Fix> {
  start = time.parse(from) else panic("that's a time")
  List.filled_by(fixes.size, i => Fix { ..fixes[i], time: start + apart * i })
}

pub fn waypoint(name: Str, at: Fix) -> Waypoint { Waypoint { name, at: at.at, height: at.height } }
