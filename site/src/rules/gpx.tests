import time

const sample = """
  <?xml version="1.0" encoding="UTF-8"?>
  <!-- <trkpt lat="1" lon="1"/> -->
  <gpx version="1.1" xmlns="http://www.topografix.com/GPX/1/1" xmlns:x="urn:x">
    <metadata><name>Not a waypoint</name><time>2020-01-01T00:00:00Z</time></metadata>
    <wpt lat="28.05" lon="84.001"><ele>2100.5</ele><name> Tea &amp;
      <![CDATA[<Gjøa>]]> </name><link href="x"><name>Nor this</name></link></wpt>
    <wpt lat="28.06" lon="84"><name> </name></wpt>
    <rte><rtept lat="5" lon="6"/></rte>
    <trk><name>Empty</name><trkseg/></trk>
    <trk>
      <trkseg><trkpt lon=' -84 ' lat='+28.0'><ele>9000.1</ele><time>2026-05-01T08:45:00.5+05:45</time>
        <extensions><x:ele>7</x:ele></extensions></trkpt></trkseg>
      <trkseg><trkpt lat="-90" lon="180"><ele> -500 </ele><time>2026-05-01T03:01:00</time></trkpt>
        <trkpt lat="0" lon="0"><ele>NaN</ele><time>noon</time></trkpt></trkseg>
    </trk>
  </gpx>
  """

fn at(latitude: F64, longitude: F64) -> Position { Position { latitude, longitude } }

test "a file's tracks and named waypoints are read, and nothing else" {
  track = [
    Fix { at: at(28.0, -84.0), height: none, time: time.parse("2026-05-01T03:00:00.5Z") },
    Fix { at: at(-90.0, 180.0), height: -500.0, time: time.parse("2026-05-01T03:01:00Z") },
    Fix { at: at(0.0, 0.0), height: none, time: none },
  ]

  waypoint = Waypoint { name: "Tea & <Gjøa>", at: at(28.05, 84.001), height: 2100.5 }
  expect read(sample) == Gpx { tracks: [track], waypoints: [waypoint] }
}

test "routes stand in for tracks that have no points" {
  found = read(sample.replace("trkpt", "other"))
  expect found.tracks == [[Fix { at: at(5.0, 6.0), height: none, time: none }]]
}

test "a file may be in Latin-1 or UTF-16, or have a byte order mark" {
  var little = List<u8>(), big = List<u8>()
  for unit in "\u{feff}{sample}".to_utf16() {
    little.put_le16(unit)
    big.put_be16(unit)
  }

  latin = sample.replace("UTF-8", "ISO-8859-1").bytes.replace("ø", [0xf8])
  for file in [little, big, latin, concat(["\u{feff}", sample])] {
    expect read(file) == read(sample)
  }

  expect read(sample.bytes.replace("ø", [0xf8])) fails Fault.broken(_)
}

test "a file that's cut off anywhere is broken" {
  expect read(sample.bytes[..each(0..sample.size)]) fails Fault.broken(_)
}

test "so is one with more after its end, and one that isn't GPX" {
  expect read(each("{sample}<gpx/>", "<kml></kml>", `{}`)) fails Fault.broken(_)
}

test "a position is refused unless it's on the Earth, even an unused one" {
  (from, to) = each(
    (`lat="0"`, `lat="95"`),
    (`lon="0"`, `lon="-180.1"`),
    (`lat="0"`, ""),
    (`lat="5"`, `lat="NaN"`),
    (`lat="28.06"`, `lat="28,06"`),
  )

  expect read(sample.replace(from, to)) fails Fault.impossible_position(_, _)
}

test "a file is taken for GPX by its name or by what's in it" {
  expect is_gpx("Day 1.GPX", "") and is_gpx("Day 1.gpx.xml", "\u{feff}{sample}")
  expect not is_gpx("Day 1.json", `{"id": "", "title": "<gpx"}`)
}
