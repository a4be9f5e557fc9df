import ./gpx
import ./stage { Point }
import ./track { Track }
import ./gpx_fixtures { fix, ridge }

fn laid_out(fixes: [gpx.Fix]) -> (Int, List<Vector>)? {
  positions = Track([fixes.list()]).points.map(point => point.at)
  projection = try Projection.fitting(positions)
  (projection.map_width, positions.map(at => projection.on_map(at)))
}

fn ends(fixes: [gpx.Fix]) -> (Int, Point, Point)? {
  (width, line) = try laid_out(fixes)
  (width, Point.near(line[0]), Point.near(line[line.size - 1]))
}

test "a track is centered with north up, even across the date line" {
  expect ends(ridge()) == some((32, Point { x: 640, y: 507 }, Point { x: 640, y: 63 }))
  across = some((13, Point { x: 93, y: 285 }, Point { x: 1187, y: 285 }))
  expect ends([fix(0.0, 179.95), fix(0.0, -179.95)]) == across
  expect ends([fix(60.0, 10.0), fix(60.0, 10.2)]) == across
}

test "the widest map is 5,000 km" {
  expect ends([fix(0.0, 0.0), fix(0.0, 40.75)])?.0 == 5000
  expect ends([fix(0.0, 0.0), fix(0.0, 40.76)]) is none
}

fn is_clear(line: [Vector], zoom: F64) -> Bool {
  line.all(at => (at.x - 640.0).abs() * zoom <= 580.001 and (at.y - 285.0).abs() * zoom <= 225.001)
}

test "the map is the smallest that keeps 60 pixels clear" (
  north: i8,
  east: i8,
  way: List<(i8, i8)>,
) {
  start = fix(F64(north) * 0.6, F64(east) * 1.4)
  rest = way.map(((up, right)) => {
    fix(start.at.latitude + F64(up) / 500.0, start.at.longitude + F64(right) / 200.0)
  })

  (width, line) = laid_out([start] + rest) else panic("it's small")
  expect is_clear(line, 1.0) and (width == 1 or not is_clear(line, F64(width) / F64(width - 1)))
}
