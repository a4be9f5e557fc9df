import random
import ./route_fixtures { keep_together }

// On this map, a pixel is 25 m.
const place_radius = 8.0

fn marks(line: [Vector], meters_per_pixel: F64 = 25.0) -> List<Mark> {
  along = curve.lengths_along(line)
  List.filled_by(line.size, i => {
    Mark { at: line[i], walked: (along[i] * meters_per_pixel * 100.0).to_int_clamped() }
  })
}

fn line_of(leg: [Vector], traced: Traced) -> List<Vector> {
  points = [Point.near(leg[0])] + traced.bends + [Point.near(leg[leg.size - 1])]
  curve.smooth(points.map(Point.vector))
}

fn follows(leg: [Vector], limit: F64) -> Bool {
  keep_together(leg, line_of(leg, trace([marks(leg)], place_radius)[0]), limit)
}

// On a coarse grid, a track often comes back to a corner, or along a side.
data Corner { column: Int, row: Int } where 0 <= column <= 3 and 0 <= row <= 2
type Corners = List<Corner> where 2 <= it.size <= 6

// Each corner is up to a pixel off the grid.
fn follows_sides(corners: [(Int, Int)], seed: Int) -> Bool {
  var rng = random.new(seed)
  sparse = corners.map(((column, row)) => {
    vec2(F64(100 + column * 150) + rng.float(), F64(100 + row * 70) + rng.float())
  })

  dense = curve.divide(sparse, curve.length(sparse).to_int_clamped(1))
  follows(sparse, 8.0) and follows([sparse[0]] + dense + [sparse[sparse.size - 1]], 8.0)
}

test "the line is within 8 pixels of straight sides, with gaps or without" (
  corners: Corners,
  seed: u16,
) {
  expect follows_sides(corners.map(it => (it.column, it.row)), seed)
}

test "rounding to pixels neither swings a hairpin wide nor moves a corner" {
  expect follows_sides([(0, 0), (1, 0), (0, 0), (1, 0)], each(0..20))
  expect follows_sides([(2, 1), (2, 0), (0, 2)], 128)
}

test "the line is within 18 pixels of a track that wanders" (seed: u16) {
  var rng = random.new(seed), leg: List<Vector> = [vec2(640.0, 285.0)], heading = 0.0
  for i in 0..220 {
    heading += (rng.float() - 0.5) * 0.9
    leg.push(leg[i] + vec2(heading.cos(), heading.sin()))
  }

  expect follows(leg, 18.0)
}

test "switchbacks that are too small to see get their share of the distance" {
  zigzag = List.filled_by(200, i => vec2(100.0 + F64(i), 299.0 + F64(i % 2) * 2.83))
  Traced { bends, paces } = copy trace([marks(zigzag + [vec2(500.0, 300.0)])], place_radius)[0]
  (first, whole) = (paces[..paces.size / 2].sum(it => F64(it)), paces.sum(it => F64(it)))
  expect bends.is_empty() and (first / whole).is_near(0.75, 0.01)
}

fn scattered(count: Int, radius: F64) -> List<Vector> {
  var rng = random.new(1)
  List.filled_by(count, _ => {
    turn = rng.float() * 6.283
    vec2(640.0, 285.0) + vec2(turn.cos(), turn.sin()) * (radius * rng.float().sqrt())
  })
}

test "a recorder that's left on makes no knot, however large the map's scale" {
  meters_per_pixel = each(25.0, 8.0, 2.0)
  way = List.filled_by(100, i => vec2(140.0 + F64(i) * 10.0, 285.0))
  leg = way[..50] + scattered(3000, 80.0 / meters_per_pixel) + way[50..]
  traced = trace([marks(leg, meters_per_pixel: meters_per_pixel)], 200.0 / meters_per_pixel)[0]
  expect curve.length(line_of(leg, traced)) < 990.0 + 160.0 / meters_per_pixel
}

test "of 300 laps, the line has at least 24 but not half, and then the way on from them" {
  laps = List.filled_by(30_000, i => {
    turn = F64(i) * 0.0628
    vec2(640.0, 285.0) + vec2(turn.cos(), turn.sin()) * 50.0
  })

  leg = laps + [vec2(900.0, 100.0), vec2(1100.0, 400.0)]
  line = line_of(leg, trace([marks(leg)], place_radius)[0])
  expect 24.0 < curve.length(line) / 314.0 < 150.0
  expect (laps[..100] + leg[30_000..]).all(at => curve.distance_to_line(at, line) < 8.0)
}

test "the worst tangle gets a line that can be edited" {
  set_time_limit(2m)
  leg = scattered(20_000, each(20.0, 220.0))
  bends = copy trace([marks(leg)], place_radius)[0].bends
  expect 10 < bends.size <= 2000
    and bends.count(at => at.distance(Point { x: 656, y: 272 }) < 16.0) <= 200
}

test "a day of carrying loads to and fro keeps every pass, however many other days there are" {
  loads = List.filled_by(2001, i => vec2(640.0, 100.0 + F64((i % 400 - 200).abs())))
  others =
    List.filled_by(50, i => marks([vec2(100.0 + F64(i), 400.0), vec2(101.0 + F64(i), 400.0)]))
  expect keep_together(loads, line_of(loads, trace([marks(loads)] + others, place_radius)[0]), 8.0)
}
