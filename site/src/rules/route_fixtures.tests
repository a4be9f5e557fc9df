// Routes for the other tests to use, and ways to measure their trails.
import ./curve
import ./recording { Recording, Step, level_near, nearest_height }
import ./route { Day, Height, Kind, Place, Priority, Route }
import ./stage { Point, Vector }
import ./trail { Trail }

pub fn point(x: Int, y: Int) -> Point { Point { x, y } }

// A straight leg from each point to the next. The stops have the names and days that new ones get.
pub fn route_through(points: [(Int, Int)]) -> Route {
  var route = Route()
  for (x, y) in points { route.extend([], point(x, y)) }
  route
}

// Trailhead, Lodge and Top, on these days. Its legs of 300 and 600 pixels each climb 1,000 m.
pub fn lodge_route(days: [Day]) -> Route {
  var route = route_through([(200, 300), (500, 300), (1100, 300)])
  route.describe(point(500, 300), Place { name: "Lodge", height: 3000 })
  route.describe(point(1100, 300), Place { name: "Top", height: 4000 })
  for i, day in days { route.set_day(i, day) }
  route
}

// With ten pixels to a kilometer, this climbs for 30 km on day 1, and drops for 10 on day 2.
pub fn over_a_hill() -> Route {
  var route = route_through([(100, 200), (400, 200), (400, 300)])
  route.describe(point(400, 200), Place { name: "Top", height: 3000 })
  route.describe(point(400, 300), Place { name: " ", height: 2600 })
  route
}

// A coarse grid makes generated routes cross and retrace themselves often.
pub data Cell { column: Int, row: Int } where 0 <= column <= 5 and 0 <= row <= 3

fn Cell.point(self) -> Point { point(32 + @column * 70, 32 + @row * 45) }

pub type Bends = List<Cell> where it.size <= 3
pub type Edits = List<Edit> where it.size <= 24

pub type Edit =
  | extend(Bends, Cell)
  | walk_back
  | describe(Cell, Height, Kind, Priority)
  | set_day(u8, Day)
  | remove_stop(u8)
  | move_point(Cell, Cell)
  | add_bend(Cell, Cell, Cell)
  | remove_bend(Cell)
  | stop_at_bend(Cell)

// The route that these edits leave, starting from one with two legs.
pub fn route_after(edits: [Edit]) -> Route {
  var route = route_through([(32, 32), (172, 77), (312, 167)])
  for change in edits {
    count = route.stops.size
    match change {
      :extend(bends, to) => route.extend(bends.map(Cell.point), to.point())
      :walk_back => route.walk_back()
      :describe(cell, height, kind, priority) =>
        route.describe(cell.point(), Place { name: "At {height} m", height, kind, priority })
      :set_day(index, day) => if count > 0 { route.set_day(Int(index) % count, day) }
      :remove_stop(index) => if count > 0 { route.remove_stop(Int(index) % count, 128) }
      :move_point(from, to) => route.move_point(from.point(), to.point())
      :add_bend(a, b, bend) => route.add_bend((a.point(), b.point()), bend.point())
      :remove_bend(cell) => route.remove_bend(cell.point())
      :stop_at_bend(cell) => route.stop_at_bend(cell.point())
    }
  }

  route
}

pub fn leg_line(trail: Trail, to: Int) -> List<Vector> {
  trail.points[trail.marks[to - 1]..trail.marks[to] + 1]
}

// Whether the line through a and b has c on one side and d on the other. A point that's right on it
// counts for one side, so that a crossing there isn't missed.
fn separates(a: Vector, b: Vector, c: Vector, d: Vector) -> Bool {
  ((b - a).cross(c - a) < 0.0) != ((b - a).cross(d - a) < 0.0)
}

pub fn crossings(trail: Trail, first: Int, second: Int) -> Int {
  crossings_of(leg_line(trail, first), leg_line(trail, second))
}

pub fn crossings_of(one: [Vector], other: [Vector]) -> Int {
  var count = 0
  for i in 1..one.size {
    for j in 1..other.size {
      (a, b, c, d) = (one[i - 1], one[i], other[j - 1], other[j])
      if not separates(a, b, c, d) or not separates(c, d, a, b) { continue }

      // Lanes close up to one point at a stop, which isn't a crossing.
      if a != c and a != d and b != c and b != d { count += 1 }
    }
  }

  count
}

// A recording with these heights, a kilometer apart.
pub fn recording_of(heights: [F64]) -> Recording {
  levels = heights.map(height => level_near(height * 100.0))
  Recording { start: levels[0], steps: levels[1..].map(level => Step { length: 100_000, level }) }
}

// Adds a recorded leg, and gives its two stops the track's heights.
pub fn record(edit route: Route, heights: [F64], to: Point, bends: [Point] = []) {
  (from, recording) = (copy route.stops[route.stops.size - 1].at, recording_of(heights))
  route.extend(bends, to, recording: Frozen.of(recording))
  set_height(edit route, from, nearest_height(recording.start))
  set_height(edit route, to, nearest_height(recording.end()))
}

pub fn set_height(edit route: Route, at: Point, height: Height) {
  stop = route.stop_at(at) else panic("there's a stop there")
  route.describe(at, Place { ..route.stops[stop].place, height })
}

// One recorded leg, from (100, 300) to (700, 300).
pub fn recorded_route(heights: [F64]) -> Route {
  var route = route_through([(100, 300)])
  record(edit route, heights, point(700, 300))
  route
}

fn in_steps(line: [Vector]) -> List<Vector> {
  steps = (curve.length(line) / 2.0).ceil().to_int_clamped(1)
  [line[0]] + curve.divide(line, steps) + [line[line.size - 1]]
}

// Whether two people could walk a line each, never stepping back, and never be `limit` apart.
pub fn keep_together(one: [Vector], other: [Vector], limit: F64) -> Bool {
  beside = in_steps(other)
  var can_reach = List.filled_by(beside.size, i => i == 0)
  for at in in_steps(one) {
    var could_reach_last = false
    for i in 0..beside.size {
      has_way = can_reach[i] or could_reach_last or (i > 0 and can_reach[i - 1])
      could_reach_last = can_reach[i]
      can_reach[i] = has_way and (beside[i] - at).length() < limit
    }
  }

  can_reach[beside.size - 1]
}
