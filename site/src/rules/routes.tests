// Routes for the other tests to use.
import ./route { Day, Height, Kind, Place, Priority, Route }
import ./stage { Point }

pub fn point(x: Int, y: Int) -> Point { Point { x, y } }

// A straight leg from each point to the next. The stops have the names and days that new ones get.
pub fn route_through(points: [(Int, Int)]) -> Route {
  var route = Route()
  for (x, y) in points { route.extend([], point(x, y)) }
  route
}

// A coarse grid makes generated routes cross and retrace themselves often.
pub data Cell { column: Int, row: Int } where 0 <= column <= 5 and 0 <= row <= 3

fn Cell.point(self) -> Point { point(32 + @column * 70, 32 + @row * 45) }

pub type Bends = List<Cell> where it.size <= 3
pub type Edits = List<Edit> where it.size <= 24

pub type Edit =
  | extend(Bends, Cell)
  | walk_back
  | describe(Cell, Height, Kind, Priority)
  | set_day(u8, Day)
  | remove_stop(u8)
  | move_point(Cell, Cell)
  | add_bend(Cell, Cell, Cell)
  | remove_bend(Cell)
  | stop_at_bend(Cell)

// The route that these edits leave, starting from one with two legs.
pub fn route_after(edits: [Edit]) -> Route {
  var route = route_through([(32, 32), (172, 77), (312, 167)])
  for change in edits {
    count = route.stops.size
    match change {
      :extend(bends, to) => route.extend(bends.map(Cell.point), to.point())
      :walk_back => route.walk_back()
      :describe(cell, height, kind, priority) =>
        route.describe(cell.point(), Place { name: "At {height} m", height, kind, priority })
      :set_day(index, day) => if count > 0 { route.set_day(Int(index) % count, day) }
      :remove_stop(index) => if count > 0 { route.remove_stop(Int(index) % count) }
      :move_point(from, to) => route.move_point(from.point(), to.point())
      :add_bend(a, b, bend) => route.add_bend((a.point(), b.point()), bend.point())
      :remove_bend(cell) => route.remove_bend(cell.point())
      :stop_at_bend(cell) => route.stop_at_bend(cell.point())
    }
  }

  route
}
