// What a click or a stroke on the map adds to a route.
import ./curve
import ./route { Route }
import ./stage { Point, Vector }
import ./strokes

// A stroke that ends this near a stop ends on it, and no two bends are closer than this.
pub const reach = 14.0

// The stop that's within reach, or else the point itself.
pub fn snap(route: Route, point: Point) -> Point {
  nearest = route.stops.min_by(stop => stop.at.distance(point)) else return point
  if nearest.at.distance(point) <= reach { nearest.at } else { point }
}

// Adds a leg that follows the stroke, and a stop at its end. A click is a stroke of one point.
pub fn draw(edit route: Route, stroke: [Point]) {
  if route.stops.is_empty() { route.extend([], stroke.first() else return) }
  from = route.stops[route.stops.size - 1].at
  to = snap(route, stroke.last() else return)
  is_click = stroke.all(point => point.distance(stroke[0]) <= reach)
  if is_click and to == from { return }
  if is_click { return walk_to(edit route, from, to) }
  way = bends(from, stroke, to)
  if to != from or not way.is_empty() { route.extend(way, to) }
}

// If a leg already joins the two stops, a click walks it again.
fn walk_to(edit route: Route, from: Point, to: Point) {
  for i in 1..route.stops.size {
    ends = (route.stops[i - 1].at, route.stops[i].at)
    if ends == (from, to) { return route.retrace(i) }
    if ends == (to, from) { return route.retrace(i, is_backward: true) }
  }

  route.extend([], to)
}

fn bends(from: Point, stroke: [Point], to: Point) -> List<Point> {
  strokes.bends(([from] + stroke + [to]).map(Point.vector), reach).map(Point.near)
}

// Something on the map to take hold of. A `gap` is midway between two points, where a bend can go.
pub type Role = stop(index: Int) | bend | gap(ends: (Point, Point))
pub data Handle { at: Point, role: Role }

// Where handles coincide there's only one, and a stop comes before a bend, and that before a gap.
pub fn handles(route: Route) -> List<Handle> {
  var all = List.filled_by(route.stops.size, i => Handle { at: route.stops[i].at, role: :stop(i) })
  for stop in route.stops { all += stop.bends.map(at => Handle { at, role: :bend }) }
  for to in 1..route.stops.size { all += gaps(route.leg_points(to)) }

  var seen = Set<Point>(), distinct = List<Handle>()
  for handle in all {
    if not seen.has(handle.at) { distinct.push(handle) }
    seen.add(handle.at)
  }

  distinct
}

fn gaps(leg: [Point]) -> List<Handle> {
  corners = leg.map(Point.vector)
  var found = List<Handle>()
  for span in 0..leg.size - 1 {
    if leg[span].distance(leg[span + 1]) < 3.0 * reach { continue }
    at = Point.near(curve.point_on_span(corners, span, 0.5))
    found.push(Handle { at, role: :gap((leg[span], leg[span + 1])) })
  }

  found
}

// The handle that's `way` places on from a point, in the order that they're first walked past.
pub fn handle_after(route: Route, at: Point?, way: Int) -> Handle? {
  line = route.stops.flat_map(stop => stop.bends + [stop.at])
  all = handles(route).sorted_by(handle => place_along(line, handle))
  if all.is_empty() { return none }
  current = all.find_where(handle => handle.at == at) else if way > 0 { -1 } else { 0 }
  all[(current + way).floor_mod(all.size)]
}

// A gap comes just before the point that it leads to.
fn place_along(line: [Point], handle: Handle) -> Int {
  for i, point in line {
    if i > 0 and handle.role == :gap((line[i - 1], point)) { return 2 * i - 1 }
    if point == handle.at { return 2 * i }
  }

  panic("every handle is on the route")
}

pub fn handle_near(route: Route, at: Vector, within: F64) -> Handle? {
  all = handles(route)
  nearest = try all.min_by(handle => (handle.at.vector() - at).length())
  if (nearest.at.vector() - at).length() <= within { nearest } else { none }
}

// Nothing moves if there's a stop in the way.
pub fn move_handle(edit route: Route, handle: Handle, to: Point) {
  if route.stop_at(to) is not none { return }
  if handle.role is :gap(ends) { route.add_bend(ends, to) } else { route.move_point(handle.at, to) }
}

const longest_hop = 4

// Where an arrow key takes a stop or a bend. It steps over any other that's in the way.
pub fn nudged(route: Route, from: Point, by: Vector) -> Point? {
  // Points that coincide move as one, so the next nudge would carry off whatever it had landed on.
  claim if result is some(to) {
    every stop in route.stops { stop.at != to and not stop.bends.has(to) }
  }

  for steps in 1..=longest_hop {
    to = Point.near(from.vector() + by * F64(steps))
    if not route.has_point(to) { return to }
  }

  none
}
