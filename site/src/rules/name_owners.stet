// How a viewer tells whose name a box is: by its line, or else by the stop that it's nearest.
import ./name_obstacles { stop_clearance }
import ./name_promises { is_far_enough_for_a_line, is_inside_map, is_plainly_its_own }
import ./placement { Rect }
import ./route { Route }
import ./stage { Point }

const shortest_line = 14.0

// A label with no line is this much nearer its own stop than any other.
const least_lead = 3.0

// Whether a name here could be taken for another place's, even one that has no name.
pub fn is_mistakable(box: Rect, own: Point, route: Route) -> Bool {
  claim if is_inside_map(box) { result != is_plainly_its_own(box, own, route) }

  if has_line(box, own) { return false }
  least = distance(box, own) + least_lead
  not route.stops.all(other => other.at == own or least <= distance(box, other.at))
}

// Whether a name has a line to its stop.
pub fn has_line(box: Rect, stop: Point) -> Bool {
  claim if is_inside_map(box) { result == is_far_enough_for_a_line(box, stop) }

  distance(box, stop) >= stop_clearance + shortest_line
}

pub fn nearest_point(box: Rect, to: Point) -> (Int, Int) {
  (to.x.clamp(box.left, box.right), to.y.clamp(box.top, box.bottom))
}

fn distance(box: Rect, to: Point) -> F64 {
  claim if is_inside_map(box) { identical(result, name_promises.distance(box, to)) }

  (x, y) = nearest_point(box, to)
  F64((x - to.x) * (x - to.x) + (y - to.y) * (y - to.y)).sqrt()
}
