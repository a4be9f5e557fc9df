// What a finished film promises about its names. These are the words of its claims, and never run.
// Their numbers are written out, so that a slip in one of the code's constants is caught.
import ./motion { Motion }
import ./placement { Label, Rect, Spot }
import ./route { Priority, Route }
import ./stage { Point, Vector }
import ./timeline { Frame }
import ./trail { units_per_step }

// Each place that has a name has just one label, however often it's visited, and no other has any.
pub spec fn is_one_for_each_name(labels: [Label], route: Route) -> Bool {
  stops = route.stops
  are_named = every label in labels {
    0 <= label.request.stop < stops.size and not stops[label.request.stop].place.name.is_blank()
  }

  are_named
    and (every stop in stops {
      stop.place.name.is_blank() or any label in labels { stops[label.request.stop].at == stop.at }
    })
    and every i in 0..labels.size {
      every j in 0..labels.size {
        i == j or stops[labels[i].request.stop].at != stops[labels[j].request.stop].at
      }
    }
}

// A name that has a spot is there for the whole of a pause at its place.
pub spec fn is_there_for_a_pause(spot: Spot, stop: Int, route: Route, motion: Motion) -> Bool {
  any visit in 0..motion.trail.marks.size {
    route.stops.get(visit)?.at == route.stops.get(stop)?.at
      and spot.from <= motion.pause_start(visit)
      and motion.pause_end(visit) <= spot.until
  }
}

pub spec fn is_inside_map(box: Rect) -> Bool {
  0 <= box.left < box.right <= 1280 and 0 <= box.top < box.bottom <= 570
}

// Whether a box on the map comes within `gap` of the rectangle that holds the line from a to b.
pub spec fn comes_within(box: Rect, gap: F64, a: Vector, b: Vector) -> Bool {
  is_inside_map(box)
    and F64(box.left) < max(a.x, b.x) + gap
    and min(a.x, b.x) - gap < F64(box.right)
    and F64(box.top) < max(a.y, b.y) + gap
    and min(a.y, b.y) - gap < F64(box.bottom)
}

pub spec fn is_off_the_stops(box: Rect, route: Route) -> Bool {
  every stop in route.stops {
    not comes_within(box, 12.0, stop.at.vector(), stop.at.vector())
  }
}

// A name has a line to its own stop, or else it's at least 3 pixels nearer that than any other.
pub spec fn is_plainly_its_own(box: Rect, own: Point, route: Route) -> Bool {
  if not is_inside_map(box) { return false }
  is_far_enough_for_a_line(box, own) or every other in route.stops {
    other.at == own or distance(box, own) + 3.0 <= distance(box, other.at)
  }
}

// A line begins 12 pixels from the middle of its stop, and is at least 14 long.
pub spec fn is_far_enough_for_a_line(box: Rect, stop: Point) -> Bool {
  distance(box, stop) >= 12.0 + 14.0
}

// From a box to the middle of a stop.
pub spec fn distance(box: Rect, stop: Point) -> F64 { F64(squared_distance(box, stop)).sqrt() }

pub spec fn squared_distance(box: Rect, stop: Point) -> Int {
  claim if is_inside_map(box) { 0 <= result < 4_000_000 }

  across = max(max(box.left - stop.x, stop.x - box.right), 0)
  down = max(max(box.top - stop.y, stop.y - box.bottom), 0)
  across * across + down * down
}

pub proof fn squares_keep_order(box: Rect, near: Point, far: Point) {
  require is_inside_map(box)
  claim if distance(box, near) + 3.0 <= distance(box, far) {
    squared_distance(box, near) < squared_distance(box, far)
  }
}

// In each of its frames, a spot is clear of every step that the marker has yet to finish.
pub spec fn is_off_the_trail_ahead(spot: Spot, motion: Motion) -> Bool {
  points = motion.trail.points
  every end in 1..points.size {
    every frame in spot.from..spot.until {
      is_past(motion, frame, end) or not comes_within(spot.box, 9.0, points[end - 1], points[end])
    }
  }
}

pub spec fn is_past(motion: Motion, frame: Frame, point: Int) -> Bool {
  if motion.position(frame) returns position { position > point * units_per_step }
}

pub spec fn are_apart(labels: [Label]) -> Bool {
  every a in labels {
    every b in labels {
      if a.request.stop != b.request.stop and a.spot is some(one) and b.spot is some(other) {
        not one.clashes(other)
      }
    }
  }
}

pub spec fn is_at_least(a: Priority, b: Priority) -> Bool { a == b or a == :high or b == :low }

// A name goes without, or leaves early, only for an obstacle or a name of at least its priority.
pub spec fn gives_way_fairly(
  label: Label,
  labels: [Label],
  route: Route,
  obstacles: [Spot],
) -> Bool {
  stop = label.request.stop
  spot = label.spot else return every choice in label.request.choices {
    is_taken(choice.spot, stop, labels, route, obstacles)
  }

  spot.until == 1200
    or is_taken(Spot { ..spot, until: spot.until + 1 }, stop, labels, route, obstacles)
}

pub spec fn is_taken(
  spot: Spot,
  stop: Int,
  labels: [Label],
  route: Route,
  obstacles: [Spot],
) -> Bool {
  (any obstacle in obstacles { spot.clashes(obstacle) }) or any rival in labels {
    may_displace(rival.request.stop, stop, route)
      and rival.spot is some(other)
      and spot.clashes(other)
  }
}

pub spec fn may_displace(rival: Int, stop: Int, route: Route) -> Bool {
  rival != stop
    and route.stops.get(rival) is some(winner)
    and route.stops.get(stop) is some(loser)
    and is_at_least(winner.place.priority, loser.place.priority)
}
