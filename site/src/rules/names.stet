// Works out where and when each place's name could appear, and what it has to keep clear of.
import math { tau }
import vectors { vec2 }
import ./lettering { label_height, label_width }
import ./motion { Motion }
import ./placement { Choice, Label, Rect, Request, Spot }
import ./route { Route }
import ./stage { Vector, map_height, stage_width }
import ./timeline { frames_per_second, last_frame, total_frames }
import ./trail { units_per_step }

// These are from the middle of the line, and of a stop's symbol. The marker fits inside both.
const trail_clearance = 9.0
const stop_clearance = 12.0

// How far a label may be from its stop. Any but the nearest gets a line to it.
pub const gaps = [19.0, 34.0, 54.0]
const directions = 16

pub const scale_bar = Rect { left: 16, top: map_height - 28, right: 236, bottom: map_height }
const map_edge = 6

// A name has faded in by the time that the marker arrives, and is then left long enough to read.
const fade_frames = 8
const reading_frames = frames_per_second * 3 / 2

// In order of dislike: a longer line, lying over the trail that's been walked, and a later visit.
const cost_of_gap = 20
const cost_of_covering = 100
const cost_of_waiting = 200

// A label for each place that has a name, in the order that they're first reached.
pub fn labels(route: Route, motion: Motion) -> List<Label> {
  trail = trail_ahead(motion)
  var requests = List<Request>()
  for i, stop in route.stops {
    if route.stop_at(stop.at) == i and not stop.place.name.is_blank() {
      requests.push(request(route, motion, i, trail))
    }
  }

  symbols = route.stops.map(stop => around(stop.at.vector(), stop.at.vector(), stop_clearance))
  fixed = (symbols + [scale_bar]).map(box => Spot { box, from: 0, until: total_frames })
  placement.place(requests, trail + fixed).sorted_by(label => label.request.stop)
}

// Each step of the trail is an obstacle until the marker has left it behind.
fn trail_ahead(motion: Motion) -> List<Spot> {
  points = motion.trail.points
  var spots = List<Spot>(), frame = 0
  for end in 1..points.size {
    while frame < last_frame and motion.position(frame) <= end * units_per_step { frame += 1 }
    box = around(points[end - 1], points[end], trail_clearance)
    spots.push(Spot { box, from: 0, until: frame + 1 })
  }

  spots
}

fn around(a: Vector, b: Vector, clearance: F64) -> Rect {
  Rect {
    left: (min(a.x, b.x) - clearance).floor().to_int_clamped(),
    top: (min(a.y, b.y) - clearance).floor().to_int_clamped(),
    right: (max(a.x, b.x) + clearance).ceil().to_int_clamped(),
    bottom: (max(a.y, b.y) + clearance).ceil().to_int_clamped(),
  }
}

// A place that has no room on the first visit gets another chance on each later one.
fn request(route: Route, motion: Motion, first_visit: Int, trail: [Spot]) -> Request {
  stop = route.stops[first_visit]
  boxes = boxes_near(stop.at.vector(), label_width(stop.place)).map(((box, cost)) => {
    (box, cost + if trail.any(step => step.box.overlaps(box)) { cost_of_covering } else { 0 })
  })

  var choices = List<Choice>()
  for visit in first_visit..route.stops.size {
    if route.stops[visit].at != stop.at { continue }
    arrival = motion.pause_start(visit)
    from = max(arrival - fade_frames, 0)
    until = min(max(motion.pause_end(visit), arrival + reading_frames) + fade_frames, total_frames)
    for (box, cost) in boxes {
      delay = (visit - first_visit) * cost_of_waiting
      choices.push(Choice { spot: Spot { box, from, until }, cost: cost + delay })
    }
  }

  Request { stop: first_visit, rank: stop.place.priority.rank, choices }
}

// The boxes round a stop that are on the map, each with its cost.
fn boxes_near(stop: Vector, width: Int) -> List<(Rect, Int)> {
  var boxes = List<(Rect, Int)>()
  for ring, gap in gaps {
    for turn in 0..directions {
      box = box_toward(stop, F64(turn) / F64(directions) * tau, gap, width)
      if is_on_map(box) {
        boxes.push((box, ring * cost_of_gap + cost_of_direction(turn)))
      }
    }
  }

  boxes
}

// Turns are counted clockwise from the right. A name reads best straight beside or above its stop.
table cost_of_direction(turn: Int) -> Int {
  0                  => 0
  12                 => 1
  8                  => 2
  4                  => 3
  2 or 6 or 10 or 14 => 5
  else               => 7
}

fn box_toward(stop: Vector, angle: F64, gap: F64, width: Int) -> Rect {
  direction = vec2(angle.cos(), angle.sin())
  half = vec2(F64(width), F64(label_height)) * 0.5

  // The box touches the circle of this gap with the point of its edge that faces the stop.
  middle = stop + direction * gap + half.times(direction * (1.0 / direction.max_abs_component()))
  corner = (middle - half).map(F64.round)
  (left, top) = (corner.x.to_int_clamped(), corner.y.to_int_clamped())
  Rect { left, top, right: left + width, bottom: top + label_height }
}

fn is_on_map(box: Rect) -> Bool {
  box.left >= map_edge
    and box.right <= stage_width - map_edge
    and box.top >= map_edge
    and box.bottom <= map_height - map_edge
}

// From 0 to 1. A name that's there at either end of the film doesn't fade there.
pub fn opacity(spot: Spot, frame: Int) -> F64 {
  if not spot.has_frame(frame) { return 0.0 }
  since = if spot.from == 0 { fade_frames } else { frame - spot.from + 1 }
  left = if spot.until == total_frames { fade_frames } else { spot.until - frame }
  F64(min(min(since, left), fade_frames)) / F64(fade_frames)
}
