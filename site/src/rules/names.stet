// Works out where and when each place's name could appear, and what it has to keep clear of.
import math { tau }
import vectors { vec2 }
import ./lettering { label_height, label_width }
import ./motion { Motion, never_goes_back }
import ./name_promises {
  are_apart, comes_within, gives_way_fairly, is_inside_map, is_off_the_stops,
  is_off_the_trail_ahead, is_one_for_each_name, is_past, is_plainly_its_own, is_there_for_a_pause,
  may_displace,
}
import ./placement { Choice, Label, Rect, Request, Spot }
import ./route { Route }
import ./stage { Point, Vector, map_height, stage_width }
import ./timeline { frames_per_second, last_frame, total_frames }
import ./trail { units_per_step }

// These are from the middle of the line, and of a stop's symbol. The marker fits inside both.
const trail_clearance = 9.0
const stop_clearance = 12.0

// How far a label may be from its stop. Any but the nearest has room for a line to it.
const gaps = [19.0, 34.0, 54.0]
const directions = 16
const shortest_line = 14.0

// A label with no line is this much nearer its own stop than any other.
const least_lead = 3.0

pub const scale_bar = Rect { left: 16, top: map_height - 28, right: 236, bottom: map_height }
const map_edge = 6

// A name has faded in by the time that the marker arrives, and is then left long enough to read.
const fade_frames = 8
const reading_frames = frames_per_second * 3 / 2

// In order of dislike: a longer line, lying over the trail that's been walked, and a later visit.
const cost_of_gap = 20
const cost_of_covering = 100
const cost_of_waiting = 200

// A label for each place that has a name, in the order that they're first reached.
pub fn labels(route: Route, motion: Motion) -> List<Label> {
  require motion.trail.marks.size == route.stops.size
  claim is_one_for_each_name(result, route)
  claim are_apart(result)
  claim every label in result {
    if label.spot is some(spot) {
      is_there_for_a_pause(spot, label.request.stop, route, motion) and is_inside_map(spot.box)
    }
  }

  claim every label in result {
    if label.spot is some(spot) {
      is_off_the_stops(spot.box, route) and is_off_the_trail_ahead(spot, motion)
    }
  }

  claim every label in result {
    if label.spot is some(spot) {
      is_plainly_its_own(spot.box, route.stops[label.request.stop].at, route)
    }
  }

  claim every label in result {
    gives_way_fairly(label, result, route, all_obstacles(route, motion))
  }

  trail = trail_ahead(motion)
  asked = requests_for(route, motion, trail)
  in_the_way = obstacles(route, trail)
  by_rank = placement.place(asked, in_the_way)
  spec placed = by_rank
  prove every label in placed { is_sound(label.request, route, motion) }
  prove every later in 0..placed.size {
    every earlier in 0..later { placed[earlier].request.stop != placed[later].request.stop }
  }

  prove every later in 0..placed.size {
    every earlier in 0..later {
      may_displace(placed[earlier].request.stop, placed[later].request.stop, route)
    }
  }

  in_order = by_rank.sorted_by(label => label.request.stop)
  prove every i in 0..placed.size { gives_way_fairly(placed[i], in_order, route, in_the_way) } by {
    is_fair_in_any_order(placed[i], placed[..i], in_order, route, in_the_way)
  }

  in_order
}

proof fn is_fair_in_any_order(
  label: Label,
  ahead: [Label],
  all: [Label],
  route: Route,
  in_the_way: [Spot],
) {
  require placement.is_fair(label, ahead, in_the_way)
  require every rival in ahead {
    all.has(rival) and may_displace(rival.request.stop, label.request.stop, route)
  }

  claim gives_way_fairly(label, all, route, in_the_way)
}

fn requests_for(route: Route, motion: Motion, trail: [Spot]) -> List<Request> {
  require motion.trail.marks.size == route.stops.size
  claim every asked in result { is_sound(asked, route, motion) }
  claim every i in 0..route.stops.size {
    if needs_label(route, i) {
      any asked in result { asked.stop == i }
    }
  }

  claim every later in 0..result.size {
    every earlier in 0..later { result[earlier].stop < result[later].stop }
  }

  var requests = List<Request>()
  for i in 0..route.stops.size {
    if needs_label(route, i) { requests.push(request(route, motion, i, trail)) }
  }

  requests
}

// A Route's type lets it name a place on only some of its visits.
fn needs_label(route: Route, stop: Int) -> Bool {
  route.first_named_visit(route.stops[stop].at) == stop
}

spec fn is_sound(asked: Request, route: Route, motion: Motion) -> Bool {
  0 <= asked.stop < route.stops.size
    and needs_label(route, asked.stop)
    and asked.rank == route.stops[asked.stop].place.priority.rank
    and every choice in asked.choices {
      is_inside_map(choice.spot.box)
        and is_plainly_its_own(choice.spot.box, route.stops[asked.stop].at, route)
        and is_there_for_a_pause(choice.spot, asked.stop, route, motion)
    }
}

// The trail ahead, the stops and the scale bar.
pub spec fn all_obstacles(route: Route, motion: Motion) -> [Spot] {
  obstacles(route, trail_ahead(motion))
}

fn obstacles(route: Route, trail: [Spot]) -> List<Spot> {
  claim result.size == trail.size + route.stops.size + 1
  claim every i in 0..trail.size { result[i] == trail[i] }
  claim every i in 0..route.stops.size {
    spot = result[trail.size + i]
    at = route.stops[i].at.vector()
    spot.from == 0 and spot.until == total_frames and fences(spot.box, 12.0, at, at)
  }

  symbols = route.stops.map(stop => around(stop.at.vector(), stop.at.vector(), stop_clearance))
  fixed = (symbols + [scale_bar]).map(box => Spot { box, from: 0, until: total_frames })
  trail + fixed
}

// Each step of the trail is an obstacle until the marker has left it behind.
fn trail_ahead(motion: Motion) -> List<Spot> {
  claim result.size == motion.trail.points.size - 1
  claim every end in 1..motion.trail.points.size { guards_step(result[end - 1], motion, end) }

  points = motion.trail.points
  var spots = List<Spot>(), frame = 0
  for end in 1..points.size {
    while frame < last_frame and motion.position(frame) <= end * units_per_step { frame += 1 }
    prove every later in frame + 1..total_frames { is_past(motion, later, end) } by {
      never_goes_back(motion, frame, later)
    }

    box = around(points[end - 1], points[end], trail_clearance)
    spots.push(Spot { box, from: 0, until: frame + 1 })
  }

  spots
}

spec fn guards_step(obstacle: Spot, motion: Motion, end: Int) -> Bool {
  points = motion.trail.points
  1 <= end < points.size
    and fences(obstacle.box, 9.0, points[end - 1], points[end])
    and obstacle.from == 0
    and every frame in obstacle.until..total_frames { is_past(motion, frame, end) }
}

// Whether no box can come within `gap` of a line without overlapping the fence.
spec fn fences(fence: Rect, gap: F64, a: Vector, b: Vector) -> Bool {
  every box: Rect {
    if comes_within(box, gap, a, b) { box.overlaps(fence) }
  }
}

fn around(a: Vector, b: Vector, clearance: F64) -> Rect {
  claim fences(result, clearance, a, b)

  Rect {
    left: pixel_below(min(a.x, b.x) - clearance),
    top: pixel_below(min(a.y, b.y) - clearance),
    right: pixel_above(max(a.x, b.x) + clearance),
    bottom: pixel_above(max(a.y, b.y) + clearance),
  }
}

fn pixel_below(edge: F64) -> Int {
  claim every pixel in 0..=stage_width {
    if edge < F64(pixel) { result < pixel }
  }

  edge.floor().to_int_clamped()
}

fn pixel_above(edge: F64) -> Int {
  claim every pixel in 0..=stage_width {
    if F64(pixel) < edge { pixel < result }
  }

  edge.ceil().to_int_clamped()
}

// A place that has no room on the first visit gets another chance on each later one.
fn request(route: Route, motion: Motion, first_visit: Int, trail: [Spot]) -> Request {
  require motion.trail.marks.size == route.stops.size and 0 <= first_visit < route.stops.size
  claim result.stop == first_visit
  claim if needs_label(route, first_visit) { is_sound(result, route, motion) }

  stop = route.stops[first_visit]
  boxes = boxes_near(stop.at.vector(), label_width(stop.place)).map(((box, cost)) => {
    (box, cost + if trail.any(step => step.box.overlaps(box)) { cost_of_covering } else { 0 })
  })

  var choices = List<Choice>()
  for visit in first_visit..route.stops.size {
    if route.stops[visit].at != stop.at { continue }
    arrival = motion.pause_start(visit)
    from = max(arrival - fade_frames, 0)
    until = min(max(motion.pause_end(visit), arrival + reading_frames) + fade_frames, total_frames)
    for (box, cost) in boxes {
      if is_mistakable(box, stop.at, route) { continue }
      delay = (visit - first_visit) * cost_of_waiting
      choices.push(Choice { spot: Spot { box, from, until }, cost: cost + delay })
    }
  }

  Request { stop: first_visit, rank: stop.place.priority.rank, choices }
}

// The boxes round a stop that are on the map, each with its cost.
fn boxes_near(stop: Vector, width: Int) -> List<(Rect, Int)> {
  require width > 0
  claim every near in result { is_inside_map(near.0) }

  var boxes = List<(Rect, Int)>()
  for ring, gap in gaps {
    for turn in 0..directions {
      box = box_toward(stop, F64(turn) / F64(directions) * tau, gap, width)
      if is_on_map(box) {
        boxes.push((box, ring * cost_of_gap + cost_of_direction(turn)))
      }
    }
  }

  boxes
}

// Turns are counted clockwise from the right. A name reads best straight beside or above its stop.
table cost_of_direction(turn: Int) -> Int {
  0                  => 0
  12                 => 1
  8                  => 2
  4                  => 3
  2 or 6 or 10 or 14 => 5
  else               => 7
}

fn box_toward(stop: Vector, angle: F64, gap: F64, width: Int) -> Rect {
  direction = vec2(angle.cos(), angle.sin())
  half = vec2(F64(width), F64(label_height)) * 0.5

  // The box touches the circle of this gap with the point of its edge that faces the stop.
  middle = stop + direction * gap + half.times(direction * (1.0 / direction.max_abs_component()))
  corner = (middle - half).map(F64.round)
  (left, top) = (corner.x.to_int_clamped(), corner.y.to_int_clamped())
  Rect { left, top, right: left + width, bottom: top + label_height }
}

fn is_on_map(box: Rect) -> Bool {
  box.left >= map_edge
    and box.right <= stage_width - map_edge
    and box.top >= map_edge
    and box.bottom <= map_height - map_edge
}

// Whether a name here could be taken for another place's, even one that has no name.
fn is_mistakable(box: Rect, own: Point, route: Route) -> Bool {
  claim if is_inside_map(box) { result != is_plainly_its_own(box, own, route) }

  if has_line(box, own) { return false }
  least = distance(box, own) + least_lead
  not route.stops.all(other => other.at == own or least <= distance(box, other.at))
}

// Whether a name has a line to its stop.
pub fn has_line(box: Rect, stop: Point) -> Bool {
  claim if is_inside_map(box) { result == (name_promises.distance(box, stop) >= 12.0 + 14.0) }

  distance(box, stop) >= stop_clearance + shortest_line
}

// That line begins clear of the stop's symbol.
pub fn line(box: Rect, stop: Point) -> [Vector; 2] {
  (x, y) = nearest_point(box, stop)
  (middle, end) = (stop.vector(), vec2(F64(x), F64(y)))
  [middle + (end - middle).normalize_or_zero() * stop_clearance, end]
}

fn nearest_point(box: Rect, to: Point) -> (Int, Int) {
  (to.x.clamp(box.left, box.right), to.y.clamp(box.top, box.bottom))
}

fn distance(box: Rect, to: Point) -> F64 {
  claim if is_inside_map(box) { identical(result, name_promises.distance(box, to)) }

  (x, y) = nearest_point(box, to)
  F64((x - to.x) * (x - to.x) + (y - to.y) * (y - to.y)).sqrt()
}

// From 0 to 1. A name that's there at either end of the film doesn't fade there.
pub fn opacity(spot: Spot, frame: Int) -> F64 {
  if not spot.has_frame(frame) { return 0.0 }
  since = if spot.from == 0 { fade_frames } else { frame - spot.from + 1 }
  left = if spot.until == total_frames { fade_frames } else { spot.until - frame }
  F64(min(min(since, left), fade_frames)) / F64(fade_frames)
}
