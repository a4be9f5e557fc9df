// A route is a list of stops, and the bends that lead to each. Stops at the same point are visits
// to the same place, so they're named and moved together.
import json { Json }
import ./curve { pieces_per_span }
import ./figure_promises { have_same_recordings, have_same_totals, is_recorded, one_more_stop }
import ./joins
import ./recording { Recording, nearest_height }
import ./stage { Point, Vector, clamp_to_map, margin }
import ./timeline { ClipLength, most_clips }
import ./trek { Kilometers, kilometers_of }

// Each stop has a pause, and each but the first has a leg, and all those have to fit in the film.
pub const most_stops = (most_clips + 1) / 2

pub type Height = Int where -500 <= it <= 9000
pub const height_advice = "Enter a height from -500 to 9000 meters."

pub type Day = Int where 1 <= it <= 365
pub const day_advice = "Enter a day from 1 to 365."

pub table Kind | label: Str | is_overnight: Bool {
  camp         | "Camp"     | true
  village      | "Village"  | true
  pass         | "Pass"     | false
  summit       | "Summit"   | false
  lake         | "Lake"     | false
}

pub table Priority | label: Str | rank: Int {
  low              | "Low"      | 0
  normal           | "Normal"   | 1
  high             | "High"     | 2
}

pub data Place { name: Text, height: Height, kind: Kind = :camp, priority: Priority = :normal }

pub data Stop {
  at: Point,
  place: Place,
  day: Day,
  bends: List<Point> = [],
  held_leg: ClipLength? = none,
  held_pause: ClipLength? = none,
  // The figures of the leg that leads here, unless that's drawn, and so measured on the map.
  recording: Frozen<Recording>? = none,
}

pub type Route { pub readonly stops: List<Stop> = [] }
  claim @stops.size <= most_stops
  // The days never run backward.
  // allow(slow-guard): a route has at most a hundred stops.
  claim every later in 0..@stops.size {
    every earlier in 0..later { @stops[earlier].day <= @stops[later].day }
  }

pub Route is Json

pub fn Route.new() -> Route { Route {} }
pub fn Route.is_full(self) -> Bool { @stops.size >= most_stops }

// A pause at each stop, and a leg between each two. A route with no stops has no film to count.
pub fn Route.clip_count(self) -> Int {
  claim result == clips_in(self)

  2 * @stops.size - 1
}

// Claims count the clips for themselves, so that a slip in `clip_count` is caught.
pub spec fn clips_in(route: Route) -> Int { 2 * route.stops.size - 1 }

// The first visit to this point.
pub fn Route.stop_at(self, point: Point) -> Int? { @stops.find_where(stop => stop.at == point) }

pub fn Route.has_point(self, point: Point) -> Bool {
  @stops.any(stop => stop.at == point or stop.bends.has(point))
}

pub fn Route.first_named_visit(self, point: Point) -> Int? {
  @stops.find_where(stop => stop.at == point and not stop.place.name.is_blank())
}

pub spec fn Route.has_one_place_per_point(self) -> Bool {
  every a in @stops {
    every b in @stops { a.at != b.at or a.place == b.place }
  }
}

// The points of the leg that leads to a stop, with both of its ends.
pub fn Route.leg_points(self, to: Int) -> List<Point> {
  [@stops[to - 1].at] + @stops[to].bends + [@stops[to].at]
}

// The line of that leg, with lanes left aside.
pub fn Route.center_line(self, to: Int) -> List<Vector> {
  if to == 0 { return [@stops[0].at.vector()] }

  // The bends are on the map, but the curve swings wide of them.
  curve.smooth(@leg_points(to).map(Point.vector)).map(at => clamp_to_map(at, margin))
}

// A drawn leg's heights are known only at its ends, so its profile is a curve that goes neither
// above nor below them.
pub fn drawn_height(from: F64, to: F64, part: F64) -> F64 {
  from + (to - from) * ((part + part * part * (3.0 - 2.0 * part)) / 2.0)
}

// The recording of the leg that leads to a stop, as the profile shows it.
pub fn Route.recorded_leg(self, to: Int) -> Recording? {
  if to == 0 { return none }
  (try @stops[to].recording).fitted(@stops[to - 1].place.height, @stops[to].place.height)
}

// Adds a stop at the end, unless the route is full.
pub fn Route.extend(edit self, bends: [Point], to: Point, recording: Frozen<Recording>? = none) {
  if @is_full() { return }
  place = @place_at(to, height: @stops.last()?.place.height else 2000)
  stop = Stop { at: to, place, day: @next_day() }
  @stops.push(if @stops.is_empty() { stop } else { Stop { ..stop, bends, recording } })
}

// The place that's already at a point, or else a new one.
fn Route.place_at(self, point: Point, height: Height = 0) -> Place {
  if @stop_at(point) is some(visit) { return @stops[visit].place }
  if @stops.is_empty() { return trailhead(height) }
  new_camp(@stops.map(stop => stop.place.name), height)
}

pub fn trailhead(height: Height) -> Place { Place { name: "Trailhead", height, kind: :village } }

// It has the first number that isn't in use.
pub fn new_camp(names: [Text], height: Height) -> Place {
  claim result.height == height

  var number = 1
  while names.has("Camp {number}") { number += 1 }
  Place { name: "Camp {number}", height }
}

// People set off from the trailhead on the first day, and don't sleep on a pass.
fn Route.next_day(self) -> Day {
  last = @stops.last() else return 1
  if @stops.size == 1 or not last.place.kind.is_overnight { return last.day }
  Day.of(last.day + 1) else last.day
}

// The stop from which the route first came to where it now ends.
pub fn Route.way_back(self) -> Int? {
  first_visit = try @stop_at((try @stops.last()).at)
  if first_visit == 0 { none } else { first_visit - 1 }
}

pub fn Route.walk_back(edit self) {
  if @way_back() is some(previous) { @retrace(previous + 1, is_backward: true) }
}

// Walks the leg that leads to a stop once more, with any recording that it has.
pub fn Route.retrace(edit self, to: Int, is_backward: Bool = false) {
  (from, stop) = (copy @stops[to - 1].at, copy @stops[to])
  if is_backward {
    @extend(
      stop.bends.reversed(),
      from,
      recording: stop.recording.map(it => Frozen.of(it.reversed())),
    )
  } else {
    @extend(stop.bends, stop.at, recording: stop.recording)
  }
}

pub fn Route.describe(edit self, point: Point, place: Place) {
  @stops = @stops.map(stop => if stop.at == point { Stop { ..stop, place } } else { stop })
}

// In a file that was edited by hand, visits to one point may disagree. The first that has a name
// decides, or else the very first.
pub fn Route.unite_visits(edit self) {
  claim @has_one_place_per_point()

  @stops = @stops.map(stop => {
    visit = @first_named_visit(stop.at) else @stop_at(stop.at) else panic("this stop is there")
    Stop { ..stop, place: @stops[visit].place }
  })
}

// Later stops keep their distance in days from this one. Earlier ones move only if they have to.
pub fn Route.set_day(edit self, index: Int, day: Day) {
  require 0 <= index < @stops.size
  claim @stops.size == old @stops.size and @stops[index].day == day

  shift = day - @stops[index].day
  @stops = List.filled_by(@stops.size, i => {
    stop = @stops[i]
    Stop { ..stop, day: if i < index { min(stop.day, day) } else { min(stop.day + shift, 365) } }
  })
}

// A stop between two others stays on as a bend, and the trail stays where it was.
pub fn Route.remove_stop(edit self, index: Int, map_width: Kilometers) {
  require 0 <= index < @stops.size
  claim @stops.size == old @stops.size - 1

  // Only the leg that led on from it changes.
  claim every i in 0..@stops.size {
    was = (old @stops)[if i < index { i } else { i + 1 }]
    joined = Stop { ..was, bends: @stops[i].bends, recording: @stops[i].recording, held_leg: none }
    identical(@stops[i], if i == index { joined } else { was })
  }

  // Partway along a recorded track, that changes neither the distance nor the climbing.
  claim if is_recorded(old self, index) and is_recorded(old self, index + 1) {
    is_recorded(self, index) and have_same_totals(self, old self)
  }

  spec before = self
  if index + 1 < @stops.size {
    var next = Stop { ..@stops[index + 1], bends: [], recording: none, held_leg: none }
    if index > 0 {
      next.bends = joins.bends(@leg_points(index), @leg_points(index + 1))
      next.recording = @recording_through(index, map_width)
    }

    @stops[index + 1] = next
  }

  _ = @stops.remove(index)
  proof if is_recorded(before, index) and is_recorded(before, index + 1) {
    one_more_stop(before, self, index, @stops.size)
  }
}

// One recording for the legs on both sides of a stop, unless both are drawn.
fn Route.recording_through(self, stop: Int, map_width: Kilometers) -> Frozen<Recording>? {
  if @stops[stop].recording is none and @stops[stop + 1].recording is none { return none }
  (before, after) = (curve.length(@center_line(stop)), curve.length(@center_line(stop + 1)))
  first = @leg_figures(stop, kilometers_of(before, map_width))
  Frozen.of(first.joined(@leg_figures(stop + 1, kilometers_of(after, map_width)), before, after))
}

fn Route.leg_figures(self, to: Int, drawn_kilometers: F64) -> Recording {
  @recorded_leg(to)
    else Recording.of_drawn(drawn_kilometers, @stops[to - 1].place.height, @stops[to].place.height)
}

// Moves every stop and bend that's at `from`. Nothing can land on a stop, which would swallow it.
pub fn Route.move_point(edit self, from: Point, to: Point) {
  claim have_same_recordings(self, old self)

  if @stop_at(to) is not none { return }
  @stops = @stops.map(stop => Stop {
    ..stop,
    at: if stop.at == from { to } else { stop.at },
    bends: stop.bends.map(bend => if bend == from { to } else { bend }),
  })
}

pub fn Route.remove_bend(edit self, point: Point) {
  claim have_same_recordings(self, old self)

  @stops = @stops.map(stop => Stop { ..stop, bends: stop.bends.filter(bend => bend != point) })
}

// Adds a bend wherever the route goes straight between two points, in either direction.
pub fn Route.add_bend(edit self, ends: (Point, Point), bend: Point) {
  claim have_same_recordings(self, old self)

  @stops = List.filled_by(@stops.size, i => {
    bends = if i == 0 { List<Point>() } else { bends_with(@leg_points(i), ends, bend) }
    Stop { ..@stops[i], bends }
  })
}

fn bends_with(leg: [Point], ends: (Point, Point), bend: Point) -> List<Point> {
  var bends = List<Point>()
  for i in 1..leg.size {
    if (leg[i - 1], leg[i]) == ends or (leg[i], leg[i - 1]) == ends { bends.push(bend) }
    if i < leg.size - 1 { bends.push(leg[i]) }
  }

  bends
}

// Makes a stop of a bend, each time that the route passes it, for as long as there's room.
pub fn Route.stop_at_bend(edit self, point: Point) {
  while not @is_full() {
    index = @stops.find_where(stop => stop.bends.has(point)) else return
    if index == 0 { return }
    @split_leg(index, point)
  }
}

fn Route.split_leg(edit self, index: Int, point: Point) {
  require 1 <= index < @stops.size and not @is_full()

  // That changes no recorded totals, unless the stop has to share another visit's height.
  claim if is_recorded(old self, index) and (old self).stop_at(point) is none {
    is_recorded(self, index) and is_recorded(self, index + 1) and have_same_totals(self, old self)
  }

  spec before = self
  next = copy @stops[index]
  at = next.bends.find(point) else panic("the leg has this bend")
  (line, tip) = (@center_line(index), (at + 1) * pieces_per_span)
  parts = @recorded_leg(index)?.cut(curve.length(line[..tip + 1]), curve.length(line[tip..]))
  height = parts.map(it => nearest_height(it.1.start))
    else (@stops[index - 1].place.height + next.place.height) / 2
  place = @place_at(point, height: height)
  (behind, ahead) = (parts.map(it => Frozen.of(it.0)), parts.map(it => Frozen.of(it.1)))
  @stops[index] = Stop { ..next, bends: next.bends[at + 1..], recording: ahead, held_leg: none }
  @stops.insert(index, Stop {
    at: point,
    place,
    day: next.day,
    bends: next.bends[..at],
    recording: behind,
  })

  proof if is_recorded(before, index) and before.stop_at(point) is none {
    one_more_stop(self, before, index, before.stops.size)
  }
}

pub fn Route.hold_leg(edit self, to: Int, length: ClipLength?) { @stops[to].held_leg = length }
pub fn Route.hold_pause(edit self, at: Int, length: ClipLength?) { @stops[at].held_pause = length }
