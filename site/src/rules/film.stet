// Everything about a trek's animation that doesn't depend on how it's painted.
import ./figures { Figures }
import ./lettering { meters }
import ./motion { Motion, is_pause, leg_clip, pause_clip, stop_of }
import ./name_obstacles { all_obstacles }
import ./name_owners { has_line }
import ./name_promises {
  are_apart, gives_way_fairly, is_far_enough_for_a_line, is_inside_map, is_off_the_stops,
  is_off_the_trail_ahead, is_one_for_each_name, is_plainly_its_own, is_there_for_a_pause,
  squared_distance, squares_keep_order,
}
import ./names
import ./pacing { DayStops, days_of, holds_fit, stored_hold }
import ./placement { Label }
import ./rests
import ./route { Stop, drawn_height }
import ./stage { Point, Vector }
import ./timeline { Frame, Timeline, Wish }
import ./trail { Trail }
import ./trek { Trek }

pub type Film {
  pub readonly trek: Trek,
  pub readonly wishes: List<Wish>,
  pub readonly motion: Motion,
  pub readonly labels: List<Label>,
  pub readonly figures: Frozen<Figures>,
}
  claim @motion.trail.marks.size == @trek.route.stops.size
  claim every i in 0..@trek.route.stops.size {
    identical(@motion.trail.points[@motion.trail.marks[i]], @trek.route.stops[i].at.vector())
  }

  // If the trek's holds fit, as they do after any stretch, each held clip has just that length,
  // and then its rest days.
  claim if holds_fit(@trek) {
    every clip in 0..@motion.timeline.clip_count() {
      if stored_hold(@trek.route, clip) is some(held) {
        @motion.timeline.length(clip) == held + rests.frames_in(@trek, clip)
      }
    }
  }

  // However it's squeezed, a pause has all of its rest days, and a fifth of a second before them.
  claim every clip in 0..@motion.timeline.clip_count() {
    @motion.timeline.length(clip) >= 6 + rests.frames_in(@trek, clip)
  }

  // Each named place has one label, and so one box for the whole film. No two overlap in any frame.
  claim is_one_for_each_name(@labels, @trek.route) and are_apart(@labels)
  // A name that's shown is on the map, and is never on a stop or on the trail ahead.
  claim every label in @labels {
    if label.spot is some(spot) {
      is_inside_map(spot.box)
        and is_off_the_stops(spot.box, @trek.route)
        and is_off_the_trail_ahead(spot, @motion)
    }
  }
  claim every label in @labels {
    if label.spot is some(spot) {
      is_there_for_a_pause(spot, label.request.stop, @trek.route, @motion)
    }
  }
  // A viewer can tell whose name it is.
  claim every label in @labels {
    if label.spot is some(spot) {
      is_plainly_its_own(spot.box, @trek.route.stops[label.request.stop].at, @trek.route)
    }
  }

// There's no film until the route has a stop.
pub fn Film.of(trek: Trek) -> Film? {
  claim (result is none) == trek.route.stops.is_empty()
  claim if result is some(film) { identical(film.trek, trek) }
  claim if result is some(film) {
    every label in film.labels {
      gives_way_fairly(label, film.labels, trek.route, all_obstacles(trek.route, film.motion))
    }
  }

  if trek.route.stops.is_empty() { return none }
  trail = Trail(trek.route)
  wishes = pacing.wishes(trek, pacing.leg_lengths(trek, trail.leg_lengths))
  motion = Motion { trail, timeline: Timeline(wishes) }
  figures = Frozen.of(Figures(trek.route))
  Film { trek, wishes, motion, labels: names.labels(trek.route, motion), figures }
}

pub fn Film.stop(self, index: Int) -> read Stop { @trek.route.stops[index] }
pub fn Film.stop_count(self) -> Int { @trek.route.stops.size }

// The label of the place that a stop visits. A place with no name has none.
pub fn Film.label_of(self, stop: Int) -> read Label? {
  @labels.first_where(label => @stop(label.request.stop).at == @stop(stop).at)
}

// The stops whose names found no clear space.
pub fn Film.crowded_out(self) -> List<Int> {
  // No name goes missing unreported, and none is reported that's shown.
  claim every stop in @trek.route.stops {
    if not stop.place.name.is_blank() {
      @shows_name_at(stop.at) != any reported in result { @stop(reported).at == stop.at }
    }
  }

  @labels.filter(label => label.spot is none).map(label => label.request.stop)
}

pub spec fn Film.shows_name_at(self, at: Point) -> Bool {
  any label in @labels {
    @stop(label.request.stop).at == at and label.spot is not none
  }
}

// The harm that a name can do: with no line to its own stop, it's taken for the nearest one's.
pub proof fn a_name_with_no_line_is_nearest_its_stop(film: Film, label: Label) {
  require film.labels.has(label)

  spec own = film.stop(label.request.stop).at
  claim if label.spot is some(spot) and not has_line(spot.box, own) {
    every other in film.trek.route.stops {
      other.at == own or squared_distance(spot.box, own) < squared_distance(spot.box, other.at)
    }
  }

  if label.spot is some(spot) {
    prove has_line(spot.box, own) == is_far_enough_for_a_line(spot.box, own)
    prove every other in film.trek.route.stops {
      has_line(spot.box, own)
        or other.at == own
        or squared_distance(spot.box, own) < squared_distance(spot.box, other.at)
    } by {
      squares_keep_order(spot.box, own, other.at)
    }
  }
}

pub fn Film.stop_name(self, stop: Int) -> Text {
  name = @stop(stop).place.name
  if name.is_blank() { "Stop {stop + 1}" } else { name.trim() }
}

pub fn Film.clip_name(self, clip: Int) -> Text {
  to = stop_of(clip)
  if is_pause(clip) { @stop_name(to) } else { "{@stop_name(to - 1)} to {@stop_name(to)}" }
}

pub fn Film.distance_to(self, stop: Int) -> F64 {
  var drawn = 0.0, recorded = 0.0
  for to, leg in @figures.recorded[..stop + 1] {
    if leg is some(it) {
      recorded += it.heights.end()
    } else {
      drawn += @motion.trail.leg_lengths[to]
    }
  }

  @trek.kilometers(drawn) + recorded
}

pub fn Film.distance(self) -> F64 { @distance_to(@stop_count() - 1) }
pub fn Film.day_count(self) -> Int { @stop(@stop_count() - 1).day - @stop(0).day + 1 }

pub fn Film.summary(self) -> Text {
  days = @day_count().with_noun("day", "days")
  "{days} · {@distance().to_fixed(1)} km · {meters(@figures.climb)} of climbing"
}

// A point of the trail, as the map and the profile both show it.
pub data Reading { at: Vector, kilometers: F64, height: F64 }

pub fn Reading.figures(self) -> Text {
  "{meters(@height.round().to_int_clamped())} · {@kilometers.to_fixed(1)} km"
}

// The reading at a position on the leg that leads to a stop.
pub fn Film.reading(self, to: Int, position: Int) -> Reading {
  trail = @motion.trail
  from = max(to - 1, 0)
  span = trail.position_of(to) - trail.position_of(from)
  part = F64(position - trail.position_of(from)) / F64(max(span, 1))
  (low, high) = (F64(@stop(from).place.height), F64(@stop(to).place.height))
  (walked, height) = if @figures.recorded[to] is some(leg) {
    (leg.kilometers(part), leg.heights.at(leg.kilometers(part)))
  } else {
    (@trek.kilometers(trail.leg_lengths[to]) * part, drawn_height(low, high, part))
  }

  Reading {
    at: trail.point_at(position),
    kilometers: @distance_to(from) + walked,
    height: if position == trail.position_of(to) { high } else { height },
  }
}

// The frame where a stop's rest days begin. With none, that's the end of its pause.
pub fn Film.rest_start(self, stop: Int) -> Int {
  @motion.pause_end(stop) - rests.frames_in(@trek, pause_clip(stop))
}

fn Film.day_at(self, frame: Frame) -> Int {
  // A leg has the day of the stop that it leads to, and so does a pause until its rest days begin.
  claim every i in 0..@stop_count() {
    if (i == 0 or frame >= @motion.pause_end(i - 1)) and frame < @rest_start(i) {
      result == @stop(i).day
    }
  }

  // Then each of those has its turn, for just its length.
  claim every i in 0..@stop_count() {
    if @rest_start(i) <= frame < @motion.pause_end(i) {
      (earlier_days, length) = (result - @stop(i).day - 1, rests.day_length(@trek))
      0 <= earlier_days < rests.days_at(@trek, i)
        and earlier_days * length <= frame - @rest_start(i) < (earlier_days + 1) * length
    }
  }

  stop = stop_of(@motion.timeline.clip_at(frame))
  rested = frame - @rest_start(stop)
  @stop(stop).day + if rested < 0 { 0 } else { 1 + rested / rests.day_length(@trek) }
}

pub proof fn day_never_runs_backward(film: Film, earlier: Frame, later: Frame) {
  require earlier <= later
  claim film.day_at(earlier) <= film.day_at(later)

  first = stop_of(film.motion.timeline.clip_at(earlier))
  second = stop_of(film.motion.timeline.clip_at(later))
  prove film.stop(second).day <= film.day_at(later)
  if first < second { prove film.day_at(earlier) <= film.stop(first + 1).day }
}

pub data DayLength { key day: Int, frames: Int, is_rest: Bool }

// The days that the film shows, in order.
pub fn Film.days(self) -> List<DayLength> {
  var days = List<DayLength>()
  for DayStops { day, first, end } in days_of(@trek.route) {
    frames = @rest_start(end - 1) - @motion.timeline.start(max(leg_clip(first), 0))
    days.push(DayLength { day, frames, is_rest: false })
    for later in 1..=rests.days_at(@trek, end - 1) {
      days.push(DayLength { day: day + later, frames: rests.day_length(@trek), is_rest: true })
    }
  }

  days
}

// What one frame shows. `stop` is the one that the marker is at, or is heading for, and `day` is
// that stop's own until its rest days begin.
pub data Shot { frame: Frame, clip: Int, stop: Int, day: Int, position: Int, marker: Reading }

pub fn Film.shot(self, frame: Frame) -> Shot {
  // Throughout a stop's pause, the marker is at the very point where that stop was drawn.
  claim every i in 0..@stop_count() {
    if @motion.pause_start(i) <= frame < @motion.pause_end(i) {
      result.stop == i and identical(result.marker.at, @stop(i).at.vector())
    }
  }

  // It's at that stop's height too, whatever the track's was.
  claim every i in 0..@stop_count() {
    if @motion.pause_start(i) <= frame < @motion.pause_end(i) {
      identical(result.marker.height, F64(@stop(i).place.height))
    }
  }

  // Until the frame where the pause begins, it's short of the stop.
  claim every i in 0..@stop_count() {
    if frame < @motion.pause_start(i) { result.position < @motion.trail.position_of(i) }
  }

  // It's at the position that names keep clear ahead of, and that never goes back.
  claim result.position == @motion.position(frame)
  claim identical(result.marker.at, @motion.trail.point_at(result.position))

  // It has the day that never runs backward. With the box clear, that's always the stop's.
  claim result.day == @day_at(frame)
  claim @trek.shows_rest_days == true or result.day == @stop(result.stop).day

  // On a day between two stops' days, the marker never moves from the earlier one.
  claim every i in 1..@stop_count() {
    if @stop(i - 1).day < result.day < @stop(i).day {
      result.stop == i - 1 and @motion.pause_start(i - 1) <= frame < @motion.pause_end(i - 1)
    }
  }

  clip = @motion.timeline.clip_at(frame)
  (stop, position) = (stop_of(clip), @motion.position(frame))
  Shot { frame, clip, stop, day: @day_at(frame), position, marker: @reading(stop, position) }
}

pub fn Film.caption(self, shot: Shot) -> Text {
  stop = @stop(shot.stop)
  if shot.day == stop.day { return @clip_name(shot.clip) }
  if stop.place.name.is_blank() { "Rest day" } else { "Rest day at {@stop_name(shot.stop)}" }
}
