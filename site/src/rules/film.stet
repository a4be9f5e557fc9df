// Everything about a trek's animation that doesn't depend on how it's painted. This file makes a
// film, and says what each frame shows. Its parts answer the other questions that are asked of one.
import ./figures { Figures }
import ./lettering { meters }
import ./motion { Motion, is_pause, leg_clip, pause_clip, stop_of }
import ./name_obstacles { all_obstacles }
import ./name_owners { has_line }
import ./name_promises {
  are_apart, gives_way_fairly, is_far_enough_for_a_line, is_inside_map, is_off_the_stops,
  is_off_the_trail_ahead, is_one_for_each_name, is_plainly_its_own, is_there_for_a_pause,
  squared_distance, squares_keep_order,
}
import ./names
import ./pacing { DayStops, days_of, holds_fit, stored_hold }
import ./placement { Label }
import ./rests
import ./route { Stop, drawn_height }
import ./stage { Point, Vector }
import ./timeline { Frame, Timeline, Wish }
import ./trail { Trail }
import ./trek { Trek }

part film/captions, film/crowding, film/days, film/readings

pub type Film {
  pub readonly trek: Trek,
  pub readonly wishes: List<Wish>,
  pub readonly motion: Motion,
  pub readonly labels: List<Label>,
  pub readonly figures: Frozen<Figures>,
}
  claim @motion.trail.marks.size == @trek.route.stops.size
  claim every i in 0..@trek.route.stops.size {
    identical(@motion.trail.points[@motion.trail.marks[i]], @trek.route.stops[i].at.vector())
  }

  // If the trek's holds fit, as they do after any stretch, each held clip has just that length,
  // and then its rest days.
  claim if holds_fit(@trek) {
    every clip in 0..@motion.timeline.clip_count() {
      if stored_hold(@trek.route, clip) is some(held) {
        @motion.timeline.length(clip) == held + rests.frames_in(@trek, clip)
      }
    }
  }

  // However it's squeezed, a pause has all of its rest days, and a fifth of a second before them.
  claim every clip in 0..@motion.timeline.clip_count() {
    @motion.timeline.length(clip) >= 6 + rests.frames_in(@trek, clip)
  }

  // Each named place has one label, and so one box for the whole film. No two overlap in any frame.
  claim is_one_for_each_name(@labels, @trek.route) and are_apart(@labels)
  // A name that's shown is on the map, and is never on a stop or on the trail ahead.
  claim every label in @labels {
    if label.spot is some(spot) {
      is_inside_map(spot.box)
        and is_off_the_stops(spot.box, @trek.route)
        and is_off_the_trail_ahead(spot, @motion)
    }
  }
  claim every label in @labels {
    if label.spot is some(spot) {
      is_there_for_a_pause(spot, label.request.stop, @trek.route, @motion)
    }
  }
  // A viewer can tell whose name it is.
  claim every label in @labels {
    if label.spot is some(spot) {
      is_plainly_its_own(spot.box, @trek.route.stops[label.request.stop].at, @trek.route)
    }
  }

// There's no film until the route has a stop.
pub fn Film.of(trek: Trek) -> Film? {
  claim (result is none) == trek.route.stops.is_empty()
  claim if result is some(film) { identical(film.trek, trek) }
  claim if result is some(film) {
    every label in film.labels {
      gives_way_fairly(label, film.labels, trek.route, all_obstacles(trek.route, film.motion))
    }
  }

  if trek.route.stops.is_empty() { return none }
  trail = Trail(trek.route)
  wishes = pacing.wishes(trek, trail)
  motion = Motion { trail, timeline: Timeline(wishes) }
  figures = Frozen.of(Figures(trek.route))
  Film { trek, wishes, motion, labels: names.labels(trek.route, motion), figures }
}

pub fn Film.stop(self, index: Int) -> read Stop { @trek.route.stops[index] }
pub fn Film.stop_count(self) -> Int { @trek.route.stops.size }
pub fn Film.clip_count(self) -> Int { @trek.route.clip_count() }

// What one frame shows. `stop` is the one that the marker is at, or is heading for, and `day` is
// that stop's own until its rest days begin.
pub data Shot { frame: Frame, clip: Int, stop: Int, day: Int, position: Int, marker: Reading }

pub fn Film.shot(self, frame: Frame) -> Shot {
  // Throughout a stop's pause, the marker is at the very point where that stop was drawn.
  claim every i in 0..@stop_count() {
    if @motion.pause_start(i) <= frame < @motion.pause_end(i) {
      result.stop == i and identical(result.marker.at, @stop(i).at.vector())
    }
  }

  // It's at that stop's height too, whatever the track's was.
  claim every i in 0..@stop_count() {
    if @motion.pause_start(i) <= frame < @motion.pause_end(i) {
      identical(result.marker.height, F64(@stop(i).place.height))
    }
  }

  // Until the frame where the pause begins, it's short of the stop.
  claim every i in 0..@stop_count() {
    if frame < @motion.pause_start(i) { result.position < @motion.trail.position_of(i) }
  }

  // It's at the position that names keep clear ahead of, and that never goes back.
  claim result.position == @motion.position(frame)
  claim identical(result.marker.at, @motion.trail.point_at(result.position))

  // It has the day that never runs backward. With the box clear, that's always the stop's.
  claim result.day == @day_at(frame)
  claim @trek.shows_rest_days == true or result.day == @stop(result.stop).day

  // On a day between two stops' days, the marker never moves from the earlier one.
  claim every i in 1..@stop_count() {
    if @stop(i - 1).day < result.day < @stop(i).day {
      result.stop == i - 1 and @motion.pause_start(i - 1) <= frame < @motion.pause_end(i - 1)
    }
  }

  clip = @motion.timeline.clip_at(frame)
  (stop, position) = (stop_of(clip), @motion.position(frame))
  Shot { frame, clip, stop, day: @day_at(frame), position, marker: @reading(stop, position) }
}
