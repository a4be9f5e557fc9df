// How long each clip would like to be. What the rest days leave of the film is shared among the
// other days, and each day's share among its legs and pauses.
import ./motion { is_pause, stop_of }
import ./rests
import ./route { Route, clips_in }
import ./sharing { share }
import ./timeline {
  ClipLength, Wish, can_grant, frames_per_second, settle, shortest_clip, total_frames,
}
import ./trail { Trail }
import ./trek { Pacing, Trek }

// Pauses take this much of a day, but none is longer than it takes to read a name.
const pause_percent = 30
const longest_pause = frames_per_second * 3 / 2

// Only the part of a clip beyond the shortest is scaled by a stretch, so each asks for a frame
// more.
const least_wish = shortest_clip + 1

// The stops from `first` up to `end`, which are all reached on one day.
pub data DayStops { day: Int, first: Int, end: Int }

pub fn days_of(route: Route) -> List<DayStops> {
  var days = List<DayStops>()
  for i, stop in route.stops {
    if days.last()?.day == stop.day {
      days[days.size - 1].end = i + 1
    } else {
      days.push(DayStops { day: stop.day, first: i, end: i + 1 })
    }
  }

  days
}

// The hold that a route stores for a clip. Its clips are a pause, and then a leg and a pause for
// each later stop.
pub spec fn stored_hold(route: Route, clip: Int) -> ClipLength? {
  stop = route.stops.get((clip + 1) / 2) else return none
  if clip % 2 == 0 { stop.held_pause } else { stop.held_leg }
}

pub spec fn stores_holds(route: Route, wishes: [Wish]) -> Bool {
  wishes.size == clips_in(route)
    and every clip in 0..wishes.size { wishes[clip].held == stored_hold(route, clip) }
}

pub spec fn has_rests_of(trek: Trek, wishes: [Wish]) -> Bool {
  wishes.size == clips_in(trek.route)
    and every clip in 0..wishes.size { wishes[clip].rest == rests.frames_in(trek, clip) }
}

// The frames that the first `clips` clips need, if those that are free are at their shortest.
pub spec fn frames_needed(trek: Trek, clips: Int) -> Int {
  if not 0 < clips < 2 * trek.route.stops.size { return 0 }
  frames_needed(trek, clips - 1)
    + (stored_hold(trek.route, clips - 1) else shortest_clip)
    + rests.frames_in(trek, clips - 1)
}

// Whether all the stored holds can be kept, with a free clip to take up the slack.
pub spec fn holds_fit(trek: Trek) -> Bool {
  clips = clips_in(trek.route)
  frames_needed(trek, clips) <= total_frames
    and any clip in 0..clips { stored_hold(trek.route, clip) is none }
}

pub proof fn needs_agree(trek: Trek, wishes: [Wish], clips: Int) {
  require stores_holds(trek.route, wishes) and has_rests_of(trek, wishes)
  require 0 <= clips <= wishes.size
  claim frames_needed(trek, clips) == wishes[..clips].sum(Wish.least)

  if clips > 0 { needs_agree(trek, wishes, clips - 1) }
}

const longest_leg = 1_000_000

// How long the legs are beside each other, given their lines' lengths on the map.
fn leg_lengths(trek: Trek, pixels: [F64]) -> List<F64> {
  stops = trek.route.stops
  if stops.all(stop => stop.recording is none) { return pixels }
  lengths = List.filled_by(stops.size, to => {
    stops[to].recording?.kilometers() else trek.kilometers(pixels[to])
  })

  whole = lengths.sum()
  if whole > 0.0 { lengths.map(length => length / whole * F64(longest_leg)) } else { lengths }
}

// A wish for each clip. The trail is the trek's own, which a film has made already.
pub fn wishes(trek: Trek, trail: Trail) -> List<Wish> {
  require not trek.route.stops.is_empty()
  claim can_grant(result) and has_rests_of(trek, result)

  // No hold is made up, and none is set aside if they all fit.
  claim every clip in 0..result.size {
    result[clip].held is none or result[clip].held == stored_hold(trek.route, clip)
  }

  claim if holds_fit(trek) { stores_holds(trek.route, result) }

  route = trek.route
  lengths = leg_lengths(trek, trail.leg_lengths)
  distances = lengths.map(length => Size(length.round().to_int_clamped(1, longest_leg)))
  room = total_frames - rests.day_count(trek) * rests.day_length(trek)
  naturals = natural_lengths(days_of(route), distances, trek.pacing, room)
  var all = List.filled_by(route.clip_count(), clip => {
    stop = route.stops[stop_of(clip)]
    Wish {
      natural: naturals[clip],
      held: if is_pause(clip) { stop.held_pause } else { stop.held_leg },
      rest: rests.frames_in(trek, clip),
    }
  })

  proof needs_agree(trek, all, all.size)
  settle(edit all)
  all
}

fn natural_lengths(days: [DayStops], distances: [Size], pacing: Pacing, room: Size) -> List<Size> {
  if distances.size == 1 { return [room] }

  // A first day that's spent at the trailhead has nothing to show, so it gets only a pause.
  var lengths: List<Size> = if days[0].end == 1 { [min(longest_pause, room / 2)] } else { [] }
  walking_days = days[lengths.size..]
  weights: List<Size> = walking_days.map(day => match pacing {
    :even => 1
    :distance => distances[max(day.first, 1)..day.end].sum()
  })

  for i, frames in share(room - lengths.sum(), weights) {
    lengths += day_lengths(walking_days[i], frames, distances)
  }

  lengths
}

// The lengths of a day's clips, in order. Its legs share what the pauses leave, by distance.
fn day_lengths(day: DayStops, frames: Size, distances: [Size]) -> List<Size> {
  pauses = day.end - day.first
  legs = distances[max(day.first, 1)..day.end]
  pause = (frames * pause_percent / 100 / pauses).clamp(least_wish, longest_pause)
  spare = max(frames - pause * pauses - least_wish * legs.size, 0)

  var lengths: List<Size> = if day.first == 0 { [pause] } else { [] }
  for extra in share(spare, legs) { lengths.extend([least_wish + extra, pause]) }
  lengths
}
