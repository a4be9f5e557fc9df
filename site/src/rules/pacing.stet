// How long each clip would like to be. The film is shared among the days, and each day's share
// among its legs and pauses.
import ./motion { is_pause, stop_of }
import ./route { Route }
import ./sharing { share }
import ./timeline { Wish, can_grant, frames_per_second, settle, shortest_clip, total_frames }
import ./trek { Pacing }

// Pauses take this much of a day, but none is longer than it takes to read a name.
const pause_percent = 30
const longest_pause = frames_per_second * 3 / 2

// Only the part of a clip beyond the shortest is scaled by a stretch, so each asks for a frame
// more.
const least_wish = shortest_clip + 1

// The stops from `first` up to `end`, which are all reached on one day.
pub data DayStops { day: Int, first: Int, end: Int }

pub fn days_of(route: Route) -> List<DayStops> {
  var days = List<DayStops>()
  for i, stop in route.stops {
    if days.last()?.day == stop.day {
      days[days.size - 1].end = i + 1
    } else {
      days.push(DayStops { day: stop.day, first: i, end: i + 1 })
    }
  }

  days
}

// A wish for each clip, given the length of the leg that leads to each stop.
pub fn wishes(route: Route, leg_lengths: [F64], pacing: Pacing) -> List<Wish> {
  require not route.stops.is_empty()
  claim can_grant(result) and result.size == 2 * route.stops.size - 1

  distances = leg_lengths.map(length => Size(length.round().to_int_clamped(1, 1_000_000)))
  naturals = natural_lengths(days_of(route), distances, pacing)
  var all = List.filled_by(2 * route.stops.size - 1, clip => {
    stop = route.stops[stop_of(clip)]
    Wish {
      natural: naturals[clip],
      held: if is_pause(clip) { stop.held_pause } else { stop.held_leg },
    }
  })

  settle(edit all)
  all
}

fn natural_lengths(days: [DayStops], distances: [Size], pacing: Pacing) -> List<Size> {
  if distances.size == 1 { return [total_frames] }

  // A first day that's spent at the trailhead has nothing to show, so it gets only a pause.
  var lengths: List<Size> = if days[0].end == 1 { [longest_pause] } else { [] }
  walking_days = days[lengths.size..]
  weights: List<Size> = walking_days.map(day => match pacing {
    :even => 1
    :distance => distances[max(day.first, 1)..day.end].sum()
  })

  for i, frames in share(total_frames - lengths.sum(), weights) {
    lengths += day_lengths(walking_days[i], frames, distances)
  }

  lengths
}

// The lengths of a day's clips, in order. Its legs share what the pauses leave, by distance.
fn day_lengths(day: DayStops, frames: Size, distances: [Size]) -> List<Size> {
  pauses = day.end - day.first
  legs = distances[max(day.first, 1)..day.end]
  pause = (frames * pause_percent / 100 / pauses).clamp(least_wish, longest_pause)
  spare = max(frames - pause * pauses - least_wish * legs.size, 0)

  var lengths: List<Size> = if day.first == 0 { [pause] } else { [] }
  for extra in share(spare, legs) { lengths.extend([least_wish + extra, pause]) }
  lengths
}
