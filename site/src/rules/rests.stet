// The rest days that a film shows, and the frames that they take at the ends of its pauses.
import ./motion { is_pause, stop_of }
import ./route { clips_in }
import ./timeline { Rest, frames_per_second, shortest_clip, total_frames }
import ./trek { Trek }

type Days = Int where 0 <= it < 365
type Length = Int where 0 <= it <= frames_per_second

// How many are spent at a stop.
pub fn days_at(trek: Trek, stop: Int) -> Days {
  require 0 <= stop < trek.route.stops.size

  // They're the days after its own, and before the next stop's, on which no stop is reached.
  spec own = trek.route.stops[stop].day
  spec next = if stop + 1 < trek.route.stops.size { trek.route.stops[stop + 1].day } else { own }
  claim every day: Int {
    (own < day <= own + result)
      == (trek.shows_rest_days == true
        and own < day <= next
        and every other in trek.route.stops { other.day != day })
  }

  stops = trek.route.stops
  if trek.shows_rest_days != true or stop + 1 >= stops.size { return 0 }
  max(stops[stop + 1].day - stops[stop].day - 1, 0)
}

pub fn day_count(trek: Trek) -> Int {
  claim never panics
  claim 0 <= result <= 365 * trek.route.stops.size
  claim result == range_list(0, trek.route.stops.size).sum(stop => days_at(trek, stop))

  List.filled_by(trek.route.stops.size, stop => days_at(trek, stop)).sum()
}

// Each gets a second. But the film can't grow, so if there are too many they all get less.
pub fn day_length(trek: Trek) -> Length {
  spec clips = clips_in(trek.route)
  claim never panics
  claim day_count(trek) * result + clips * 6 <= 1200
  claim result == 30 or day_count(trek) * (result + 1) + clips * 6 > 1200

  spare = total_frames - trek.route.clip_count() * shortest_clip
  count = day_count(trek)
  if count * frames_per_second <= spare { frames_per_second } else { spare / count }
}

pub fn frames_in(trek: Trek, clip: Int) -> Rest {
  require 0 <= clip < trek.route.clip_count()
  claim never panics
  claim result == if clip % 2 == 0 { days_at(trek, clip / 2) * day_length(trek) } else { 0 }

  days = if is_pause(clip) { days_at(trek, stop_of(clip)) } else { 0 }
  if days == 0 { 0 } else { days * day_length(trek) }
}
