// The changes that someone can make to a trek's timing.
import ./motion { is_pause, stop_of }
import ./pacing { frames_needed, has_rests_of, holds_fit, stored_hold, stores_holds }
import ./rests
import ./route { Stop, clips_in }
import ./timeline { Wish, can_grant, shortest_clip, total_frames }
import ./trail { Trail }
import ./trek { Trek }

// `frames` is for the whole clip, but only the part before any rest days is held.
pub fn stretch(edit trek: Trek, clip: Int, frames: Int) {
  require trek.route.stops.size >= 2 and 0 <= clip < trek.route.clip_count()
  spec clips = clips_in((old trek).route)
  claim differ_only_in_holds(trek, old trek) and holds_fit(trek)

  // It gets what was asked, unless that's too short or the free clips have nothing left to give.
  spec asked = frames - rests.frames_in(old trek, clip)
  claim stored_hold(trek.route, clip) is some(held)
    and (held == max(asked, shortest_clip)
      or (held < asked and frames_needed(trek, clips) == total_frames))

  // No other clip gets a new hold, and none loses one if there's a free clip to take up the slack.
  spec has_slack = holds_fit(old trek) and any other in 0..clips {
    other != clip and stored_hold((old trek).route, other) is none
  }

  claim every other in 0..clips {
    other == clip
      or stored_hold(trek.route, other) == stored_hold((old trek).route, other)
      or (stored_hold(trek.route, other) is none and not has_slack)
  }

  var wishes = wishes_of(trek)
  timeline.stretch(edit wishes, clip, frames)
  store(edit trek, wishes)
}

pub fn release(edit trek: Trek, clip: Int) {
  require 0 <= clip < trek.route.clip_count()
  claim differ_only_in_holds(trek, old trek) and stored_hold(trek.route, clip) is none
  claim every other in 0..clips_in(trek.route) {
    other == clip
      or stored_hold(trek.route, other) == stored_hold((old trek).route, other)
      or (stored_hold(trek.route, other) is none and not holds_fit(old trek))
  }

  // The other clips are held just as the timeline showed them, so none is pinned by surprise.
  spec shown = wishes_of(old trek)
  claim holds_fit(trek) and every other in 0..shown.size {
    other == clip or stored_hold(trek.route, other) == shown[other].held
  }

  var wishes = wishes_of(trek)
  wishes[clip].held = none
  store(edit trek, wishes)
}

pub fn release_all(edit trek: Trek) {
  claim differ_only_in_holds(trek, old trek)
  claim every clip in 0..clips_in(trek.route) { stored_hold(trek.route, clip) is none }

  for clip in 0..trek.route.clip_count() { hold(edit trek, clip, none) }
}

fn wishes_of(trek: Trek) -> List<Wish> {
  require not trek.route.stops.is_empty()

  pacing.wishes(trek, Trail(trek.route))
}

// This forgets any hold that was set aside.
fn store(edit trek: Trek, wishes: [Wish]) {
  require can_grant(wishes) and wishes.size == trek.route.clip_count()
  proved require has_rests_of(trek, wishes)
  claim differ_only_in_holds(trek, old trek) and stores_holds(trek.route, wishes)
  claim holds_fit(trek) and frames_needed(trek, wishes.size) == wishes.sum(Wish.least)

  spec before = trek
  for i, wish in wishes {
    invariant every done in 0..i { stored_hold(trek.route, done) == wishes[done].held }

    hold(edit trek, i, wish.held)
  }

  // Holds don't change the rest days.
  prove every stop in 0..trek.route.stops.size {
    rests.days_at(trek, stop) == rests.days_at(before, stop)
  }

  prove rests.day_count(trek) == rests.day_count(before)
  prove rests.day_length(trek) == rests.day_length(before)
  proof pacing.needs_agree(trek, wishes, wishes.size)
}

fn hold(edit trek: Trek, clip: Int, length: timeline.ClipLength?) {
  require 0 <= clip < trek.route.clip_count()
  claim differ_only_in_holds(trek, old trek) and stored_hold(trek.route, clip) == length
  claim every other in 0..clips_in(trek.route) {
    other == clip or stored_hold(trek.route, other) == stored_hold((old trek).route, other)
  }

  if is_pause(clip) {
    trek.route.hold_pause(stop_of(clip), length)
  } else {
    trek.route.hold_leg(stop_of(clip), length)
  }
}

// Changing the timing must never cost someone their route, their names or their settings.
spec fn differ_only_in_holds(a: Trek, b: Trek) -> Bool {
  identical(a, Trek { ..b, route: a.route })
    and a.route.stops.size == b.route.stops.size
    and every i in 0..a.route.stops.size {
      identical(without_holds(a.route.stops[i]), without_holds(b.route.stops[i]))
    }
}

spec fn without_holds(stop: Stop) -> Stop { Stop { ..stop, held_leg: none, held_pause: none } }
