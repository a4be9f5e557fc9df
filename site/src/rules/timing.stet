// The changes that someone can make to a trek's timing.
import ./motion { is_pause, stop_of }
import ./pacing
import ./timeline
import ./trail { Trail }
import ./trek { Trek }

pub fn stretch(edit trek: Trek, clip: Int, frames: Int) {
  var wishes = pacing.wishes(trek.route, Trail(trek.route).leg_lengths, trek.pacing)
  timeline.stretch(edit wishes, clip, frames)
  for i, wish in wishes { hold(edit trek, i, wish.held) }
}

pub fn release(edit trek: Trek, clip: Int) { hold(edit trek, clip, none) }

pub fn release_all(edit trek: Trek) {
  for clip in 0..2 * trek.route.stops.size - 1 { release(edit trek, clip) }
}

fn hold(edit trek: Trek, clip: Int, length: timeline.ClipLength?) {
  if is_pause(clip) {
    trek.route.hold_pause(stop_of(clip), length)
  } else {
    trek.route.hold_leg(stop_of(clip), length)
  }
}
