// Where the marker is in each frame. Clips take turns: a pause at the first stop, then a leg and a
// pause for each of the others.
import ./timeline { Frame, Timeline }
import ./trail { Trail }

pub fn pause_clip(stop: Int) -> Int { 2 * stop }
pub fn leg_clip(to: Int) -> Int { 2 * to - 1 }
pub fn is_pause(clip: Int) -> Bool { clip % 2 == 0 }

// The stop that a clip waits at, or leads to.
pub fn stop_of(clip: Int) -> Int { (clip + 1) / 2 }

pub data Motion { trail: Trail, timeline: Timeline }
  where timeline.clip_count() == 2 * trail.marks.size - 1

pub fn Motion.pause_start(self, stop: Int) -> Int { @timeline.start(pause_clip(stop)) }
pub fn Motion.pause_end(self, stop: Int) -> Int { @timeline.end(pause_clip(stop)) }

// How far along the trail the marker is.
pub fn Motion.position(self, frame: Frame) -> Int {
  // It reaches each stop on the very frame where that pause begins, and not one before.
  claim every stop in 0..@trail.marks.size {
    (result >= @trail.position_of(stop)) == (frame >= @pause_start(stop))
  }

  // It doesn't leave until the pause is over.
  claim every stop in 0..@trail.marks.size {
    if frame < @pause_end(stop) { result <= @trail.position_of(stop) }
  }

  clip = @timeline.clip_at(frame)
  goal = @trail.position_of(stop_of(clip))
  if is_pause(clip) { return goal }

  origin = @trail.position_of(stop_of(clip) - 1)
  origin + eased(goal - origin, frame - @timeline.start(clip), @timeline.length(clip))
}

// How much of a distance is covered after some of its frames. This is half a steady walk and half a
// smooth start and stop. With no steady part, the marker would creep, and seem to arrive early.
fn eased(distance: Int, elapsed: Int, frames: Int) -> Int {
  require distance > 0 and 0 <= elapsed < frames
  claim 0 <= result < distance
  claim result == distance * progress(elapsed, frames) / (2 * frames * frames * frames)

  left = frames - elapsed
  whole = 2 * frames * frames * frames
  to_go = left * (frames * frames + left * (frames + 2 * elapsed))
  distance * (whole - to_go) / whole
}

expect [0, 25, 50, 75, 99].map(elapsed => eased(1000, elapsed, 100)) == [0, 203, 500, 796, 994]

pub proof fn never_goes_back(motion: Motion, earlier: Frame, later: Frame) {
  require earlier <= later
  claim motion.position(earlier) <= motion.position(later)

  clip = motion.timeline.clip_at(earlier)
  if clip == motion.timeline.clip_at(later) and not is_pause(clip) {
    distance = motion.trail.position_of(stop_of(clip)) - motion.trail.position_of(stop_of(clip) - 1)
    start = motion.timeline.start(clip)
    easing_never_goes_back(distance, earlier - start, later - start, motion.timeline.length(clip))
  }
}

proof fn easing_never_goes_back(distance: Int, a: Int, b: Int, frames: Int) {
  require 0 < distance <= Int.max_value() and 0 <= a <= b < frames <= 1200
  claim eased(distance, a, frames) <= eased(distance, b, frames)

  prove progress(a, frames) <= progress(b, frames)
}

// The part of the distance that `eased` has covered, out of twice the cube of `frames`.
spec fn progress(elapsed: Int, frames: Int) -> Int {
  elapsed * (frames * frames + 3 * frames * elapsed - 2 * elapsed * elapsed)
}
