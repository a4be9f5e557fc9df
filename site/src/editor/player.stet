// The playhead.
import ../rules/timeline { Frame, frames_per_second, last_frame }

// The last frame has the whole trek in it, so that's the one to open on.
pub var frame: Frame = last_frame
pub var is_playing = false

pub fn seek(to: Int) {
  @is_playing = false
  @frame = to.clamp(0, last_frame)
}

pub fn toggle() {
  if not @is_playing and @frame == last_frame { @frame = 0 }
  @is_playing = not @is_playing
}

task play {
  run while @is_playing

  var before = await Window.next_frame(), exact = F64(@frame)
  while @frame < last_frame {
    now = await Window.next_frame()

    // A hidden tab gets no frames, and shouldn't skip ahead when it's shown again.
    exact += min(now - before, 250.0) * F64(frames_per_second) / 1000.0
    before = now
    @frame = exact.to_int_clamped(0, last_frame)
  }

  @is_playing = false
}

pub fn seconds(frames: Int) -> Text { "{(F64(frames) / F64(frames_per_second)).to_fixed(2)} s" }
