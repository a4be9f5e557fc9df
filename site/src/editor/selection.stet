// What's selected. Selecting a stop is the same as selecting its pause.
import ../rules/motion { pause_clip, stop_of }
import ./player
import ./project

var chosen_clip: Int? = none

// An undo can take away what was chosen.
pub live clip = if @chosen_clip is some(chosen)
    and stop_of(chosen) < project.trek.route.stops.size {
  some(chosen)
} else {
  none
}

pub live stop = @clip.map(stop_of)

pub fn select_clip(index: Int) { @chosen_clip = index }
pub fn select_stop(index: Int) { select_clip(pause_clip(index)) }
pub fn clear() { @chosen_clip = none }

// Selects a clip, and moves the playhead to its first frame.
pub fn go_to_clip(index: Int) {
  select_clip(index)
  if project.film is some(film) { player.seek(film.motion.timeline.start(index)) }
}
