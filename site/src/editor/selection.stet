// What's selected. Selecting a stop is the same as selecting its pause.
import ../rules/motion { pause_clip, stop_of }
import ../rules/sketch { Handle }
import ../rules/stage { Point }
import ./player
import ./project

type Choice = nothing | clip(Int) | bend(Point) | gap(Handle)

var choice = Choice.nothing

live stops = project.trek.route.stops

// An undo can take away what was chosen, so these check that it's still there.
pub live clip = if @choice is :clip(index) and stop_of(index) < @stops.size {
  some(index)
} else {
  none
}

pub live bend = if @choice is :bend(at) and @stops.any(stop => stop.bends.has(at)) {
  some(at)
} else {
  none
}

pub live gap = if @choice is :gap(handle) and sketch.handles(project.trek.route).has(handle) {
  some(handle)
} else {
  none
}

pub live stop = @clip.map(stop_of)
pub live point = if @stop is some(index) { some(@stops[index].at) } else { @bend else @gap?.at }

pub fn select_clip(index: Int) { @choice = :clip(index) }
pub fn select_stop(index: Int) { select_clip(pause_clip(index)) }
pub fn select_bend(at: Point) { @choice = :bend(at) }
pub fn select_gap(handle: Handle) { @choice = :gap(handle) }
pub fn clear() { @choice = :nothing }

// Selects a clip, and moves the playhead to its first frame.
pub fn go_to_clip(index: Int) {
  select_clip(index)
  if project.film is some(film) { player.seek(film.motion.timeline.start(index)) }
}
