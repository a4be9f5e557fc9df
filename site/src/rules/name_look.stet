// What the painter needs of a name that has been placed: its line, and how it fades.
import vectors { vec2 }
import ./name_obstacles { stop_clearance }
import ./name_owners { nearest_point }
import ./placement { Rect, Spot }
import ./stage { Point, Vector }
import ./timeline { total_frames }

pub const fade_frames = 8

// The line from a stop to its name, which begins clear of the stop's symbol.
pub fn line(box: Rect, stop: Point) -> [Vector; 2] {
  (x, y) = nearest_point(box, stop)
  (middle, end) = (stop.vector(), vec2(F64(x), F64(y)))
  [middle + (end - middle).normalize_or_zero() * stop_clearance, end]
}

// From 0 to 1. A name that's there at either end of the film doesn't fade there.
pub fn opacity(spot: Spot, frame: Int) -> F64 {
  if not spot.has_frame(frame) { return 0.0 }
  since = if spot.from == 0 { fade_frames } else { frame - spot.from + 1 }
  left = if spot.until == total_frames { fade_frames } else { spot.until - frame }
  F64(min(min(since, left), fade_frames)) / F64(fade_frames)
}
