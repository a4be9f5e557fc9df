// What a name has to keep clear of, besides other names.
import ./motion { Motion, never_goes_back }
import ./name_promises { comes_within, is_past }
import ./placement { Rect, Spot }
import ./route { Route }
import ./scale_bar
import ./stage { Vector, stage_width }
import ./timeline { last_frame, total_frames }
import ./trail { units_per_step }

// These are from the middle of the line, and of a stop's symbol. The marker fits inside both.
const trail_clearance = 9.0
pub const stop_clearance = 12.0

// The trail ahead, the stops and the scale bar.
pub spec fn all_obstacles(route: Route, motion: Motion) -> [Spot] {
  obstacles(route, trail_ahead(motion))
}

pub fn obstacles(route: Route, trail: [Spot]) -> List<Spot> {
  claim result.size == trail.size + route.stops.size + 1
  claim every i in 0..trail.size { result[i] == trail[i] }
  claim every i in 0..route.stops.size {
    spot = result[trail.size + i]
    at = route.stops[i].at.vector()
    spot.from == 0 and spot.until == total_frames and fences(spot.box, 12.0, at, at)
  }

  symbols = route.stops.map(stop => around(stop.at.vector(), stop.at.vector(), stop_clearance))
  fixed = (symbols + [scale_bar.box]).map(box => Spot { box, from: 0, until: total_frames })
  trail + fixed
}

// Each step of the trail is an obstacle until the marker has left it behind.
pub fn trail_ahead(motion: Motion) -> List<Spot> {
  claim result.size == motion.trail.points.size - 1
  claim every end in 1..motion.trail.points.size { guards_step(result[end - 1], motion, end) }

  points = motion.trail.points
  var spots = List<Spot>(), frame = 0
  for end in 1..points.size {
    while frame < last_frame and motion.position(frame) <= end * units_per_step { frame += 1 }
    prove every later in frame + 1..total_frames { is_past(motion, later, end) } by {
      never_goes_back(motion, frame, later)
    }

    box = around(points[end - 1], points[end], trail_clearance)
    spots.push(Spot { box, from: 0, until: frame + 1 })
  }

  spots
}

spec fn guards_step(obstacle: Spot, motion: Motion, end: Int) -> Bool {
  points = motion.trail.points
  1 <= end < points.size
    and fences(obstacle.box, 9.0, points[end - 1], points[end])
    and obstacle.from == 0
    and every frame in obstacle.until..total_frames { is_past(motion, frame, end) }
}

// Whether no box can come within `gap` of a line without overlapping the fence.
spec fn fences(fence: Rect, gap: F64, a: Vector, b: Vector) -> Bool {
  every box: Rect {
    if comes_within(box, gap, a, b) { box.overlaps(fence) }
  }
}

fn around(a: Vector, b: Vector, clearance: F64) -> Rect {
  claim fences(result, clearance, a, b)

  Rect {
    left: pixel_below(min(a.x, b.x) - clearance),
    top: pixel_below(min(a.y, b.y) - clearance),
    right: pixel_above(max(a.x, b.x) + clearance),
    bottom: pixel_above(max(a.y, b.y) + clearance),
  }
}

fn pixel_below(edge: F64) -> Int {
  claim every pixel in 0..=stage_width {
    if edge < F64(pixel) { result < pixel }
  }

  edge.floor().to_int_clamped()
}

fn pixel_above(edge: F64) -> Int {
  claim every pixel in 0..=stage_width {
    if F64(pixel) < edge { pixel < result }
  }

  edge.ceil().to_int_clamped()
}
