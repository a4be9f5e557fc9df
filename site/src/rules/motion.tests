import ./pacing
import ./route_fixtures { Edits, route_after }
import ./trek { Trek }

test "the marker never goes back, and is drawn on each stop as its pause begins" (edits: Edits) {
  route = route_after(edits)
  if route.stops.is_empty() { return }
  trail = Trail(route)
  wishes = pacing.wishes(Trek { id: "", route }, trail)
  motion = Motion { trail, timeline: Timeline(wishes) }
  for frame in 1..1200 { expect motion.position(frame - 1) <= motion.position(frame) }
  for i, stop in route.stops {
    expect trail.point_at(motion.position(motion.pause_start(i))) == stop.at.vector()
  }
}
