import ./gpx { Fix }
import ./gpx_fixtures { fix, fix_at, ridge, waypoint }

fn stops_on(parts: [List<Fix>], waypoints: [Waypoint] = []) -> Stops? {
  track = Track(parts)
  find(track, waypoints, try Projection.fitting(track.points.map(point => point.at)))
}

// Each day goes through some points, which are given in meters east and north.
fn days_through(days: [List<(Int, Int)>]) -> List<List<Fix>> {
  days.map(day => day.map(((east, north)) => fix_at(F64(east), F64(north))))
}

// For each visit, its place's name or the meters to where that was found, its own meters, and its
// day.
fn described(days: [List<(Int, Int)>], waypoints: [(Str, Int, Int)] = []) -> List<Text> {
  named = waypoints.map(((name, east, north)) => waypoint(name, fix_at(F64(east), F64(north))))
  stops = stops_on(days_through(days), waypoints: named) else panic("there are few")
  stops.visits.map(visit => {
    place = visit.site.waypoint?.name else "{(visit.site.point.walked + 50) / 100}"
    "{place} at {(visit.point.walked + 50) / 100}, day {visit.point.day}"
  })
}

test "a waypoint stops at the nearest point of its first pass, even in a gap" {
  // The way back is nearer, and the first pass is nearest after it turns.
  days: List<List<(Int, Int)>> = [[(0, 0), (0, 1000), (100, 1000), (100, 3000), (190, 0)]]
  expect described(days, waypoints: [("Hut", 190, 1050)])[1] == "Hut at 1150, day 1"
}

test "a waypoint in the gap after a day's last point is reached on the next day" {
  expect described([[(0, 0), (0, 1000)], [(0, 3000)]], waypoints: [("Hut", 199, 2000)])
    == ["0 at 0, day 1", "1000 at 1000, day 1", "Hut at 2000, day 2", "3000 at 3000, day 2"]
}

test "the start and a day's end visit the nearest place, even a waypoint's that's still to come" {
  days: List<List<(Int, Int)>> = [[(0, 0), (0, 1000), (0, 2000), (0, 1140)], [(0, 3000), (0, 10)]]
  expect described(days, waypoints: [("Near", 0, 1250), ("Far", 0, 1000), ("Inn", 0, 150)]) == [
    "Inn at 0, day 1",
    "Far at 1000, day 1",
    "Near at 1250, day 1",
    "Near at 2860, day 1",
    "Inn at 7710, day 2",
  ]
}

test "a day that stays near its camp makes no stop, but one that goes over 200 m away does" {
  (away, count) = each((195, 3), (205, 4))
  found = described([[(0, 0), (0, 1000)], [(away, 1000), (30, 1000)], [(30, 2000)]])
  expect found.size == count and found[1] == "1000 at 1000, day 1"
}

test "what's walked round the last place belongs to the last leg" {
  expect described([[(0, 0), (0, 1000)], [(100, 1000)]]) == ["0 at 0, day 1", "1000 at 1100, day 1"]
}

test "on a wide map, days that end on one pixel visit one place" {
  stops = stops_on([[fix(0.0, 0.0), fix(0.0, 30.0)], [fix(0.0, 30.003)], [fix(0.0, 40.0)]])
  visits = stops?.visits else panic("there are few")
  expect visits.map(visit => visit.point.day) == [1, 1, 2, 3] and visits[1].site == visits[2].site
}

test "a waypoint across the date line is found" {
  stops = stops_on([[fix(0.0, 179.95), fix(0.0, -179.95)]], waypoints: [
    waypoint("Hut", fix(0.0, -179.99)),
  ])
  expect stops?.visits.size == 3
}

test "waypoints are left out if they're too far off, or on another's pixel" {
  waypoints = [("Far", 201.0, 3000.0), ("Hut", 199.0, 3000.0), ("Spring", -50.0, 3001.0)].map(
    ((name, east, north)) => waypoint(name, fix_at(east, north))
  )
  stops = stops_on([ridge()], waypoints: waypoints) else panic("there are few")
  expect stops.left_out == [("Far", :too_far), ("Spring", :same_pixel)]
  expect stops.visits[1].site.waypoint?.name == "Hut"
}

test "of too many waypoints, the last in the file go first" {
  // They run from north to south, and the first stands in for the day's end.
  waypoints = List.filled_by(120, i => waypoint("{i}", fix_at(0.0, 11_100.0 - F64(i) * 80.0)))
  stops = stops_on([ridge()], waypoints: waypoints) else panic("there are few days")
  expect stops.visits.size == 100
  expect stops.left_out == List.filled_by(21, i => ("{99 + i}", Omission.too_many))
}

test "there's room for 99 days that end at different places" {
  days = List.filled_by(101, i => List<Fix>() + [fix_at(0.0, F64(i) * 300.0)])
  expect stops_on(days[..100])?.visits.size == 100 and stops_on(days) is none
}

type Step = Int where -4 <= it <= 4
type Way = List<(Step, Step)> where 1 <= it.size <= 6

test "a waypoint's stop is where a walk in small steps finds it" (way: Way, hut: (Step, Step)) {
  corners = [(0.0, 0.0), (0.0, 900.0)] + way.map(((x, y)) => (F64(x) * 151.0, F64(y) * 163.0))
  goal = fix_at(F64(hut.0) * 101.0 + 7.0, F64(hut.1) * 107.0 + 3.0)
  track = Track([corners.map(((east, north)) => fix_at(east, north))])
  var least = F64.infinity()
  for i in 0..(track.points.size - 1) * 2000 {
    at = track.points[i / 2000].toward(track.points[i / 2000 + 1], F64(i % 2000 + 1) / 2000.0).at
    away =
      min(at.distance(goal.at), if i == 0 { track.points[0].at.distance(goal.at) } else { 1e9 })
    if away > 200.0 and least <= 200.0 { break }
    least = min(least, away)
  }

  // A pass that only grazes the limit may count or not.
  if least.is_near(200.0, 0.1) { return }
  found = first_pass(track, sections_of(track), goal.at)
  expect if found is some(point) {
    point.at.distance(goal.at).is_near(least, 0.5)
  } else {
    least > 200.0
  }
}
