import ./film_fixtures { lengths_of, trek_along }
import ./route_fixtures { Edits, route_after, route_through }

// Day 1 has a leg of 100, and day 2 has legs of 100 and 300.
fn two_days() -> Trek {
  var route = route_through([(100, 100), (200, 100), (300, 100), (600, 100)])
  route.set_day(3, 2)
  trek_along(route)
}

test "each day gets the same time, however far it goes" {
  // On day 2, the legs get 7 frames each, and share 600 - 90 - 14 = 496 more as 1 to 3.
  expect lengths_of(two_days()) == [45, 510, 45, 131, 45, 379, 45]
}

test "by distance, a day that's four times as far gets four times as long" {
  found = lengths_of(Trek { ..two_days(), pacing: :distance })
  expect (found[..3].sum(), found[3..].sum()) == (240, 960)
}

test "a first day with no walking gets only a pause" {
  var route = route_through([(100, 100), (200, 100)])
  route.set_day(1, 2)
  expect lengths_of(trek_along(route)) == [45, 1110, 45]
}

test "a single stop has the whole film" {
  expect lengths_of(trek_along(route_through([(100, 100)]))) == [1200]
}

test "a day with too many stops for its share borrows from the others" {
  var route = route_through(List.filled_by(80, i => (100 + i * 10, 100)))
  route.set_day(60, 1)
  found = lengths_of(trek_along(route))
  expect found.sum() == 1200 and found[..121].all(length => length <= 7)
}

test "days that have room for their clips are within a frame of each other" (edits: Edits) {
  route = route_after(edits)
  days = days_of(route).filter(day => day.end > 1)
  if days.is_empty() or days.any(day => (day.end - day.first) * 30 > 1150 / days.size) { return }
  found = lengths_of(trek_along(route))
  totals = days.map(day => found[max(2 * day.first - 1, 0)..2 * day.end - 1].sum())
  expect totals.all(a => totals.all(b => a - b <= 1))
}
