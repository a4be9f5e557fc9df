// Names are judged in the finished film.
import json
import vectors { vec2 }
import ./film { Film }
import ./film_fixtures { film_along, film_of }
import ./name_look { line, opacity }
import ./name_owners { has_line }
import ./placement { Rect }
import ./route { Place, Priority }
import ./route_fixtures { Edits, over_a_hill, point, route_after, route_through }
import ./sample
import ./stage { Point, Vector }

// The label of the place that a stop visits. A place with no name has none.
fn label_of(film: Film, stop: Int) -> read Label? {
  film.labels.first_where(label => film.stop(label.request.stop).at == film.stop(stop).at)
}

test "a name is fully there as the marker arrives, and a blank one is neither shown nor reported" {
  film = film_along(over_a_hill())
  spot = label_of(film, 1)?.spot else panic("there's room")
  expect [546, 547, 555, 1199].map(frame => opacity(spot, frame)) == [0.0, 0.125, 1.0, 1.0]
  expect film.labels.size == 2 and film.crowded_out().is_empty()
  expect film.clip_name(3) == "Top to Stop 3"
}

test "a name moves to the side that the trail doesn't leave by" {
  eastward =
    film_along(route_through([(300, 200), (600, 200)])).labels[0].spot else panic("there's room")
  westward =
    film_along(route_through([(300, 200), (50, 200)])).labels[0].spot else panic("there's room")
  expect eastward.box.bottom < 200 and westward.box.left > 300
}

test "a name keeps off the trail behind and the scale bar when it can" {
  arrival =
    film_along(route_through([(600, 200), (300, 200)])).labels[1].spot else panic("there's room")
  low = film_along(route_through([(100, 538)])).labels[0].spot else panic("there's room")
  expect arrival.box.bottom < 200 and low.box.bottom <= 542
}

test "a name that's fenced in by the trail ahead waits for a later visit, when that's behind" {
  var route = route_through([(300, 300)])
  zigzag = List.filled_by(20, i => point(40 + i % 2 * 600, 150 + i * 15))
  route.extend(zigzag, point(900, 300))
  expect film_along(route).crowded_out() == [0]

  route.extend([], point(300, 300))
  film = film_along(route)
  expect label_of(film, 2)?.spot?.from == film.motion.pause_start(2) - 8
}

// Two stops in a corner, fenced in by the trail ahead so that there's room for one long name.
fn pen_for_one(first: Priority, second: Priority) -> Film {
  var route = route_through([(32, 32), (32, 50), (32, 72), (600, 72), (600, 100), (32, 100)])

  // A long single day makes the two come too close together to take turns.
  for row in 0..6 { route.extend([], point(32 + row % 2 * 600, 200 + row * 30)) }
  route.set_day(11, 1)
  route.describe(point(32, 32), Place { name: "The first long name", height: 0, priority: first })
  route.describe(point(32, 50), Place { name: "The other long name", height: 0, priority: second })
  for stop in copy route.stops[2..] { route.describe(stop.at, Place { name: "", height: 0 }) }
  film_along(route)
}

test "when two names compete, the one with the lower priority is reported" {
  for (higher, lower) in [(Priority.high, Priority.normal), (:high, :low), (:normal, :low)] {
    expect pen_for_one(higher, lower).crowded_out() == [1]
    expect pen_for_one(lower, higher).crowded_out() == [0]
  }
}

test "between equal priorities, the later stop wins" {
  for priority in Priority.all { expect pen_for_one(priority, priority).crowded_out() == [0] }
}

test "a place that a file names only on its second visit still gets its name" {
  text = json.encode(route_through([(100, 200), (400, 200), (100, 200)]))
  (before, some(after)) = text.cut_text("Trailhead") else panic("that's the first stop's name")
  film = film_along(json.decode<Route>("{before}{after}"))
  expect label_of(film, 2)?.spot?.from == film.motion.pause_start(2) - 8
}

type Letters = Int where 1 <= it <= 40

// The claims would all hold of a film that reported every name.
test "a name with the map to itself is shown, wherever its stop is" (at: Point, letters: Letters) {
  var route = route_through([(at.x, at.y)])
  route.describe(at, Place { name: "富".repeat(letters), height: 0 })
  expect label_of(film_along(route), 0)?.spot is not none
}

fn distance(box: Rect, point: Vector) -> F64 {
  nearest = point.max(vec2(F64(box.left), F64(box.top))).min(vec2(F64(box.right), F64(box.bottom)))
  (point - nearest).length()
}

// Whether a name has a line of 14 pixels or more, from its box to the edge of its stop.
fn is_tied(box: Rect, stop: Point) -> Bool {
  [from, to] = line(box, stop)
  has_line(box, stop)
    and (from - stop.vector()).length() < 12.01
    and distance(box, to) == 0.0
    and (to - from).length() >= 14.0
}

// The stops whose names might be taken for another's.
fn mistakable(film: Film) -> List<Int> {
  film.labels.filter_map(label => {
    (box, own) = ((try label.spot).box, film.stop(label.request.stop).at)
    away = distance(box, own.vector())
    is_nearest = film.trek.route.stops.all(other => {
      other.at == own or away + 3.0 <= distance(box, other.at.vector())
    })

    if is_nearest or is_tied(box, own) { none } else { label.request.stop }
  })
}

test "nearby stops are all named, and none has another's name beside it" {
  middle = each([(600, 300), (630, 300)].list(), [(575, 300), (600, 300), (625, 300)].list())
  film = film_along(route_through([(300, 100)] + middle + [(900, 500)]))
  expect film.labels.size == film.stop_count() and film.crowded_out().is_empty()
  expect mistakable(film) == []
}

// Some of these stops have no name, and some are visited twice.
type Offset = Int where -12 <= it <= 12
type Huddle = List<(Offset, Offset, Letters?)> where 2 <= it.size <= 8

test "however stops huddle, a viewer can tell whose each name is" (near: Point, huddle: Huddle) {
  var route = Route()
  for (x, y, letters) in huddle {
    at = Point.near(near.vector() + vec2(F64(x), F64(y)) * 4.0)
    route.extend([], at)
    route.describe(at, Place { name: "n".repeat(letters else 0), height: 0 })
  }

  expect mistakable(film_along(route)) == []
}

test "the sample's names are where they always were, and come at the same frames" {
  film = film_of(sample.everest(""))
  spots = film.labels.filter_map(label => label.spot)
  expect spots.map(it => it.box.left)
    == [12, 134, 267, 453, 715, 957, 1079, 1122, 798, 957, 823, 587]
  expect spots.map(it => it.box.top) == [403, 301, 275, 437, 503, 349, 351, 481, 275, 179, 25, 129]
  expect spots.map(it => it.from) == [0, 77, 162, 262, 362, 462, 527, 577, 762, 821, 877, 962]
  expect spots.all(it => it.until == 1200) and mistakable(film) == []
}

test "no name is ever off the map, on a stop, or on the trail ahead" (edits: Edits) {
  route = route_after(edits)
  if route.stops.is_empty() { return }
  film = film_along(route)
  trail = film.motion.trail
  for spot in film.labels.filter_map(label => label.spot) {
    box = spot.box
    expect box.left >= 0 and box.top >= 0 and box.right <= 1280 and box.bottom <= 570
    expect route.stops.all(stop => distance(box, stop.at.vector()) >= 12.0)
    ahead = trail.between(film.shot(spot.from).position, trail.position_of(route.stops.size - 1))
    expect ahead.all(point => distance(box, point) >= 8.99)
  }
}

test "each place's name is either shown through one of its pauses, or reported" (edits: Edits) {
  route = route_after(edits)
  if route.stops.is_empty() { return }
  film = film_along(route)
  expect film.labels.size == Set.of(route.stops.map(stop => stop.at)).size
  for label in film.labels {
    stop = label.request.stop
    spot = label.spot else {
      expect film.crowded_out().has(stop)
      continue
    }

    visits =
      List.filled_by(route.stops.size, i => i).filter(i => film.stop(i).at == film.stop(stop).at)
    expect visits.any(visit => {
      opacity(spot, film.motion.pause_start(visit)) == 1.0
        and opacity(spot, film.motion.pause_end(visit) - 1) == 1.0
    })
  }
}
