// These cover gpx_files.stet too, whose choices are judged by the trek that they give.
import json
import random
import ./curve
import ./film { Film }
import ./film_fixtures { film_of }
import ./gpx { Fix, Waypoint }
import ./route_fixtures { crossings_of, leg_line }
import ./gpx_fixtures {
  fix, fix_at, gpx_text, ridge, ridge_waypoints, timed, two_days_uphill, waypoint, with_a_rest_day,
}

fn file(name: Str, fixes: [Fix], waypoints: [Waypoint] = []) -> ChosenFile {
  ChosenFile { name, bytes: gpx_text([fixes.list()], waypoints: waypoints).into_bytes() }
}

fn opened_film(files: [ChosenFile]) -> Film { film_of(open(files).trek) }

fn stops(film: Film) -> List<Text> {
  film.trek.route.stops.map(it => "{it.place.name} {it.place.height} m, day {it.day}")
}

fn pixels(film: Film) -> List<(Int, Int)> { film.trek.route.stops.map(it => (it.at.x, it.at.y)) }

test "a track becomes a leg from a trailhead to a camp" {
  film = opened_film([file("Ridge.GPX", ridge())])
  expect film.trek.title == "Ridge" and film.trek.map_width == 32
  expect stops(film) == ["Trailhead 1000 m, day 1", "Camp 1 1500 m, day 1"]
  expect pixels(film) == [(640, 507), (640, 63)] and film.stop(1).bends.is_empty()
  expect film.summary() == "1 day · 11.1 km · 1,000 m of climbing"
  expect film.shot(600).marker.figures() == "2,000 m · 5.6 km"
}

test "a waypoint has its own height or else the track's, and no camp takes its name" {
  waypoints = [waypoint("Camp 1", fix(28.1, 84.0, height: 1700.0)), ridge_waypoints()[0]]
  text = gpx_text([ridge()[..26].list(), ridge()[26..].list()], waypoints: waypoints)
  film = opened_film([ChosenFile { name: "", bytes: text.into_bytes() }])
  expect stops(film) == [
    "Trailhead 1000 m, day 1",
    "Camp 2 1500 m, day 1",
    "High La 2000 m, day 2",
    "Camp 1 1700 m, day 2",
  ]
  expect pixels(film)[2] == (640, 285)
}

// The recorder stays on at the top, for nearly two days.
fn two_days_apart(scatter: F64, count: Int) -> Film {
  var rng = random.new(4)
  stay = List.filled_by(count, _ => {
    (turn, away) = (rng.float() * 6.283, scatter * rng.float().sqrt())
    fix_at(turn.cos() * away, 5559.754 + turn.sin() * away, height: 2000.0)
  })

  opened_film([
    file(
      "Ridge.gpx",
      timed(ridge()[..51], "2026-05-01T03:00:00Z")
        + timed(stay, "2026-05-01T03:50:01Z", apart: 100s)
        + timed(ridge()[51..], "2026-05-02T23:30:00Z"),
    ),
  ])
}

const three_days: List<Text> = [
  "Trailhead 1000 m, day 1",
  "Camp 1 2000 m, day 1",
  "Camp 2 1500 m, day 3",
]

test "days go by the sun, and a recorder that's left on changes nothing" {
  film = two_days_apart(0.0, 0)
  expect stops(film) == three_days and two_days_apart(8.0, 1500).trek == film.trek
}

test "wide jitter adds distance, but neither a stop nor a knot" {
  film = two_days_apart(80.0, 1500)
  expect stops(film) == three_days and film.distance() > 100.0
  expect curve.length(film.motion.trail.points) < 446.0

  // Halfway down, the marker's figures are still those of the ground that it's on.
  trail = film.motion.trail
  halfway = film.reading(2, (trail.position_of(1) + trail.position_of(2)) / 2)
  expect halfway.height.is_near(1750.0, 10.0)
}

test "files are joined by their times, and the way back runs beside the way out" {
  out = file("b.gpx", timed(ridge(), "2026-05-01T03:00:00Z"), waypoints: ridge_waypoints()[..1])
  back = file("a.gpx", timed(ridge(longitude: 84.0001).reversed(), "2026-05-02T03:00:00Z"))
  film = opened_film([back, out])
  expect film.trek.title == "b" and film.summary() == "2 days · 22.2 km · 1,500 m of climbing"
  expect stops(film) == [
    "Trailhead 1000 m, day 1",
    "High La 2000 m, day 1",
    "Camp 1 1500 m, day 1",
    "Trailhead 1000 m, day 2",
  ]

  trail = film.motion.trail
  (way_out, way_back) = (trail.points[..trail.marks[2] + 1], leg_line(trail, 3))
  expect pixels(film)[3] == pixels(film)[0] and crossings_of(way_out, way_back) == 0
  expect way_back[8..way_back.size - 8].all(at => 4.0 < curve.distance_to_line(at, way_out) < 12.0)
}

test "if any file has no time, they go by name, as a person would sort them" {
  film = opened_film([
    file("Day 10.gpx", timed(ridge()[51..], "2026-05-01T03:00:00Z")),
    file("day 2.gpx", ridge()[..51]),
  ])

  expect film.trek.title == "day 2" and stops(film)[2] == "Camp 2 1500 m, day 2"
}

test "small bumps aren't climbing, and a file with no heights is at 2,000 m" {
  bumpy = List.filled_by(101, i => Fix { ..ridge()[i], height: F64(1000 + i % 2 * 8) })
  expect opened_film([file("", bumpy)]).figures.climb == 0
    and open([file("", bumpy)]).notices.has_heights

  level = file("", ridge().map(it => Fix { ..it, height: none }))
  expect stops(opened_film([level])) == ["Trailhead 2000 m, day 1", "Camp 1 2000 m, day 1"]
  expect not open([level]).notices.has_heights
}

test "a track crosses the date line from left to right" {
  film = opened_film([file("", [fix(0.0, 179.95), fix(0.0, -179.95)])])
  expect film.distance().to_fixed(1) == "11.1" and film.trek.map_width == 13
  expect pixels(film) == [(93, 285), (1187, 285)]
}

fn reason(files: [ChosenFile]) -> Text {
  _ = open(files) catch refusal { return refusal.reason }
  "It opens."
}

test "a track that's too short, too wide or too long is refused with the reason" {
  short = file("x.gpx", [fix_at(0.0, 0.0), fix_at(0.0, 199.0)])
  expect reason([short]) == "x.gpx never gets 200 m from its start."
  expect reason([short, short]) == "The track in these files never gets 200 m from its start."
  expect reason([file("x.gpx", [fix(0.0, 0.0), fix(16.0, 0.0)])])
    == "x.gpx needs a map that’s over 5,000 km wide."

  days = [364, 365].map(apart => {
    reason([
      file("x.gpx", timed([ridge()[0], ridge()[9]], "2026-05-01T03:00:00Z", apart: 24h * apart)),
    ])
  })

  expect days == ["It opens.", "x.gpx lasts over 365 days."]

  halves = [0, 60].map(first => {
    fixes = List.filled_by(60, i => fix_at(0.0, F64(first + i) * 300.0))
    file(
      "x.gpx",
      timed(
        fixes,
        if first == 0 { "2026-01-01T03:00:00Z" } else { "2026-05-01T03:00:00Z" },
        apart: 24h,
      ),
    )
  })

  expect reason(halves) == "The track in these files needs over 100 stops, even without waypoints."
}

test "a rest day's file opens with the others, but not alone" {
  [up, rest, down] = with_a_rest_day() else panic("there are three days")
  film = opened_film([file("a.gpx", down), file("b.gpx", rest), file("c.gpx", up)])
  expect stops(film) == three_days
  expect film.summary() == "3 days · 11.3 km · 1,000 m of climbing"
  expect reason([file("b.gpx", rest)]) == "b.gpx never gets 200 m from its start."
}

test "a short file may come first or last, and may have a single point" {
  [up, rest, down] = with_a_rest_day() else panic("there are three days")
  short = file("rest", rest[..each(1, 5)])
  expect stops(opened_film([file("up", up), short])) == three_days[..2]
  expect stops(opened_film([short, file("down", down)]))
    == ["Trailhead 2000 m, day 1", "Camp 1 1500 m, day 2"]
}

test "files that are each too short open if they get 200 m together" {
  first = file("a", [fix_at(0.0, 0.0), fix_at(0.0, 150.0)])
  expect reason([first, file("b", [fix_at(0.0, 150.0), fix_at(0.0, 201.0)])]) == "It opens."
}

test "a recording that's chosen twice counts once, in any order" {
  (first, second) = two_days_uphill()
  files = [file("1.gpx", first), file("1 (1).gpx", first), file("2.gpx", second)]
  order = each([0, 1, 2], [0, 2, 1], [1, 0, 2], [1, 2, 0], [2, 0, 1], [2, 1, 0])
  chosen = order.map(i => files[i])
  film = opened_film(chosen)
  expect open(chosen).notices.copies == [CopiedFile { name: "1 (1).gpx", original: "1.gpx" }]
  expect film.summary() == "2 days · 11.1 km · 1,000 m of climbing"
  expect stops(film) == ["Trailhead 1000 m, day 1", "Camp 1 1500 m, day 1", "Camp 2 2000 m, day 2"]
}

test "a copy's waypoints are used, but one that both files have only once" {
  (first, second) = two_days_uphill()
  (lodge, spring) = (waypoint("Lodge", fix(28.05, 84.0)), waypoint("Spring", fix(28.02, 84.0)))
  files = [
    file("1.gpx", first, waypoints: [lodge]),
    file("1 (1).gpx", first, waypoints: [lodge, spring]),
    file("2.gpx", second),
  ]

  expect open(files).notices.left_out.is_empty()
  expect opened_film(files).summary() == "2 days · 11.1 km · 1,000 m of climbing"
  expect stops(opened_film(files)) == [
    "Trailhead 1000 m, day 1",
    "Spring 1200 m, day 1",
    "Lodge 1500 m, day 1",
    "Camp 1 2000 m, day 2",
  ]
}

test "the same walk on another day isn't a copy" {
  first = two_days_uphill().0
  film = opened_film([file("1.gpx", first), file("2.gpx", timed(first, "2026-05-02T03:00:00Z"))])
  expect film.summary() == "2 days · 16.7 km · 1,000 m of climbing"
}

// These often come back to within 200 m of where they've been.
type Offset = Int where -6 <= it <= 6
data Spot { east: Offset, north: Offset, height: u8? }
type Spots = List<Spot> where 1 <= it.size <= 5
type Days = List<Spots> where 1 <= it.size <= 4

fn Spot.fix(self, meters: F64) -> Fix {
  fix_at(F64(@east) * meters, F64(@north) * meters, height: @height.map(it => F64(it) * 0.7))
}

test "any trek has all of its track's distance, one place at each point, and reads back" (
  days: Days,
  huts: Spots,
  is_wide: Bool,
) {
  meters = if is_wide { 90_000.0 } else { 73.0 }
  parts = days.map(day => day.map(it => it.fix(meters)))
  text = gpx_text(parts, waypoints: huts.map(it => waypoint("Hut {it.east}", it.fix(meters))))
  opened = open([ChosenFile { name: "x", bytes: text.into_bytes() }]) catch refusal {
    expect refusal.reason == "x never gets 200 m from its start."
    return
  }

  film = film_of(opened.trek)
  walked = F64(Track(parts).points.last()?.walked else 0) / 100_000.0
  expect film.stop_count() == 1 or film.distance().is_near(walked, 0.001)
  expect Trek.read(json.encode(opened.trek)) == opened.trek

  named =
    Set.of(film.trek.route.stops.filter(it => it.place.name.starts_with("Hut")).map(it => it.at))
  expect named.size + opened.notices.left_out.size == huts.size
}

// The ways in which browsers and file managers name a copy.
table CopyName | before: Str | after: Str {
  same         | ""          | ""
  numbered     | ""          | " (1)"
  suffixed     | ""          | " - Copy"
  prefixed     | "Copy of "  | ""
}

type Copies = List<(u8, CopyName)> where 1 <= it.size <= 3

fn outcome(files: [ChosenFile]) -> (Trek, Bool, List<(Text, Omission)>)? {
  opened = open(files) catch _ { return none }
  (opened.trek, opened.notices.has_heights, opened.notices.left_out)
}

test "choosing copies of any files along with them changes nothing in the trek" (
  days: Days,
  huts: Spots,
  copies: Copies,
  has_times: Bool,
) {
  // Each day begins somewhere else, so that none of these is a copy of another.
  files = List.filled_by(days.size, i => {
    fixes = [fix_at(F64(i), 0.0)] + days[i].map(it => it.fix(173.0))
    waypoints = huts[min(i, huts.size)..].map(it => waypoint("Hut {it.east}", it.fix(173.0)))
    track = if has_times { timed(fixes, "2026-05-0{i + 1}T03:00:00Z") } else { fixes }
    file("Day {i + 1}.gpx", track, waypoints: waypoints)
  })

  extras = copies.map(((index, style)) => {
    original = files[Int(index) % files.size]
    ChosenFile { ..original, name: "{style.before}{stem(original.name)}{style.after}.gpx" }
  })

  expect outcome(extras + files) == outcome(files) and outcome(files + extras) == outcome(files)
}

type Difference = latitude | longitude | height | no_height | time | no_time | one_point_more

test "tracks that differ at all both count, even at a point that's too near another to keep" {
  // The second point is 11 m from the first.
  track =
    timed([0.0, 11.0, 500.0, 1000.0].map(y => fix_at(0.0, y, height: 9.0)), "2026-05-01T03:00:00Z")
  var other = track.list()
  at = each(0..track.size)
  match each(Difference.all) {
    :latitude => other[at].at.latitude += 1e-7
    :longitude => other[at].at.longitude += 1e-7
    :height => other[at].height = 9.01
    :no_height => other[at].height = none
    :time => other[at].time = track[at].time.map(it => it + 1ms)
    :no_time => other[at].time = none
    :one_point_more => other.insert(at, track[at])
  }

  files = [file("a.gpx", track), file("b.gpx", other)]
  expect opened_film(files).distance().to_fixed(1) == "3.0"
    and open(files).notices.copies.is_empty()
}

test "a copy may be written differently, and a waypoint that's too far off is listed once" {
  whole = file("a.gpx", ridge(), waypoints: ridge_waypoints())
  text = gpx_text([ridge()[..9].list(), ridge()[9..].list()], waypoints: ridge_waypoints())
  opened =
    open([whole, ChosenFile { name: "b.gpx", bytes: text.replace("00\"", "\"").into_bytes() }])
  expect opened.trek == open([whole]).trek and opened.notices.copies.map(it => it.name) == ["b.gpx"]
  expect opened.notices.left_out == [("Far Peak", Omission.too_far)]
}
