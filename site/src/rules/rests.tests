import json
import ./film_fixtures { film_of, lengths_of, trek_along }
import ./profile { Profile }
import ./route { Day, Place, Route }
import ./route_fixtures { lodge_route, point, route_through }
import ./sample
import ./timing

fn ticked(route: Route) -> Trek { Trek { ..trek_along(route), shows_rest_days: true } }

fn cleared(trek: Trek) -> Trek { Trek { ..trek, shows_rest_days: none } }

test "each rest day adds a second to its stop's pause, and the walking days share the rest" {
  trek = ticked(lodge_route([1, 1, 3]))
  expect lengths_of(cleared(trek)) == [45, 510, 45, 555, 45]
  expect lengths_of(Trek { ..trek, shows_rest_days: false }) == [45, 510, 45, 555, 45]
  expect lengths_of(trek) == [45, 495, 75, 540, 45]
  expect lengths_of(Trek { ..trek, pacing: :distance }) == [45, 300, 75, 735, 45]
  expect lengths_of(ticked(lodge_route([1, 1, 5]))) == [45, 465, 135, 510, 45]
  expect lengths_of(ticked(lodge_route([1, 3, 4]))) == [75, 517, 45, 518, 45]
}

test "with no rest day, ticking the box changes no frame" {
  trek = each(sample.everest(""), Trek { id: "", route: lodge_route([3, 3, 4]) })
  (before, after) = (film_of(trek), film_of(Trek { ..trek, shows_rest_days: true }))
  expect after.motion == before.motion and after.labels == before.labels
  for frame in 0..1200 { expect after.shot(frame) == before.shot(frame) }
}

test "a stretch holds the part of a pause before its rest days, and a file keeps both" {
  var trek = ticked(lodge_route([1, 1, 3]))
  timing.stretch(edit trek, 2, 120)
  expect lengths_of(trek)[2] == 120 and lengths_of(cleared(trek))[2] == 90
  expect Trek.read(json.encode(trek)) == trek
  trek.route.set_day(2, 4)
  expect lengths_of(trek)[2] == 150
  timing.stretch(edit trek, 2, 0)
  expect lengths_of(trek)[2] == 66
  timing.stretch(edit trek, 2, 1200)
  expect lengths_of(trek) == [6, 6, 1176, 6, 6]
  timing.release(edit trek, 2)
  expect lengths_of(trek)[2] == 105
}

test "stretching another clip takes nothing from a rest day" {
  var trek = ticked(lodge_route([1, 1, 3]))
  timing.stretch(edit trek, 1, 1200)
  expect lengths_of(trek) == [6, 1146, 36, 6, 6]
}

test "a hold that leaves no room for a rest day is set aside, until the box is cleared" {
  var trek = cleared(ticked(lodge_route([1, 1, 3])))
  timing.stretch(edit trek, 1, 1147)
  trek.shows_rest_days = true
  expect lengths_of(trek) == [45, 495, 75, 540, 45] and lengths_of(cleared(trek))[1] == 1147
}

test "rest days are shortened only if forty seconds can't hold them" {
  expect [41, 42, 365].map(last => day_length(ticked(lodge_route([1, 1, last])))) == [30, 29, 3]
  expect lengths_of(ticked(lodge_route([1, 1, 41]))) == [6, 6, 1176, 6, 6]
  expect lengths_of(ticked(lodge_route([1, 41, 41]))) == [1176, 6, 6, 6, 6]

  // Forty rest days of 29 frames leave 20 for each walking day.
  expect lengths_of(ticked(lodge_route([1, 1, 42]))) == [6, 7, 7 + 1160, 13, 7]
}

// A stop a day, and then the last one on this day.
fn long_trek(stops: Int, last: Day) -> Trek {
  var route = route_through(List.filled_by(stops, i => (100 + i * 10, 100)))
  route.set_day(stops - 1, last)
  ticked(route)
}

test "the most stops leave the rest days six frames in all" {
  expect [100, 101, 105, 106, 365].map(last => day_length(long_trek(100, last))) == [6, 3, 1, 0, 0]
  expect lengths_of(long_trek(100, 100))[196..] == [12, 6, 6]
  expect lengths_of(long_trek(100, 365)).sum() == 1200
}

// Each caption, with the frame where it begins.
fn captions(trek: Trek) -> List<Text> {
  film = film_of(trek)
  shots = List.filled_by(1200, frame => film.shot(frame))
  shots
    .chunks_by(shot => (shot.day, film.caption(shot)))
    .map(run => "{run[0].frame}: Day {run[0].day}, {film.caption(run[0])}")
}

test "a rest day has its own caption, at the end of the earlier stop's pause" {
  expect captions(ticked(lodge_route([1, 1, 3]))) == [
    "0: Day 1, Trailhead",
    "45: Day 1, Trailhead to Lodge",
    "540: Day 1, Lodge",
    "585: Day 2, Rest day at Lodge",
    "615: Day 3, Lodge to Top",
    "1155: Day 3, Top",
  ]
  expect captions(ticked(lodge_route([1, 3, 4])))[..3]
    == ["0: Day 1, Trailhead", "45: Day 2, Rest day at Trailhead", "75: Day 3, Trailhead to Lodge"]
}

test "rest days come in order, and name no stop that has no name" {
  var route = lodge_route([1, 1, 5])
  route.describe(point(500, 300), Place { name: each("", "  "), height: 3000 })
  expect captions(ticked(route))[2..7] == [
    "510: Day 1, Stop 2",
    "555: Day 2, Rest day",
    "585: Day 3, Rest day",
    "615: Day 4, Rest day",
    "645: Day 5, Stop 2 to Top",
  ]
}

// Most of these leave a second for each rest day, and the longest gap doesn't.
table Gap | days: Int {
  same    | 0
  next    | 1
  one     | 2
  three   | 4
  many    | 38
}

type Gaps = List<Gap> where 1 <= it.size <= 8
type Stretches = List<(u8, u16)> where it.size <= 3

test "the caption and the list of days agree with a plain count of the days" (
  gaps: Gaps,
  stretches: Stretches,
  stretches_first: Bool,
  pacing: trek.Pacing,
) {
  var route = route_through(List.filled_by(gaps.size + 1, i => (100 + i * i * 15, 100)))
  for i, gap in gaps { route.set_day(i + 1, route.stops[i].day + gap.days) }
  clips = 2 * gaps.size + 1
  var made = Trek { id: "", route, pacing, shows_rest_days: not stretches_first }
  for (clip, frames) in stretches { timing.stretch(edit made, Int(clip) % clips, Int(frames)) }
  made.shows_rest_days = true
  (film, plain) = (film_of(made), film_of(cleared(made)))

  all_days = List.filled_by(route.stops[gaps.size].day, i => i + 1)
  rest_days = all_days.filter(day => route.stops.all(stop => stop.day != day))
  var length = 30
  while rest_days.size * length + clips * 6 > 1200 { length -= 1 }

  runs =
    List.filled_by(1200, frame => film.shot(frame)).chunks_by(shot => shot.day).map(it => it.list())
  expect runs.map(run => run[0].day) == all_days
  expect film.days().map(it => (it.day, it.frames, it.is_rest))
    == runs.map(run => (run[0].day, run.size, rest_days.has(run[0].day)))
  for run in runs.filter(run => rest_days.has(run[0].day)) {
    stop = route.stops.count(it => it.day < run[0].day) - 1
    arrival = plain.shot(plain.motion.pause_start(stop))
    expect run.size == length and run.all(shot => shot.marker == arrival.marker)
    expect run.all(shot => film.caption(shot) == "Rest day at {route.stops[stop].place.name}")
  }

  expect film.summary() == plain.summary() and Profile(film) == Profile(plain)
}
