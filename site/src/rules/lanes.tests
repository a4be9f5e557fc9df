// Lanes are judged on the finished trail, as it's painted.
import random
import ./curve
import ./route { Route }
import ./route_fixtures { crossings, crossings_of, leg_line, point, route_through }
import ./sample
import ./sketch
import ./stage { Point }
import ./trail { Trail }

fn walk(edit route: Route, bends: [(Int, Int)], to: (Int, Int)) {
  route.extend(bends.map(((x, y)) => point(x, y)), point(to.0, to.1))
}

// Straight out from (100, 300) to (700, 300), and back by these bends.
fn back_by(bends: [(Int, Int)]) -> Route {
  var route = route_through([(100, 300), (700, 300)])
  walk(edit route, bends, (100, 300))
  route
}

fn height_at(trail: Trail, leg: Int, across: Int) -> F64 {
  (line, x) = (leg_line(trail, leg), F64(across))
  for i in 1..line.size {
    (a, b) = (line[i - 1], line[i])
    if (a.x - x) * (b.x - x) <= 0.0 { return a.mix(b, (x - a.x) / (b.x - a.x)).y }
  }

  panic("the leg doesn't pass there")
}

// How far one leg is below another, at every tenth pixel of a range.
fn gaps(trail: Trail, out: Int = 1, back: Int = 2, from: Int = 120, to: Int = 680) -> List<F64> {
  List.filled_by((to - from) / 10 + 1, i => {
    height_at(trail, back, from + i * 10) - height_at(trail, out, from + i * 10)
  })
}

fn is_one_lane(gaps: [F64]) -> Bool {
  gaps.all(gap => gap.is_near(9.0, 0.3)) or gaps.all(gap => gap.is_near(-9.0, 0.3))
}

fn middle_of_leg(trail: Trail, to: Int) -> Vector {
  trail.point_at((trail.position_of(to - 1) + trail.position_of(to)) / 2)
}

// How far down the stage the middle of each leg is.
fn lanes_of(points: [(Int, Int)]) -> List<F64> {
  trail = Trail(route_through(points))
  List.filled_by(points.size - 1, leg => middle_of_leg(trail, leg + 1).y.round_to(1))
}

test "the way out and the way back lie side by side" {
  expect lanes_of([(100, 200), (400, 200), (100, 200)]) == [204.5, 195.5]
}

test "three passes get three lanes" {
  expect lanes_of([(100, 200), (400, 200), (100, 200), (400, 200)]) == [209.0, 191.0, 200.0]
}

test "a stretch that's walked twice in the same direction gets two lanes" {
  found = lanes_of([(100, 200), (400, 200), (250, 450), (100, 200), (400, 200)])
  expect (found[0], found[3]) == (204.5, 195.5)
}

test "a way back that's drawn a little to either side gets the same gap, on that side" {
  for miss in [-5, 5] {
    found = lanes_of([(100, 200), (400, 200), (400, 200 + miss), (100, 200 + miss)])
    expect (found[2] - found[0]).is_near(if miss > 0 { 9.0 } else { -9.0 }, 0.2)
  }
}

// Whether the first two legs never cross, and are a lane apart from six steps off their ends. That
// begins nearer the stops than `lie_apart` does.
fn is_unbraided(route: Route) -> Bool {
  trail = Trail(route)
  (out, back) = (leg_line(trail, 1), leg_line(trail, 2))
  crossings(trail, 1, 2) == 0
    and out[6..out.size - 6].all(at => back.all(other => (at - other).length() > 7.0))
}

test "a way back that bows to either side isn't braided with the way out" {
  expect is_unbraided(back_by([(400, each(270..331))]))
}

test "a way back that leaves the way out only in the middle keeps to that side throughout" {
  bends = [(600, 300), (500, 300), (400, each(270, 330)), (300, 300), (200, 300)]
  var route = route_through([(100, 300), (700, 300)])
  for (x, y) in bends { route.extend([], point(x, y)) }
  trail = Trail(route)
  for leg in 2..=6 { expect crossings(trail, 1, leg) == 0 }
}

test "a way back that was drawn across the way out crosses it once, if it gets 9 pixels away" {
  miss = each(-20, -9, -8, -3, 3, 8, 9, 20)
  route = back_by([(550, 300 + miss), (260, 300 - miss)])
  expect crossings(Trail(route), 1, 2) == if miss.abs() >= 9 { 1 } else { 0 }
}

test "a traced way back that's walked again makes three lanes that don't cross" {
  bend = (400, each(280, 288, 296, 304, 312, 320))
  var route = back_by([bend])
  walk(edit route, [bend], (700, 300))
  trail = Trail(route)
  expect [crossings(trail, 1, 2), crossings(trail, 1, 3), crossings(trail, 2, 3)] == [0, 0, 0]
}

type Bow = Int where -80 <= it <= 80
type Miss = Int where -20 <= it <= 20

test "a curve that's traced back in any direction isn't braided" (turn: u8, bow: Bow, miss: Miss) {
  (middle, along) = (vec2(640.0, 285.0), vec2(F64(turn).cos(), F64(turn).sin()))
  (start, end) = (Point.near(middle - along * 200.0), Point.near(middle + along * 200.0))
  var route = route_through([(start.x, start.y)])
  route.extend([Point.near(middle + along.perpendicular() * F64(bow))], end)
  route.extend([Point.near(middle + along.perpendicular() * F64(bow + miss))], start)
  expect is_unbraided(route)
}

test "trails that only cross aren't moved" {
  trail = Trail(route_through([(100, 300), (500, 300), (300, 100), (300, 500)]))
  expect (middle_of_leg(trail, 1) - vec2(300.0, 300.0)).length() < 1e-6
}

test "a winding way back keeps clear of the way out, except at the stops" {
  var route = route_through([(100, 300)])
  route.extend([point(180, 220), point(260, 330), point(350, 240)], point(450, 300))
  route.walk_back()
  expect is_unbraided(route)
}

test "a way back that wobbles across the way out is a lane from it" {
  (below, above) = each((302, 298), (306, 294), (308, 292))
  trail = Trail(back_by([(600, below), (500, above), (400, below), (300, above), (200, below)]))
  expect crossings(trail, 1, 2) == 0 and is_one_lane(gaps(trail))
}

test "a stroke that's traced back by another doesn't cross it" {
  var route = Route()
  for stroke in [
    [(100, 300), (250, 240), (400, 340), (550, 250), (700, 300)],
    [(700, 300), (550, 252), (400, 338), (250, 242), (100, 300)],
  ] {
    sketch.draw(edit route, stroke.map(((x, y)) => point(x, y)))
  }

  expect route.stops.size == 3 and crossings(Trail(route), 1, 2) == 0
}

test "a way back keeps its side through a stop" {
  var route = route_through([(100, 300), (400, 300), (700, 300)])
  walk(edit route, [(550, 303)], (400, 300))
  walk(edit route, [(250, 297)], (100, 300))
  trail = Trail(route)
  expect is_one_lane(
    gaps(trail, out: 1, back: 4, to: 380) + gaps(trail, out: 2, back: 3, from: 420)
  )
}

test "a way back that parts to one side is on that side from end to end" {
  (middle, side) = each((340, 1.0), (309, 1.0), (291, -1.0), (260, -1.0))
  trail = Trail(back_by([(620, 302), (540, 298), (400, middle), (260, 298), (180, 302)]))
  expect crossings(trail, 1, 2) == 0 and gaps(trail).all(gap => gap * side > 8.0)
}

test "a way back that parts to both sides crosses once" {
  trail = Trail(back_by([(620, 340), (540, 302), (460, 298), (380, 302), (300, 298), (200, 260)]))
  expect crossings(trail, 1, 2) == 1
  expect gaps(trail, from: 500).all(gap => gap > 8.0)
    and gaps(trail, to: 320).all(gap => gap < -8.0)
  expect crossings(Trail(back_by([(550, 360), (250, 240)])), 1, 2) == 1
}

test "three passes that wobble get three lanes" {
  var route = back_by([(550, 302), (400, 298), (250, 302)])
  walk(edit route, [(250, 297), (400, 303), (550, 297)], (700, 300))
  trail = Trail(route)
  for (one, other) in [(1, 2), (1, 3), (2, 3)] {
    expect crossings(trail, one, other) == 0
    expect gaps(trail, out: one, back: other).all(gap => gap.abs() > 8.5)
  }
}

test "a way back that's wholly to one side keeps that side" {
  miss = each(-12, -4, -1, 1, 4, 12)
  expect gaps(Trail(back_by([(400, 300 + miss)]))).all(gap => gap * F64(miss) > 0.0)
}

// The line that a pass is painted as, from one stop to a later one.
fn painted(trail: Trail, from: Int, to: Int) -> List<Vector> {
  trail.points[trail.marks[from]..trail.marks[to] + 1]
}

fn distance_to(line: [Vector], at: Vector) -> F64 {
  List.filled_by(line.size - 1, i => curve.distance_to_segment(at, line[i], line[i + 1])).min()
    else panic("a line has two points")
}

// Whether two lines never cross, and are at least this far apart except near the stops.
fn lie_apart(one: [Vector], other: [Vector], route: Route, least: F64) -> Bool {
  crossings_of(one, other) == 0 and one.all(at => {
    route.stops.any(stop => (stop.at.vector() - at).length() < 24.0)
      or distance_to(other, at) > least
  })
}

// A straight path of 440 pixels through the middle of the map, in any direction.
data Path { turn: u8 }

fn Path.along(self) -> Vector { vec2(F64(@turn).cos(), F64(@turn).sin()) }

fn Path.point(self, along: Int, right: Int) -> Point {
  Point.near(
    vec2(640.0, 285.0) + @along() * F64(along - 220) + @along().perpendicular() * F64(right)
  )
}

type Stride = Int where 16 <= it <= 120
type Wobble = Int where -8 <= it <= 8
type Detour = Int where -30 <= it <= 30
type Aim = wobble(Wobble) | detour(Detour)
data Stroke { stride: Stride, aim: Aim, is_stop: Bool }
type Strokes = List<Stroke> where it.size <= 12

// The rule, for a way back beside a straight way out. Its sides, in order, are those on which it's
// drawn 9 pixels or more away. If there are none, it keeps to one side.
test "lines cross only between partings to opposite sides" (path: Path, strokes: Strokes) {
  (home, top) = (path.point(0, 0), path.point(440, 0))
  var route = route_through([(home.x, home.y), (top.x, top.y)]), bends = List<Point>(), along = 440
  for stroke in strokes {
    along -= stroke.stride
    if along < 16 { break }
    at = path.point(along, match stroke.aim {
      :wobble(right) => right
      :detour(right) => right
    })

    if stroke.is_stop { route.extend(replace(edit bends, []), at) } else { bends.push(at) }
  }

  route.extend(bends, home)
  right = (top.vector() - home.vector()).normalize_or_zero().perpendicular()
  var drawn = List<F64>()
  for to in 2..route.stops.size {
    line = curve.smooth(route.leg_points(to).map(Point.vector))
    drawn += line.map(at => (at - home.vector()).dot(right))
  }

  // The trail's points are 3 pixels apart, so a peak that only grazes the limit may count or not.
  sides = sides_beyond(drawn, 9.0)
  if sides_beyond(drawn, 8.9) != sides or sides_beyond(drawn, 9.6) != sides { return }

  trail = Trail(route)
  (out, back) = (painted(trail, 0, 1), painted(trail, 1, route.stops.size - 1))
  expect crossings_of(out, back) == max(sides.size - 1, 0)

  // The lines are 5 pixels wide. A lane is left gradually, so they're closer where one swings away.
  if sides.size <= 1 {
    expect lie_apart(back, out, route, if sides.is_empty() { 5.0 } else { 4.0 })
  }

  // It sets off on the side of its first parting, or else on the only side that it's drawn on.
  hints = sides_beyond(drawn, 0.6)
  side = sides.first()
    else if hints.size == 1 and sides_beyond(drawn, 0.01) == hints { hints[0] } else { return }
  expect ((back[2] - out[out.size - 3]).dot(right) > 0.0) == side
}

test "the sharpest zigzag along a path leaves room between the lines" {
  path = Path { turn: 23 }
  var route = Route()
  route.extend([], path.point(0, 0))
  route.extend([], path.point(440, 0))
  route.extend([path.point(424, 5), path.point(408, -8), path.point(392, 8)], path.point(0, 0))
  trail = Trail(route)
  expect lie_apart(leg_line(trail, 2), leg_line(trail, 1), route, 6.0)
}

// Whether each turn to a new side is to the right, counting only offsets of at least `limit`.
fn sides_beyond(offsets: [F64], limit: F64) -> List<Bool> {
  var sides = List<Bool>()
  for offset in offsets {
    if offset.abs() >= limit and sides.last() != (offset > 0.0) { sides.push(offset > 0.0) }
  }

  sides
}

// Adds a pass along a path, within 3 pixels of it. It stops on the path at each of `stops`.
fn wander(edit route: Route, edit rng: random.Rng, path: Path, from: Int, stops: [Int]) {
  var along = from
  for stop in stops {
    var bends = List<Point>()
    loop {
      stride = 16 + rng.below(70)
      if (stop - along).abs() < stride + 16 { break }
      along += if stop > along { stride } else { -stride }
      bends.push(path.point(along, rng.below(5) - 2))
    }

    along = stop
    route.extend(bends, path.point(stop, 0))
  }
}

// Walks to and fro, with a list of stops for each pass, and says whether all lie side by side.
fn passes_lie_apart(path: Path, seed: Int, passes: [List<Int>], least: F64) -> Bool {
  var route = Route(), rng = random.new(seed), ends: List<Int> = [0], along = 0
  route.extend([], path.point(0, 0))
  for stops in passes {
    wander(edit route, edit rng, path, along, stops)
    along = stops[stops.size - 1]
    ends.push(route.stops.size - 1)
  }

  trail = Trail(route)
  lines = List.filled_by(passes.size, i => painted(trail, ends[i], ends[i + 1]))
  for i, line in lines {
    if not lines[..i].all(other => lie_apart(line, other, route, least)) { return false }
  }

  true
}

type Passes = Int where 2 <= it <= 5
type Camp = Int where 1 <= it <= 10

test "passes that wobble lie side by side, through the stops that they share" (
  path: Path,
  seed: u16,
  count: Passes,
  camp: Camp,
) {
  passes = List.filled_by(count, i => List<Int>() + [camp * 40, if i % 2 == 0 { 440 } else { 0 }])
  expect passes_lie_apart(path, seed, passes, 8.0)
}

test "passes make way for a stop that only one of them visits" (path: Path, seed: u16, camp: Camp) {
  var passes: List<List<Int>> = [[440], [0], [440]]
  passes[each(0..3)].insert(0, camp * 40)
  expect passes_lie_apart(path, seed, passes, 8.0)
}

test "a pass that turns back halfway keeps its side" (path: Path, seed: u16, camp: Camp) {
  expect passes_lie_apart(path, seed, [[440], [camp * 40], [440]], 8.0)
}

// Bends from one end of the way out to the other, at most `most` pixels from it.
fn wobbly_bends(edit rng: random.Rng, most: Int) -> List<(Int, Int)> {
  List.filled_by(5, i => (200 + i * 100, 300 - most + rng.below(2 * most + 1)))
}

test "two passes that part from each other don't cross a third that's near both" (seed: u16) {
  var rng = random.new(seed)
  var route = back_by(wobbly_bends(edit rng, 7).reversed())
  walk(edit route, wobbly_bends(edit rng, 7), (700, 300))
  trail = Trail(route)
  expect crossings(trail, 1, 2) == 0 and crossings(trail, 1, 3) == 0
}

test "a pass that joins two from one side and leaves by the other crosses each once" (seed: u16) {
  var rng = random.new(seed)
  var route = back_by(wobbly_bends(edit rng, 2).reversed())
  walk(edit route, [], (100, 280))
  walk(edit route, wobbly_bends(edit rng, 2), (720, 320))
  trail = Trail(route)
  expect [crossings(trail, 1, 2), crossings(trail, 1, 4), crossings(trail, 2, 4)] == [0, 1, 1]
}

test "four passes that are each wholly to one side keep the order that they were drawn in" {
  misses = each([0, 2, 4, 6], [0, -2, 3, -5], [0, 4, -3, 2], [0, -6, -2, -4])
  var route = route_through([(100, 300), (700, 300)])
  for i, miss in misses[1..] {
    walk(edit route, [(400, 300 + miss)], (100 + i % 2 * 600, 300))
  }

  (trail, legs) = (Trail(route), [1, 2, 3, 4])
  expect legs.sorted_by(leg => height_at(trail, leg, 400)) == legs.sorted_by(leg => misses[leg - 1])
}

test "the passes of a trail so long that its steps grow still don't cross" {
  set_time_limit(2m)
  passes = List.filled_by(24, i => List<Int>() + [if i % 2 == 0 { 440 } else { 0 }])
  expect passes_lie_apart(Path { turn: 1 }, 7, passes, 1.0)
}

test "two stops that are abreast are passed on the sides that they were put on" {
  var route = route_through([(100, 300), (400, 300), (700, 300)])
  walk(edit route, [(550, 306)], (402, 297))
  walk(edit route, [(250, 306)], (100, 300))
  trail = Trail(route)
  expect lie_apart(painted(trail, 0, 2), painted(trail, 2, 4), route, 8.0)
}

test "the way out makes way for a stop that the way back dives to" {
  var route = route_through([(420, 285), (860, 285)])
  walk(edit route, [(843, 305)], (826, 277))
  walk(edit route, [(810, 285)], (420, 285))
  trail = Trail(route)
  expect crossings_of(painted(trail, 0, 1), painted(trail, 1, 3)) == 0
}

test "the way out makes way for a stop that the way back bounces off" {
  var route = route_through([(420, 285), (860, 285)])
  walk(edit route, [(844, 296)], (828, 283))
  walk(edit route, [(812, 302), (796, 285)], (420, 285))
  trail = Trail(route)
  expect crossings_of(painted(trail, 0, 1), painted(trail, 1, 3)) == 0
}

test "lines that have to cross do so clear of a stop" {
  var route = route_through([(100, 300), (400, 300), (700, 300)])
  walk(edit route, [(620, 340), (540, 302)], (400, 300))
  walk(edit route, [(260, 298), (180, 260)], (100, 300))
  trail = Trail(route)
  expect crossings_of(painted(trail, 0, 2), painted(trail, 2, 4)) == 1
}

// Straight out, and back by some bends and one stop, each given by its way along and to the right.
fn crossings_back_by(
  path: Path,
  before: [(Int, Int)],
  stop: (Int, Int),
  after: [(Int, Int)],
) -> Int {
  var route = Route()
  route.extend([], path.point(0, 0))
  route.extend([], path.point(440, 0))
  route.extend(before.map(((along, right)) => path.point(along, right)), path.point(stop.0, stop.1))
  route.extend(after.map(((along, right)) => path.point(along, right)), path.point(0, 0))
  trail = Trail(route)
  crossings_of(painted(trail, 0, 1), painted(trail, 1, 3))
}

test "lines cross just once on a stretch that's too short to get clear of its stop" {
  (before, after) = ([(418, 0), (306, 0), (251, -13)], [(203, -5), (187, 10)])
  expect crossings_back_by(Path { turn: 254 }, before, (219, 8), after) == 1
}

test "the limit is 9 pixels for a way back that comes in steeply too" {
  expect crossings_back_by(Path { turn: 160 }, [], (424, -28), [(408, 9), (392, 1)]) == 1
  expect crossings_back_by(Path { turn: 229 }, [(420, 0), (385, 13)], (358, -9), []) == 0
}

// Draws a line with one stroke, and traces it back with another that sways by 2 pixels.
fn traced_back(line: [Vector], sway: F64) -> Route {
  valley = curve.divide(line, 200)
  traced = List.filled_by(valley.size, i => {
    valley[i] + curve.heading(valley, i).perpendicular() * (2.0 * (F64(i) / sway).sin())
  })

  var route = Route()
  for stroke in [valley, traced.reversed()] { sketch.draw(edit route, stroke.map(Point.near)) }
  route
}

test "forty valleys that are traced back within 2 pixels aren't twisted" {
  var rng = random.new(each(0..40))
  corners = List.filled_by(6, i => vec2(100.0 + 160.0 * F64(i), 220.0 + rng.float() * 140.0))
  route = traced_back(curve.smooth(corners), 3.0 + rng.float() * 12.0)
  trail = Trail(route)
  expect lie_apart(leg_line(trail, 1), leg_line(trail, 2), route, 8.0)
}

test "nor are forty steep ones with sharp corners" {
  var rng = random.new(each(0..40))
  corners = List.filled_by(6, i => vec2(100.0 + 200.0 * F64(i), 80.0 + rng.float() * 400.0))
  expect crossings(Trail(traced_back(corners, 3.0 + rng.float() * 12.0)), 1, 2) == 0
}

test "switchbacks that are traced back aren't twisted" (seed: u16, has_stops: Bool) {
  var rng = random.new(seed), route = route_through([(300, 100)]), bends = List<Point>()
  corners = List.filled_by(6, i => (300 + i % 2 * 140, 100 + i * 30))
  for i in [1, 2, 3, 4, 5, 4, 3, 2, 1, 0] {
    (x, y) = corners[i]
    if has_stops or i == 0 or i == 5 {
      route.extend(replace(edit bends, []), point(x, y))
    } else {
      bends.push(point(x + rng.below(5) - 2, y + rng.below(5) - 2))
    }
  }

  (trail, top) = (Trail(route), route.stops.size / 2)
  expect lie_apart(painted(trail, 0, top), painted(trail, top, 2 * top), route, 5.0)
}

test "an exact return is on the left, whatever the shape of the way out" (seed: u16) {
  var rng = random.new(seed), route = route_through([(100, 300)])
  for leg in 0..3 {
    ys = List.filled_by(3, _ => 260 + rng.below(80))
    walk(edit route, [(180 + leg * 240, ys[0]), (260 + leg * 240, ys[1])], (340 + leg * 240, ys[2]))
  }

  for _ in 0..3 { route.walk_back() }
  trail = Trail(route)
  for leg in 1..=3 {
    below = gaps(trail, out: leg, back: 7 - leg, from: leg * 240 - 120, to: leg * 240 + 80)
    expect below.all(gap => gap < -8.0)
  }
}

test "the sample's way back lies beside its way out" {
  route = sample.everest("").route
  trail = Trail(route)
  for (out, back) in [(1, 16), (2, 15), (6, 9), (7, 8)] {
    expect lie_apart(leg_line(trail, out), leg_line(trail, back), route, 8.0)
  }
}

// Up a path and back by a hairpin, whose arms end `spread` to each side. They're straight until
// they're `tip` from the turn. The way home retraces all that exactly.
fn rounds_hairpin(path: Path, spread: Int, tip: Int) -> Bool {
  near = spread * tip / 140
  bends = [path.point(140 - tip, -near), path.point(140, 0), path.point(140 - tip, near)]
  var route = Route()
  route.extend([], path.point(0, -spread))
  route.extend(bends, path.point(0, spread))
  route.walk_back()
  trail = Trail(route)

  // Blending narrows a lane round the tip, to a little under 4 pixels at worst.
  lie_apart(leg_line(trail, 1), leg_line(trail, 2), route, 3.5)
}

test "the way back goes round the tip of a tight hairpin" {
  expect rounds_hairpin(Path { turn: 0 }, 10, 15)
  expect rounds_hairpin(Path { turn: 72 }, 43, 19)
}

type Spread = Int where 6 <= it <= 140
type Tip = Int where 15 <= it <= 70

test "two passes lie side by side round any hairpin" (path: Path, spread: Spread, tip: Tip) {
  expect rounds_hairpin(path, spread, tip)
}
