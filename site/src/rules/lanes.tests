// Lanes are judged on the finished trail, as it's painted.
import ./route { Route }
import ./routes { crossings, leg_line, point, route_through }
import ./sketch
import ./trail { Trail }

fn walk(edit route: Route, bends: [(Int, Int)], to: (Int, Int)) {
  route.extend(bends.map(((x, y)) => point(x, y)), point(to.0, to.1))
}

// Straight out from (100, 300) to (700, 300), and back by these bends.
fn back_by(bends: [(Int, Int)]) -> Route {
  var route = route_through([(100, 300), (700, 300)])
  walk(edit route, bends, (100, 300))
  route
}

fn height_at(trail: Trail, leg: Int, across: Int) -> F64 {
  (line, x) = (leg_line(trail, leg), F64(across))
  for i in 1..line.size {
    (a, b) = (line[i - 1], line[i])
    if (a.x - x) * (b.x - x) <= 0.0 { return a.mix(b, (x - a.x) / (b.x - a.x)).y }
  }

  panic("the leg doesn't pass there")
}

// How far one leg is below another, at every tenth pixel of a range.
fn gaps(trail: Trail, out: Int = 1, back: Int = 2, from: Int = 120, to: Int = 680) -> List<F64> {
  List.filled_by((to - from) / 10 + 1, i => {
    height_at(trail, back, from + i * 10) - height_at(trail, out, from + i * 10)
  })
}

fn is_one_lane(gaps: [F64]) -> Bool {
  gaps.all(gap => gap.is_near(9.0, 0.3)) or gaps.all(gap => gap.is_near(-9.0, 0.3))
}

test "a way back that wobbles across the way out is a lane from it" {
  (below, above) = each((302, 298), (306, 294), (308, 292))
  trail = Trail(back_by([(600, below), (500, above), (400, below), (300, above), (200, below)]))
  expect crossings(trail, 1, 2) == 0 and is_one_lane(gaps(trail))
}

test "a stroke that's traced back by another doesn't cross it" {
  var route = Route()
  for stroke in [
    [(100, 300), (250, 240), (400, 340), (550, 250), (700, 300)],
    [(700, 300), (550, 252), (400, 338), (250, 242), (100, 300)],
  ] {
    sketch.draw(edit route, stroke.map(((x, y)) => point(x, y)))
  }

  expect route.stops.size == 3 and crossings(Trail(route), 1, 2) == 0
}

test "a way back keeps its side through a stop" {
  var route = route_through([(100, 300), (400, 300), (700, 300)])
  walk(edit route, [(550, 303)], (400, 300))
  walk(edit route, [(250, 297)], (100, 300))
  trail = Trail(route)
  expect is_one_lane(
    gaps(trail, out: 1, back: 4, to: 380) + gaps(trail, out: 2, back: 3, from: 420)
  )
}

test "a way back that parts to one side is on that side from end to end" {
  (middle, side) = each((340, 1.0), (309, 1.0), (291, -1.0), (260, -1.0))
  trail = Trail(back_by([(620, 302), (540, 298), (400, middle), (260, 298), (180, 302)]))
  expect crossings(trail, 1, 2) == 0 and gaps(trail).all(gap => gap * side > 8.0)
}

test "a way back that parts to both sides crosses once" {
  trail = Trail(back_by([(620, 340), (540, 302), (460, 298), (380, 302), (300, 298), (200, 260)]))
  expect crossings(trail, 1, 2) == 1
  expect gaps(trail, from: 500).all(gap => gap > 8.0)
    and gaps(trail, to: 320).all(gap => gap < -8.0)
  expect crossings(Trail(back_by([(550, 360), (250, 240)])), 1, 2) == 1
}

test "three passes that wobble get three lanes" {
  var route = back_by([(550, 302), (400, 298), (250, 302)])
  walk(edit route, [(250, 297), (400, 303), (550, 297)], (700, 300))
  trail = Trail(route)
  for (one, other) in [(1, 2), (1, 3), (2, 3)] {
    expect crossings(trail, one, other) == 0
    expect gaps(trail, out: one, back: other).all(gap => gap.abs() > 8.5)
  }
}

test "a way back that's wholly to one side keeps that side" {
  miss = each(-12, -4, -1, 1, 4, 12)
  expect gaps(Trail(back_by([(400, 300 + miss)]))).all(gap => gap * F64(miss) > 0.0)
}
