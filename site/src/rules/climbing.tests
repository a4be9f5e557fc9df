import ./route_fixtures { point, record, recorded_route, set_height }

fn climbing_over(heights: [F64]) -> Int { climbing(recorded_route(heights)) }

test climbing_over {
  [1000.0, 2000.0, 1500.0]                 => 1000
  [1000.0, 1009.9, 1000.0, 1009.9, 1000.0] => 0
  [1000.0, 1010.0, 1000.0, 1010.0, 1000.0] => 20
  [1000.0, 1004.0, 1008.0, 1012.0, 1013.0] => 13
  [1000.0, 1100.0, 1091.0, 1200.0]         => 200
  [1200.0, 1100.0, 1109.0, 1000.0]         => 0
}

test "a rise runs on through a stop, and a drawn leg counts every meter" {
  var route = recorded_route([1000.0, 1006.0])
  record(edit route, [1006.0, 1012.0], point(800, 300))
  expect climbing(route) == 12
  route.extend([], point(900, 300))
  set_height(edit route, point(900, 300), 1015)
  expect climbing(route) == 15
}

// The most that can be gained from rises that don't overlap, if each costs just under 10 m to take.
// Returns that, and then what those rises add up to.
fn best_rises(heights: [Int]) -> (Int, Int) {
  var best = List.filled(heights.size + 1, (0, 0))
  for top in 0..heights.size {
    best[top + 1] = best[top]
    for foot in 0..top {
      rise = heights[top] - heights[foot]
      best[top + 1] = max(best[top + 1], (best[foot].0 + rise * 100 - 999, best[foot].1 + rise))
    }
  }

  best[heights.size]
}

type Small = Int where 0 <= it <= 30
type Heights = List<Small> where 2 <= it.size <= 14

test "the climbing is that of the rises that are worth 10 m" (heights: Heights) {
  expect climbing_over(heights.map(it => F64(it))) == best_rises(heights.map(it => Int(it))).1
}
