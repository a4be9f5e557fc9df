// The trek that a first visit shows. Its names and heights are real, but its map is only a sketch.
import ./route { Day, Height, Kind, Place, Priority, Route }
import ./stage { Point }
import ./trek { Trek }

pub fn everest(id: Str) -> Trek {
  var route = Route()
  walk(edit route, 1, [(84, 420)], place("Lukla", 2860, :village, :high))
  walk(edit route, 1, [(128, 384), (180, 388), (232, 348)], place("Phakding", 2610, :village, :low))
  walk(
    edit route,
    2,
    [(290, 330), (348, 356), (416, 322)],
    place("Namche Bazaar", 3440, :village, :high),
  )
  walk(edit route, 3, [(462, 366), (520, 372), (566, 424)], place("Tengboche", 3860, :village))
  walk(edit route, 4, [(630, 440), (688, 486), (762, 484)], place("Dingboche", 4410, :village))
  walk(edit route, 5, [(820, 440), (884, 436), (944, 396)], place("Lobuche", 4940, :camp))
  walk(edit route, 6, [(1004, 412), (1066, 398)], place("Gorak Shep", 5164, :camp, :low))
  walk(edit route, 6, [(1122, 420), (1172, 462)], place("Base Camp", 5364, :camp, :high))
  walk_back(edit route, 7)
  walk_back(edit route, 7)
  walk(edit route, 8, [(900, 350), (892, 292)], place("Dzongla", 4830, :camp, :low))
  walk(edit route, 9, [(932, 250), (938, 196)], place("Cho La", 5420, :pass, :high))
  walk(edit route, 9, [(892, 160), (896, 116), (852, 78)], place("Gokyo", 4790, :lake, :high))
  walk(edit route, 10, [(770, 104), (700, 160), (612, 182)], place("Dole", 4038, :camp))
  route.extend([Point { x: 548, y: 238 }, Point { x: 470, y: 258 }], Point { x: 416, y: 322 })
  walk_back(edit route, 12)
  walk_back(edit route, 12)
  Trek { id, title: "Everest and the Gokyo Lakes", route, map_width: 45 }
}

fn place(name: Str, height: Height, kind: Kind, priority: Priority = :normal) -> Place {
  Place { name, height, kind, priority }
}

fn walk(edit route: Route, day: Day, path: [(Int, Int)], to: Place) {
  points = path.map(((x, y)) => Point { x, y })
  end = points[points.size - 1]
  route.extend(points[..points.size - 1], end)
  route.describe(end, to)
  route.set_day(route.stops.size - 1, day)
}

fn walk_back(edit route: Route, day: Day) {
  route.walk_back()
  route.set_day(route.stops.size - 1, day)
}
