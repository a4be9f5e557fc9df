import test_tabs { css, wait }
import ../rules/route { Route }
import ../rules/route_fixtures { point, route_through }
import ./fixtures {
  circles, clip_lengths, color_at, handles, itinerary, open_with, picture, saved_file, second_day,
  short_route, stroke,
}

with test_tabs

test "a route is drawn with strokes and clicks, and walked back" {
  tab = open_with(Route())
  expect tab.is_visible("Where does the trek begin?") and tab.is_disabled("Walk back")
  stroke(tab, [(100, 100), (200, 100), (300, 100), (300, 300)])
  stroke(tab, [(700, 300)])
  stroke(tab, [(702, 301)])
  tab.click("Walk back")
  expect itinerary(tab) == ["Trailhead 2000 1", "Camp 1 2000 1", "Camp 2 2000 2", "Camp 1 2000 3"]
  expect tab.texts(css(".days li")) == ["Day 1 13.33 s", "Day 2 13.33 s", "Day 3 13.33 s"]
  tab.click("Adjust")
  expect handles(tab, "stop") == [(100, 100), (300, 300), (700, 300)]
  expect handles(tab, "bend") == [(250, 100), (280, 100), (300, 100), (300, 120), (300, 150)]
}

test "stops that are clicked close together all get their names" {
  tab = open_with(Route())
  for at in [(300, 100), (575, 300), (600, 300), (625, 300), (900, 500)] { stroke(tab, [at]) }
  tab.click("Names")
  expect tab.texts(css(".report li b")) == ["Trailhead", "Camp 1", "Camp 2", "Camp 3", "Camp 4"]
  expect tab.texts(css(".report li small")).all(when => when.ends_with("to the end"))
}

test "a stop is dragged as one step, and can't leave the map" {
  tab = open_with(short_route())
  stroke(tab, [(1100, 300), (1000, 300), (900, 300)])
  expect handles(tab, "stop")[3] == (900, 300)
  stroke(tab, [(900, 300), (900, 700)])
  expect handles(tab, "stop")[3] == (900, 540)
  tab.click("Undo")
  tab.click("Undo")
  expect handles(tab, "stop")[3] == (1100, 300) and tab.is_disabled("Undo")
}

test "a click on a stop selects it and changes nothing" {
  tab = open_with(short_route())
  stroke(tab, [(505, 303), (506, 303)])
  expect tab.value("Kind") == "pass" and tab.is_disabled("Undo")
}

test "a bend is pulled out of a leg, made a stop, and removed again" {
  set_time_limit(2m)
  tab = open_with(short_route())
  stroke(tab, [(800, 300), (800, 200)])
  expect handles(tab, "bend") == [(800, 200)]
  tab.click("Make it a stop")
  expect itinerary(tab)[2..] == ["Col 3000 2", "Camp 1 2600 2", "Tarn 2200 2"]
  tab.click("Remove this stop")
  expect handles(tab, "bend") == [(790, 210), (800, 200), (810, 210)]
  for at in [(800, 200), (786, 205), (814, 205)] {
    stroke(tab, [at])
    tab.click("Remove the bend")
  }

  expect handles(tab, "bend").is_empty() and picture(tab) == "Day 2 · Tarn · 2,200 m · 100.0 km"
}

test "removing a stop at a corner leaves the line there, and is undone in one step" {
  set_time_limit(2m)
  tab = open_with(Route())
  for at in [(200, 450), (700, 450), (700, 100)] { stroke(tab, [at]) }
  before = saved_file(tab)
  tab.click("Adjust")
  stroke(tab, [(700, 450)])
  tab.click("Remove this stop")
  expect itinerary(tab).size == 2 and clip_lengths(tab).size == 3
  expect clip_lengths(tab).sum() == 1200

  // The one leg that's left ends on the second day.
  for (x, y) in [(300, 450), (550, 450), (698, 449), (700, 330), (700, 180)] {
    expect color_at(tab, x, y) == second_day
  }

  tab.click("Undo")
  expect saved_file(tab) == before
}

test "a touch that's interrupted leaves the route as it was" {
  set_time_limit(2m)
  tab = open_with(short_route())
  tab.finger_down("Map", 500.0, 300.0)
  tab.finger_move("Map", 500.0, 100.0)
  expect handles(tab, "stop")[2] == (500, 100)
  tab.cancel_touch()
  tab.click("Draw")
  tab.finger_down("Map", 1100.0, 300.0)
  tab.finger_move("Map", 1100.0, 100.0)
  tab.cancel_touch()
  expect picture(tab) == "Day 2 · Tarn · 2,200 m · 100.0 km" and tab.is_disabled("Undo")
}

test "a second finger doesn't join in a drag" {
  set_time_limit(2m)
  tab = open_with(short_route())
  tab.finger_down("Map", 500.0, 300.0)
  tab.finger_down("Map", 300.0, 300.0, finger: 2)
  tab.finger_move("Map", 300.0, 500.0, finger: 2)
  tab.finger_up(finger: 2)
  tab.finger_move("Map", 500.0, 100.0)
  tab.finger_up()
  expect handles(tab, "stop") == [(100, 300), (300, 300), (500, 100), (1100, 300)]
}

test "a route can be made with the keyboard" {
  tab = open_with(Route())
  tab.press_in("Map", "enter")
  tab.press("enter")
  for _ in 0..5 { tab.press("right") }
  expect picture(tab) == "Day 1 · Camp 1 · 2,000 m · 11.0 km"
}

test "a bend is pulled out, moved and removed with the keyboard" {
  set_time_limit(2m)
  tab = open_with(short_route())
  for key in ["n", "n", "up", "up", "up", "up", "up"] { tab.press(key) }
  expect handles(tab, "bend") == [(200, 280)]
  for key in ["escape", "n", "n", "n", "down", "down", "down", "down", "down"] { tab.press(key) }
  expect handles(tab, "bend") == [(200, 300)]
  tab.press("delete")
  expect handles(tab, "bend").is_empty() and itinerary(tab).size == 4
}

test "the keys reach every handle that the pointer can, once each and in both directions" {
  var route = route_through([(100, 300)])
  route.extend([point(200, 200), point(300, 300)], point(500, 300))
  route.extend([point(600, 400)], point(700, 300))
  route.walk_back()
  route.extend([point(300, 500)], point(100, 300))
  tab = open_with(route)
  drawn = handles(tab, "stop") + handles(tab, "bend") + handles(tab, "gap")
  key = each("n", "p")
  var reached = List<(Int, Int)>()
  for _ in drawn {
    tab.press(key)
    reached += circles(tab, "circle.selected")
  }

  expect reached.sorted() == drawn.sorted()
}

test "a circuit is closed with the keyboard" {
  tab = open_with(short_route())
  tab.press("n")
  tab.press("r")
  expect itinerary(tab)[3..] == ["Tarn 2200 2", "Inn 1000 3"]
}

test "a stop that's nudged past a bend leaves the bend where it was" {
  set_time_limit(2m)
  var route = route_through([(100, 300)])
  route.extend([point(300, 100), point(480, 300)], point(500, 300))
  tab = open_with(route)
  tab.click("Name of stop 2")
  for _ in 0..10 { tab.press_in("Map", "left") }
  expect handles(tab, "bend") == [(300, 100), (480, 300)] and handles(tab, "stop")[1] == (460, 300)
}

test "a full route says so, and keeps its length" {
  tab = open_with(route_through(List.filled_by(100, i => (100 + i % 20 * 50, 100 + i / 20 * 80))))
  tab.click("Draw")
  stroke(tab, [(1200, 500)])
  expect tab.is_visible("Forty seconds has room for 100 stops at most.")
  expect tab.count(css(".clip")) == 199 and tab.is_disabled("Undo")
}

test "choosing a stop on the map brings its row into sight" {
  tab = open_with(route_through(List.filled_by(60, i => (100 + i % 20 * 50, 100 + i / 20 * 80))))
  stroke(tab, [(1050, 260)])
  wait(500ms)
  expect tab.bounding_box("Name of stop 60").overlaps(tab.bounding_box(css("#stop-table")))
}
