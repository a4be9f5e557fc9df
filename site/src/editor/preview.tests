import test_tabs { BrowserTab, wait }
import ../rules/route_fixtures { point }
import ./fixtures { color_at, first_day, open_with, second_day, short_route, third_day }

with test_tabs

fn seek(tab: BrowserTab, frame: Int) {
  tab.type("Playhead", "{frame}")
  wait(100ms)
}

// Whether there's any dark lettering along a row of the map.
fn has_ink(tab: BrowserTab, from: Int, to: Int, y: Int) -> Bool {
  List.filled_by(to - from, i => from + i).any(x => color_at(tab, x, y).1 < 70)
}

test "the trail and the profile are drawn as far as the marker, in each day's color" {
  tab = open_with(short_route())
  seek(tab, 300)
  expect color_at(tab, 150, 300) == first_day and color_at(tab, 250, 300) != first_day

  // The marker is 10 km along a chart of 100, and at 1,400 m on an axis from 0 to 3,000.
  expect color_at(tab, 200, 303) == first_day and color_at(tab, 528, 644) == first_day

  // At 17 km, the ground is at 1,716 m.
  expect color_at(tab, 584, 634) != first_day
  seek(tab, 731)
  expect color_at(tab, 584, 634) == first_day
  expect color_at(tab, 250, 300) == first_day and color_at(tab, 400, 300) == second_day
  expect color_at(tab, 500, 300) == second_day and color_at(tab, 768, 590) == second_day
  expect color_at(tab, 700, 300) != second_day
}

test "a stretch that's walked twice shows both days side by side" {
  var route = short_route()
  route.walk_back()
  tab = open_with(route)
  seek(tab, 1199)
  expect color_at(tab, 800, 305) == second_day and color_at(tab, 800, 295) == third_day
}

test "a way back that wobbles is painted on one side all the way" {
  var route = short_route()
  route.extend([point(950, 302), point(800, 298), point(650, 302)], point(500, 300))
  tab = open_with(route)
  seek(tab, 1199)
  for x in [650, 800, 950] {
    expect color_at(tab, x, 295) == second_day and color_at(tab, x, 304) == third_day
  }
}

test "a name is painted from its stop's pause on, and not long before" {
  tab = open_with(short_route())
  seek(tab, 1140)
  expect not has_ink(tab, 1122, 1140, 294)
  seek(tab, 1155)
  expect has_ink(tab, 1122, 1140, 294)
}
