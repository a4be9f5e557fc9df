import json
import test_tabs { BrowserTab, css, wait }
import ../rules/route { Place, Route }
import ../rules/route_fixtures { point, route_through }
import ../rules/trek { Trek }
import ./fixtures {
  circles, clip_lengths, enter, itinerary, open_file, open_with, picture, short_route,
}

with test_tabs

test "names, heights and days reach the film, and a run of typing is one step to undo" {
  tab = open_with(short_route())
  expect itinerary(tab) == ["Inn 1000 1", "Meadow 1800 1", "Col 3000 2", "Tarn 2200 2"]
  enter(tab, "Height of stop 3", "3250")
  enter(tab, "Day of stop 3", "3")
  tab.type("Name of stop 3", "Windy Gap")
  expect itinerary(tab)[2..] == ["Windy Gap 3250 3", "Tarn 2200 3"]
  expect picture(tab) == "Day 3 · Windy Gap · 3,250 m · 40.0 km"
  tab.click("Undo")
  expect itinerary(tab)[2] == "Col 3250 3"
}

test "a height or a day that can't be right is turned down" {
  tab = open_with(short_route())
  enter(tab, "Height of stop 2", "18000")
  enter(tab, "Day of stop 2", "0")
  enter(tab, "Height of stop 1", "")
  tab.click("Go to the start")
  expect itinerary(tab)[..2] == ["Inn 1000 1", "Meadow 1800 1"] and tab.is_disabled("Undo")
}

// Expects that an entry gets this advice, and that the field goes back to what it held.
fn expect_turned_down(tab: BrowserTab, field: Str, entry: Str, advice: Str) {
  before = tab.value(field)
  expect not tab.is_visible(advice)
  enter(tab, field, entry)
  expect tab.is_visible(advice)
  expect tab.value(field) == before and tab.is_disabled("Undo")
  wait(10s)
}

test "an entry that's out of range, or isn't a whole number, is told the range" {
  tab = open_with(short_route())
  for height in ["9001", "-501", "high", ""] {
    expect_turned_down(tab, "Height of stop 2", height, "Enter a height from -500 to 9000 meters.")
  }

  for day in ["0", "366", "1.5"] {
    expect_turned_down(tab, "Day of stop 2", day, "Enter a day from 1 to 365.")
  }

  tab.click("Trek")
  for width in ["0", "5001", "99999999999999999999"] {
    expect_turned_down(tab, "Width of the map (km)", width, "Enter a width from 1 to 5000 km.")
  }
}

test "both ends of each range are accepted" {
  tab = open_with(short_route())
  enter(tab, "Height of stop 1", "-500")
  enter(tab, "Height of stop 2", "9000")
  enter(tab, "Day of stop 3", "1")
  enter(tab, "Day of stop 4", "365")
  expect itinerary(tab) == ["Inn -500 1", "Meadow 9000 1", "Col 3000 1", "Tarn 2200 365"]
  tab.click("Trek")
  enter(tab, "Width of the map (km)", "1")
  expect tab.is_visible("365 days · 0.8 km · 9,500 m of climbing")
  enter(tab, "Width of the map (km)", "5000")
  expect tab.is_visible("365 days · 3906.3 km · 9,500 m of climbing")
}

test "stops can be removed until there are none" {
  tab = open_with(short_route())
  tab.click("Name of stop 2")
  tab.click("Remove this stop")
  expect itinerary(tab) == ["Inn 1000 1", "Col 3000 2", "Tarn 2200 2"]
  expect clip_lengths(tab).size == 5 and clip_lengths(tab).sum() == 1200
  for _ in 0..3 {
    tab.click("Name of stop 1")
    tab.click("Remove this stop")
  }

  expect picture(tab) == "An empty map"
}

test "the settings change the pacing and the distances" {
  tab = open_with(short_route())
  tab.click("Trek")
  expect tab.is_visible("2 days · 100.0 km · 2,000 m of climbing")
  tab.type("Screen time", "By distance walked")
  expect tab.texts(css(".days li")) == ["Day 1 8.00 s", "Day 2 32.00 s"]
  enter(tab, css(".settings [inputmode]"), "64")
  expect tab.is_visible("2 days · 50.0 km · 2,000 m of climbing")
}

test "each name is listed with the time that it's there" {
  tab = open_with(short_route())
  tab.click("Names")

  // Each appears 8 frames before its pause, and those begin on frames 0, 555, 731 and 1155.
  expect tab.texts(css(".report li button")) == [
    "Inn 0.00 s to the end",
    "Meadow 18.23 s to the end",
    "Col 24.10 s to the end",
    "Tarn 38.23 s to the end",
  ]
}

// Two stops in a corner, fenced in by the trail ahead so that there's room for one name.
fn crowded_corner() -> Route {
  var route = route_through([(32, 32), (32, 50), (32, 72), (600, 72), (600, 100), (32, 100)])
  for stop in copy route.stops { route.describe(stop.at, Place { name: "", height: 0 }) }
  route.describe(point(32, 32), Place { name: "The Upper Meadows", height: 0, priority: :high })
  route.describe(point(32, 50), Place { name: "The Lower Meadows", height: 0, priority: :low })
  route
}

test "a name with no room is reported, until its rival's priority lets it have a turn" {
  tab = open_with(crowded_corner())
  tab.click("No room for “The Lower Meadows”")
  expect tab.texts(css(".report li button"))
    == ["The Lower Meadows No clear space", "The Upper Meadows 0.00 s to the end"]
  tab.type("Priority of The Upper Meadows", "Low")

  // Day 1 has 240 frames, of which the last 36 are the second pause. That name comes 8 before it.
  expect tab.texts(css(".report li button"))
    == ["The Upper Meadows 0.00 s to 6.53 s", "The Lower Meadows 6.53 s to the end"]
  expect tab.count(css(".crowding button")) == 0
}

// Three names in that corner, on one day.
fn overcrowded_corner() -> Route {
  var route =
    route_through([(32, 32), (32, 41), (32, 50), (32, 72), (600, 72), (600, 100), (32, 100)])
  route.set_day(6, 1)
  for stop in copy route.stops { route.describe(stop.at, Place { name: "", height: 2000 }) }
  route.describe(point(32, 32), Place { name: "The Upper Meadows", height: 2000 })
  route.describe(point(32, 41), Place { name: "The Lost Meadows", height: 2000, priority: :low })
  route.describe(point(32, 50), Place { name: "The Lower Meadows", height: 2000, priority: :low })
  route
}

test "several names with no room are counted, ringed, listed first and warned of in an export" {
  set_time_limit(2m)
  tab = open_with(short_route())
  open_file(tab, json.encode(Trek { id: "", route: overcrowded_corner() }))
  expect circles(tab, "circle.crowded") == [(30, 40), (30, 50)]
  tab.click("No room for 2 names")
  expect tab.texts(css(".report li button")) == [
    "The Lost Meadows No clear space",
    "The Lower Meadows No clear space",
    "The Upper Meadows 0.00 s to the end",
  ]

  // A new height keeps the export waiting for the landscape, and so keeps its dialog open.
  tab.click("Stops")
  enter(tab, "Height of stop 5", "2100")
  tab.click("Export video")
  expect tab.is_visible("No room for 2 names, which will be left out.")
}
