// Opens GPX files in the page. Several at once are left to test/gpx_files.mjs.
import test_tabs { BrowserTab, css }
import ../rules/gpx { Fix }
import ../rules/gpx_fixtures { fix, gpx_text, ridge, ridge_waypoints, ridge_with_name }
import ./fixtures {
  clip_lengths, color_at, enter, first_day, handles, itinerary, open_file, open_with, picture,
  short_route, stroke, titles,
}

with test_tabs

fn open_gpx(text: Str) -> BrowserTab {
  tab = open_with(short_route())
  open_file(tab, text, name: "Ridge.gpx")
  tab
}

fn totals(tab: BrowserTab) -> Text {
  tab.click("Trek")
  found = tab.texts(css(".settings label small"))[0]
  tab.click("Stops")
  found
}

fn report(tab: BrowserTab) -> List<Text> { tab.texts(css(".gpx-report p")) }

test "a GPX file opens as a new trek, which can be walked back and given a new height" {
  set_time_limit(2m)
  tab = open_gpx(gpx_text([ridge()]))
  expect titles(tab) == ["Over the Col", "Ridge"] and report(tab).is_empty()
  expect itinerary(tab) == ["Trailhead 1000 1", "Camp 1 1500 1"]
  expect clip_lengths(tab) == [45, 1110, 45]
  expect totals(tab) == "1 day · 11.1 km · 1,000 m of climbing"

  // The profile peaks halfway, at the top of its chart.
  expect color_at(tab, 848, 590) == first_day

  tab.click("Draw")
  tab.click("Walk back")
  expect totals(tab) == "2 days · 22.2 km · 1,500 m of climbing"
  tab.click("Undo")
  enter(tab, "Height of stop 2", "1700")
  tab.reload()
  tab.type("Playhead", "600")
  expect picture(tab) == "Day 1 · Trailhead to Camp 1 · 2,100 m · 5.6 km"
  expect totals(tab) == "1 day · 11.1 km · 1,100 m of climbing"
}

test "waypoints become stops or are listed, and no change to the line changes the totals" {
  set_time_limit(3m)
  tab = open_gpx(gpx_text([ridge()], waypoints: ridge_waypoints()))
  expect itinerary(tab) == ["Trailhead 1000 1", "High La 2000 1", "Lodge 1500 1"]
  expect report(tab) == ["Left out, over 200 m from the track: Far Peak"]
  tab.click("Got it")
  expect report(tab).is_empty()

  same = "1 day · 11.1 km · 1,000 m of climbing"
  stroke(tab, [(640, 285)])
  tab.click("Remove this stop")
  expect itinerary(tab).size == 2 and totals(tab) == same
  stroke(tab, [(640, 63), (740, 63)])
  expect handles(tab, "stop")[1] == (740, 60) and totals(tab) == same
  tab.click("Trek")
  expect tab.value("Width of the map (km)") == "32"
  enter(tab, "Width of the map (km)", "64")
  expect totals(tab) == same
  stroke(tab, [handles(tab, "gap")[0], (500, 400)])
  expect handles(tab, "bend").size == 2 and totals(tab) == same
  tab.click("Make it a stop")
  expect itinerary(tab).size == 3 and totals(tab) == same
}

test "a file with no heights says so, but not over another trek" {
  tab = open_gpx(gpx_text([ridge().map(it => Fix { ..it, height: none })]))
  expect itinerary(tab) == ["Trailhead 2000 1", "Camp 1 2000 1"]
  expect report(tab) == ["The file had no heights, so its track is at 2,000 m."]
  tab.click("New trek")
  expect report(tab).is_empty()
}

test "a name in Windows-1252 has its own punctuation and letters" {
  name = concat(["Hillary", [0x92], "s Camp ", [0x96], " ", [0x8a], "krlatica H", [0xfc], "tte"])
  declaration = "<?xml version=\"1.0\" encoding=\"{each("windows-1252", "ISO-8859-1")}\"?>"
  tab = open_with(short_route())
  open_file(tab, ridge_with_name(name, declaration), name: "Camp.gpx")
  expect tab.value("Name of stop 2") == "Hillary’s Camp – Škrlatica Hütte"
  tab.click("Pause at Hillary’s Camp – Škrlatica Hütte, 1.50 s")
  expect picture(tab) == "Day 1 · Hillary’s Camp – Škrlatica Hütte · 2,000 m · 5.6 km"
}

test "a file that's refused says why, and changes nothing" {
  whole = gpx_text([ridge()])
  tab = open_with(short_route())
  before = itinerary(tab)
  for text in [
    Text(whole[..whole.size / 2]),
    gpx_text([ridge() + [fix(95.0, 84.0)]]),
    gpx_text([], waypoints: ridge_waypoints()),
  ] {
    open_file(tab, text, name: "Ridge.gpx")
  }

  expect tab.texts(css(".toast")) == [
    "Ridge.gpx has no track or route. ×",
    "Ridge.gpx has an impossible position: latitude “95.0000000”, longitude “84.0000000”. ×",
    "Ridge.gpx is broken: it ends too soon, on line 50. ×",
  ]
  expect titles(tab) == ["Over the Col"] and itinerary(tab) == before and tab.is_disabled("Undo")
}
