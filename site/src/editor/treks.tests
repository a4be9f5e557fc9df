import test_tabs { css, open_blank_tab, open_tab }
import ./fixtures {
  clip_lengths, color_at, enter, itinerary, open_file, open_with, pick, picture, second_day,
  short_route, titles,
}

with test_tabs

test "a copy is changed on its own, and undo doesn't reach across treks" {
  tab = open_with(short_route())
  pick(tab, "Make a copy")
  tab.type("Name of stop 1", "Hut")
  tab.reload()
  expect itinerary(tab)[0] == "Hut 1000 1"
  tab.type("Name of stop 1", "Barn")
  pick(tab, "Over the Col")
  expect itinerary(tab)[0] == "Inn 1000 1" and tab.is_disabled("Undo")
  expect titles(tab) == ["Over the Col", "Copy of Over the Col"]
}

test "the sample is added afresh, whatever has been typed into the first" {
  set_time_limit(2m)
  tab = open_tab("/")
  enter(tab, "Height of stop 1", "3,100")
  expect itinerary(tab)[0] == "Lukla 3100 1"
  enter(tab, "Height of stop 1", "31,00")
  expect itinerary(tab)[0] == "Lukla 3100 1"
  expect tab.is_visible("Enter a height from -500 to 9000 meters.")

  pick(tab, "Add the sample trek")
  expect titles(tab) == ["Everest and the Gokyo Lakes", "Everest and the Gokyo Lakes"]
  expect itinerary(tab)[0] == "Lukla 2860 1"
  tab.click("Trek")
  expect tab.is_visible("12 days · 98.4 km · 3,594 m of climbing")

  tab.click("Stops")
  tab.click("Treks")
  tab.click(css("[role=menuitemradio][aria-checked=false]"))
  expect itinerary(tab)[0] == "Lukla 3100 1"
}

test "a trek is deleted only once that's confirmed, and deleting the last leaves a blank one" {
  tab = open_with(short_route())
  pick(tab, "Delete this trek")
  tab.click("Cancel")
  expect titles(tab) == ["Over the Col"]
  pick(tab, "Delete this trek")
  tab.click("Delete")
  expect picture(tab) == "An empty map" and titles(tab).is_empty()
  tab.press_in("Map", "enter")
  tab.click("New trek")
  expect titles(tab) == ["Untitled trek", "Untitled trek"] and picture(tab) == "An empty map"
}

test "a saved file opens as another trek, with its timing" {
  tab = open_with(short_route())
  tab.press_in("Stretch Pause at Inn", "right")
  lengths = clip_lengths(tab)
  pick(tab, "Save as a file")
  file = tab.downloads()[0]
  expect file.name == "Over the Col.trek.json"
  tab.click("Reset timing")
  open_file(tab, file.body, name: file.name)
  expect clip_lengths(tab) == lengths and titles(tab).size == 2
}

// It was edited by hand, so that its last stop is at its first, but has another name and height.
const lukla_and_airstrip = """
  \{"id": "edited", "route": \{"stops": [
    \{"at": \{"x": 100, "y": 300}, "place": \{"name": "Lukla", "height": 2860}, "day": 1},
    \{"at": \{"x": 700, "y": 300}, "place": \{"name": "Namche", "height": 3440}, "day": 1},
    \{"at": \{"x": 100, "y": 300}, "place": \{"name": "Airstrip", "height": 2000}, "day": 2}
  ]}}
  """

test "a file's visits to one point open as one place" {
  tab = open_with(short_route())
  open_file(tab, lukla_and_airstrip, name: "edited.json")
  expect itinerary(tab) == ["Lukla 2860 1", "Namche 3440 1", "Lukla 2860 2"]
  expect picture(tab) == "Day 2 · Lukla · 2,860 m · 37.5 km"

  // The marker ends in the second day's color, at 2,860 m on an axis from 2,800 to 3,600.
  expect color_at(tab, 1248, 684) == second_day
}

test "a trek that's kept in the browser opens with its visits to one point as one place" {
  tab = open_blank_tab()
  tab.store(:local, "treks", "\{\"treks\": [{lukla_and_airstrip}]}")
  tab.visit("/")
  expect itinerary(tab) == ["Lukla 2860 1", "Namche 3440 1", "Lukla 2860 2"]
  expect picture(tab) == "Day 2 · Lukla · 2,860 m · 37.5 km"
}

test "a file that isn't a trek is refused" {
  tab = open_with(short_route())
  open_file(tab, `{"id": "7", "name": "Something else"}`, name: "notes.json")
  expect tab.is_visible("notes.json isn’t a trek that was saved from this page.")
  expect titles(tab) == ["Over the Col"]
}

test "saved treks that can't be read are reported" {
  tab = open_blank_tab()
  tab.store(:local, "treks", `{"treks": [7]}`)
  tab.visit("/")
  expect tab.is_visible("1 trek can’t be read.")
}
