import test_tabs { css, open_blank_tab, open_tab, wait }
import ./editor/fixtures { enter }

with test_tabs

// test/video.mjs covers the last step, which is the export.
test "README.md's example gives the figures that it shows" {
  tab = open_tab("/")
  tab.click("Trek")
  expect tab.is_visible("12 days · 98.4 km · 3,594 m of climbing")
  tab.click("Stops")
  expect tab.value("Name of stop 8") == "Base Camp" and tab.value("Height of stop 8") == "5364"
  enter(tab, "Height of stop 8", "5400")
  expect tab.texts(css(".clip-form b")) == ["Pause at Base Camp"]
  expect tab.value("Length in seconds") == "0.5" and tab.texts(css(".days span"))[5] == "3.33 s"

  enter(tab, "Length in seconds", "4")
  days = tab.texts(css(".days span"))
  expect days[5] == "6.60 s" and (days[..5] + days[6..]).all(it => it.starts_with("3.0"))
  tab.click("Trek")
  expect tab.is_visible("12 days · 98.4 km · 3,630 m of climbing")
}

test "the page fits a phone, and doesn't scroll away from the map when a stop is touched" {
  tab = open_blank_tab()
  tab.add_touch_screen()
  tab.resize(375, 600)
  tab.visit("/")
  before = tab.bounding_box("Map")
  tab.finger_down("Map", 612.0, 182.0)
  tab.finger_up()
  wait(500ms)
  expect tab.value("Kind") == "camp" and tab.bounding_box("Map") == before
  expect not tab.overflows_horizontally(css("html"))
}

test "nothing that someone might do at random breaks the page" {
  set_time_limit(5m)
  tab = open_tab("/")
  tab.set_frame_rate(4)
  tab.run_random_steps(60)
}
