import test_tabs { css, open_blank_tab, open_tab, wait }

with test_tabs

test "the page fits a phone, and doesn't scroll away from the map when a stop is touched" {
  tab = open_blank_tab()
  tab.add_touch_screen()
  tab.resize(375, 600)
  tab.visit("/")
  before = tab.bounding_box("Map")
  tab.finger_down("Map", 612.0, 182.0)
  tab.finger_up()
  wait(500ms)
  expect tab.value("Kind") == "camp" and tab.bounding_box("Map") == before
  expect not tab.overflows_horizontally(css("html"))
}

test "nothing that someone might do at random breaks the page" {
  set_time_limit(5m)
  tab = open_tab("/")
  tab.set_frame_rate(4)
  tab.run_random_steps(60)
}
