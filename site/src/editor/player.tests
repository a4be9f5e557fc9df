import test_tabs { css, open_tab, wait }

with test_tabs

test "the film plays from the start, takes forty seconds, and stops on its last frame" {
  set_time_limit(120s)
  tab = open_tab("/")
  tab.set_frame_rate(4)
  expect tab.texts(css(".clock")) == ["39.97 s frame 1200 of 1200"]
  tab.click("Play")
  expect tab.name_of(css("canvas")) == "Day 1 · Lukla · 2,860 m · 0.0 km"
  wait(39.5s)
  expect tab.is_visible("Pause")
  wait(1s)
  expect tab.is_visible("Play") and tab.texts(css(".clock")) == ["39.97 s frame 1200 of 1200"]
}

test "stepping stops the film, and can't leave either end" {
  tab = open_tab("/")
  tab.click("Forward a frame")
  expect tab.texts(css(".clock")) == ["39.97 s frame 1200 of 1200"]
  tab.click("Play")
  tab.click("Go to the start")
  tab.click("Back a frame")
  tab.click("Forward a frame")
  wait(1s)
  expect tab.texts(css(".clock")) == ["0.03 s frame 2 of 1200"]
}
