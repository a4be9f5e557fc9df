import test_tabs { becomes_true, css, open_tab }
import vectors { vec2 }
import ../rules/gpx_fixtures { gpx_text, ridge, ridge_waypoints }
import ./fixtures {
  blue, choose_picture, clip_lengths, color_at, enter, open_file, open_with, open_with_picture,
  picture, saved_file, short_route, shows_picture, striped_picture,
}

with test_tabs

test "the framed part of a picture becomes the map, lasts a reload, and can be removed" {
  set_time_limit(2m)
  tab = open_with_picture()
  tab.reload()
  expect becomes_true(5s, () => shows_picture(tab))
  tab.click("Trek")
  tab.click("Remove it")
  expect becomes_true(5s, () => color_at(tab, 640, 10) != blue)
  tab.click("Undo")
  expect becomes_true(5s, () => shows_picture(tab))
}

test "a file that isn't a picture is refused" {
  tab = open_with(short_route())
  choose_picture(tab, "not a picture")
  expect tab.is_visible("map.bmp isn’t a picture that this browser can read.")
  expect tab.is_disabled("Undo")
}

test "a recorded route shows over the picture, and both go to another browser with a hold" {
  set_time_limit(3m)
  first = open_with(short_route())
  open_file(first, gpx_text([ridge()], waypoints: ridge_waypoints()), name: "Ridge.gpx")
  choose_picture(first, striped_picture())
  frame = first.bounding_box(css(".zoomable-frame"))
  stops = first.bounding_boxes(css(".route circle")).map(box => {
    (x, y) = (box.x + box.width / 2.0 - frame.x, box.y + box.height / 2.0 - frame.y)
    vec2(x / frame.width * 1280.0, y / frame.height * 570.0)
  })

  expect stops.size == 3
  for i, y in [507.0, 285.0, 63.0] { expect (stops[i] - vec2(640.0, y)).length() < 1.5 }
  line = first.attribute(css(".route .edge"), "points") else ""
  expect line.starts_with("640.0,507.0 ") and line.ends_with(" 640.0,63.0")

  first.click("Use this map")
  expect becomes_true(5s, () => shows_picture(first))
  first.click(css(".clip:nth-child(2) button"))
  enter(first, "Length in seconds", "3")
  tab = open_tab("/", browser: "other")
  open_file(tab, saved_file(first))
  expect becomes_true(5s, () => shows_picture(tab))
  expect clip_lengths(tab) == clip_lengths(first) and clip_lengths(tab)[1] == 90
  for frame_shown in ["90", "700", "1199"] {
    for it in [first, tab] { it.type("Playhead", frame_shown) }
    expect picture(tab) == picture(first)
  }

  expect picture(tab) == "Day 1 · Lodge · 1,500 m · 11.1 km"
}
