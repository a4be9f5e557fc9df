import test_tabs { BrowserTab, css, open_tab, wait }
import ../rules/route { Day }
import ../rules/route_fixtures { lodge_route }
import ./fixtures {
  clip_lengths, color_at, enter, first_day, open_with, pick, picture, saved_file, second_day,
  stroke, third_day,
}

with test_tabs

const box = "Show rest days"

fn open_ticked(days: [Day]) -> BrowserTab {
  tab = open_with(lodge_route(days))
  tab.click("Trek")
  expect not tab.is_checked(box)
  tab.click(box)
  tab
}

fn days(tab: BrowserTab) -> List<Text> { tab.texts(css(".days li")) }

fn picture_at(tab: BrowserTab, frame: Int) -> Text {
  tab.type("Playhead", "{frame}")
  wait(100ms)
  picture(tab)
}

test "ticking the box gives a rest day its second and its caption, until that's undone" {
  set_time_limit(2m)
  tab = open_ticked([1, 1, 3])
  expect clip_lengths(tab) == [45, 495, 75, 540, 45]
  expect days(tab) == ["Day 1 19.50 s", "Day 2 1.00 s", "Day 3 19.50 s"]
  expect tab.is_visible("3 days · 90.0 km · 2,000 m of climbing")
  expect tab.count(css(".settings .alert")) == 0
  for (frame, caption, color) in [
    (540, "Day 1 · Lodge", first_day),
    (584, "Day 1 · Lodge", first_day),
    (585, "Day 2 · Rest day at Lodge", second_day),
    (614, "Day 2 · Rest day at Lodge", second_day),
    (615, "Day 3 · Lodge to Top", third_day),
  ] {
    expect picture_at(tab, frame) == "{caption} · 3,000 m · 30.0 km"
    expect color_at(tab, 37, 675) == color
  }

  tab.click("Undo")
  expect not tab.is_checked(box) and clip_lengths(tab) == [45, 510, 45, 555, 45]
  expect days(tab) == ["Day 1 20.00 s", "Day 3 20.00 s"]
  tab.click("Redo")
  tab.type("Screen time", "By distance walked")
  expect days(tab) == ["Day 1 13.00 s", "Day 2 1.00 s", "Day 3 26.00 s"]
}

test "Space ticks and clears the box, and plays only once the focus has left it" {
  tab = open_with(lodge_route([1, 1, 3]))
  tab.click("Trek")
  for _ in 0..5 {
    if not tab.is_focused(box) { tab.press("tab") }
  }

  tab.press("space")
  expect tab.is_checked(box) and days(tab).size == 3 and tab.is_visible("Play")
  tab.press("space")
  expect not tab.is_checked(box) and days(tab).size == 2 and tab.is_visible("Play")

  stroke(tab, [(640, 100)])
  tab.press("space")
  expect tab.is_visible("Pause") and not tab.is_checked(box)
}

test "several rest days are listed in order, and follow their stop's name" {
  tab = open_ticked([1, 1, 5])
  expect clip_lengths(tab) == [45, 465, 135, 510, 45]
  expect days(tab)[1..4] == ["Day 2 1.00 s", "Day 3 1.00 s", "Day 4 1.00 s"]
  tab.click("Stops")
  tab.type("Name of stop 2", "")
  for (frame, day) in [(555, 2), (585, 3), (615, 4)] {
    expect picture_at(tab, frame) == "Day {day} · Rest day · 3,000 m · 30.0 km"
  }
}

test "the page says when there are too many rest days for a second each" {
  tab = open_ticked([1, 1, 3])
  tab.click("Stops")
  enter(tab, "Day of stop 3", "365")
  tab.click("Trek")
  expect tab.is_visible("Forty seconds can’t hold a second for each rest day, so each gets 0.10 s.")
  expect days(tab).size == 365 and clip_lengths(tab).sum() == 1200
}

test "the box starts clear, and clearing it again leaves a file that an older page can open" {
  tab = open_tab("/")
  tab.click("Trek")
  (lengths, file) = (clip_lengths(tab), saved_file(tab))
  expect not tab.is_checked(box) and not file.contains("rest_days")
  tab.click(box)
  expect clip_lengths(tab) == lengths
  tab.click("New trek")
  tab.click("Trek")
  expect not tab.is_checked(box)
  pick(tab, "Everest and the Gokyo Lakes")
  expect tab.is_checked(box)
  tab.click(box)
  expect saved_file(tab) == file
}
