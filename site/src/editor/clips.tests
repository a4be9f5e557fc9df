import test_tabs { BrowserTab, css, open_tab, wait }
import ../rules/route_fixtures { lodge_route }
import ./fixtures {
  clip_lengths, enter, open_file, open_with, pick, picture, saved_file, short_route, stroke,
}

with test_tabs

const natural: List<Int> = [45, 510, 45, 131, 45, 379, 45]

// At this width, a pixel of the timeline is a frame.
fn open_short() -> BrowserTab {
  tab = open_with(short_route())
  tab.resize(1232, 800)
  tab
}

fn pull(tab: BrowserTab, grip: Str, pixels: F64) {
  start = tab.bounding_box(grip).x - tab.bounding_box(css("#track")).x
  tab.point_at(grip, 2.0, 20.0)
  tab.pointer_down()
  tab.point_at(css("#track"), start + 2.0 + pixels, 70.0)
}

test "each leg and pause has a clip as wide as it's long, and the days are even" {
  tab = open_short()
  expect clip_lengths(tab) == natural
  expect tab.bounding_boxes(css(".clip")).map(box => box.width.round().to_int_clamped()) == natural
  expect tab.texts(css(".days li")) == ["Day 1 20.00 s", "Day 2 20.00 s"]
}

test "a single stop has one clip, with no edge to drag" {
  tab = open_tab("/")
  tab.click("New trek")
  stroke(tab, [(640, 285)])
  expect tab.count(css(".clip")) == 1 and tab.count(css(".grip")) == 0
  expect tab.name_of(css(".clip button")) == "Pause at Trailhead, 40.00 s"
  expect tab.is_visible("Add a second stop to get a leg.")
  tab.click("Trek")
  expect tab.is_visible("1 day · 0.0 km · 0 m of climbing")
}

test "the marker is at a stop on its pause's first frame, and on its way the frame before" {
  tab = open_short()
  tab.click("Pause at Col, 1.50 s")
  expect tab.texts(css(".clock")) == ["24.37 s frame 732 of 1200"]
  expect picture(tab) == "Day 2 · Col · 3,000 m · 40.0 km"
  tab.click("Back a frame")
  expect picture(tab) == "Day 2 · Meadow to Col · 2,998 m · 39.9 km"
}

test "dragging a clip's edge shares what's left, and is one step to undo" {
  tab = open_short()

  // The others had 654 frames beyond their least, and are left with a third of that.
  pull(tab, "Stretch Inn to Meadow", 436.0)
  tab.pointer_up()
  expect clip_lengths(tab) == [19, 946, 19, 47, 19, 131, 19]
  expect tab.texts(css(".days li")) == ["Day 1 32.80 s", "Day 2 7.20 s"]
  tab.click("Undo")
  expect clip_lengths(tab) == natural and tab.is_disabled("Undo")
  tab.click("Redo")
  tab.reload()
  expect tab.is_visible("Inn to Meadow, 31.53 s, held")
}

test "the last clip grows to the left" {
  tab = open_short()
  pull(tab, "Stretch Pause at Tarn", -55.0)
  tab.pointer_up()
  expect clip_lengths(tab)[6] == 100 and clip_lengths(tab).sum() == 1200
}

test "a drag that's ended by Escape changes nothing" {
  tab = open_short()
  pull(tab, "Stretch Meadow to Col", 100.0)
  expect clip_lengths(tab)[3] == 231
  tab.press("escape")
  tab.pointer_up()
  expect clip_lengths(tab) == natural and tab.is_disabled("Undo")
}

test "a typed length is held while another clip is stretched, until it's released" {
  tab = open_short()
  tab.click("Pause at Col, 1.50 s")
  enter(tab, "Length in seconds", "4")
  tab.click(css(".clip:nth-child(2) button"))
  enter(tab, "Length in seconds", "90")
  expect clip_lengths(tab) == [6, 1050, 6, 6, 120, 6, 6]
  expect tab.is_visible("The other clips leave only 35.00 s for this one.")
  expect tab.value("Length in seconds") == "35"
  tab.click("Release")
  expect clip_lengths(tab)[4] == 120 and clip_lengths(tab)[1] < 510
  tab.click("Reset timing")
  expect clip_lengths(tab) == natural
}

test "a length that's too short or isn't a number is put right" {
  tab = open_short()
  tab.click("Pause at Col, 1.50 s")
  enter(tab, "Length in seconds", "soon")
  expect clip_lengths(tab) == natural
  enter(tab, "Length in seconds", "-3")
  expect clip_lengths(tab)[4] == 6 and tab.is_visible("No clip can be shorter than 0.20 s.")
}

test "another tab's change shows here, ends a drag, and can't be undone from here" {
  tab = open_short()
  tab.press_in("Stretch Pause at Inn", "right")
  expect clip_lengths(tab)[0] == 48
  pull(tab, "Stretch Meadow to Col", 100.0)
  other = open_tab("/")
  other.click("Reset timing")
  wait(100ms)
  tab.point_at(css("#track"), 900.0, 70.0)
  tab.pointer_up()
  expect clip_lengths(tab) == natural and tab.is_disabled("Undo")
}

fn open_with_rest_day() -> BrowserTab {
  tab = open_with(lodge_route([1, 1, 3]))
  tab.resize(1232, 800)
  tab.click("Trek")
  tab.click("Show rest days")
  tab.click("Pause at Lodge, 2.50 s")
  tab
}

// The pause at Lodge is 4 seconds, from frame 518. The other clips had 1,101 frames beyond their
// least, and share 1,056.
fn expect_stretched(tab: BrowserTab) {
  tab.click("Trek")
  expect tab.is_checked("Show rest days") and clip_lengths(tab) == [43, 475, 120, 518, 44]
  for (frame, caption) in [(607, "Day 1 · Lodge"), (608, "Day 2 · Rest day at Lodge")] {
    tab.type("Playhead", "{frame}")
    expect picture(tab) == "{caption} · 3,000 m · 30.0 km"
  }
}

test "a pause is stretched before its rest day, and stays so in a reload, a copy and a file" {
  set_time_limit(2m)
  tab = open_with_rest_day()
  enter(tab, "Length in seconds", "4")
  expect tab.value("Length in seconds") == "4"
  expect_stretched(tab)
  tab.reload()
  expect_stretched(tab)
  pick(tab, "Make a copy")
  expect_stretched(tab)

  other = open_tab("/", browser: "new")
  open_file(other, saved_file(tab))
  expect_stretched(other)
}

test "neither a drag nor a typed length takes anything from a rest day" {
  tab = open_with_rest_day()
  pull(tab, "Stretch Pause at Lodge", 20.0)
  tab.pointer_up()
  expect clip_lengths(tab)[2] == 95
  pull(tab, "Stretch Pause at Lodge", -200.0)
  tab.pointer_up()
  expect clip_lengths(tab)[2] == 36 and tab.texts(css(".days li"))[1] == "Day 2 1.00 s"
  expect tab.attribute("Stretch Pause at Lodge", "aria-valuemin") == "36"
  enter(tab, "Length in seconds", "0.5")
  expect clip_lengths(tab)[2] == 36
  expect tab.is_visible("With its rest days, this pause can’t be shorter than 1.20 s.")
}
