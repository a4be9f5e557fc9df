import test_tabs { BrowserTab, becomes_true, css, open_tab, wait }
import ../rules/trek { Trek }
import ../rules/trek_file
import ./fixtures {
  blue, choose_picture, clip_lengths, color_at, delete, enter, itinerary, older_text,
  open_after_older_page, open_file, open_with_picture, pick, saved_file, short_route, shows_picture,
  striped_picture, titles,
}

with test_tabs

test "Undo brings a picture back, though another tab has been opened" {
  set_time_limit(2m)
  tab = open_with_picture()
  tab.click("Remove it")
  expect becomes_true(5s, () => color_at(tab, 640, 10) != blue)
  _ = open_tab("/")
  wait(1s)
  tab.click("Undo")
  expect becomes_true(5s, () => shows_picture(tab))
}

type Disuse = removed | replaced | trek_deleted | treks_unreadable

test "a picture that's out of use lasts a month, or while treks that can't be read have it" {
  set_time_limit(5m)
  disuse = each(Disuse.removed, :replaced, :trek_deleted, :treks_unreadable)
  text = older_text([Trek { id: "old", route: short_route(), picture: "map old" }])
  tab = open_after_older_page(
    if disuse == :treks_unreadable { text.replace("1800", "18000") } else { text },
    pictures: ["map old"],
  )
  tab.click("Trek")
  match disuse {
    :removed => tab.click("Remove it")
    :replaced => {
      choose_picture(tab, striped_picture())
      tab.click("Use this map")
      expect becomes_true(5s, () => tab.is_enabled("Undo"))
    }
    :trek_deleted => {
      tab.click("Treks")
      tab.click("Delete this trek")
      tab.click("Delete")
    }
    :treks_unreadable => {
      tab.click("Stops")
      enter(tab, "Height of stop 1", "900")
    }
  }

  for (days, is_kept) in [(0, true), (29, true), (2, disuse == :treks_unreadable)] {
    wait(24h * days)
    tab.reload()
    wait(1s)
    expect (tab.stored_file("map old") is not none) == is_kept
  }
}

test "a trek whose picture is missing says so, and again when it's saved as a file" {
  tab = open_after_older_page(older_text([
    Trek { id: "old", route: short_route(), picture: "map gone" },
  ]))
  wait(1s)
  expect tab.is_visible(
    "This trek’s map picture isn’t in this browser, so the landscape is invented."
  )
  expect saved_file(tab).contains("Tarn")
  expect tab.is_visible("The map’s picture is missing, so the file was saved without it.")
}

fn notices(tab: BrowserTab) -> List<Text> { tab.texts(css(".toast, main > .alert")) }

test "a file takes its picture to another browser, where each copy has its own" {
  set_time_limit(3m)
  file = saved_file(open_with_picture())
  tab = open_tab("/", browser: "other")
  open_file(tab, file)
  expect becomes_true(5s, () => shows_picture(tab)) and notices(tab).is_empty()
  tab.reload()
  expect becomes_true(5s, () => shows_picture(tab)) and notices(tab).is_empty()

  tab.click("Trek")
  tab.type("Title", "First copy")
  open_file(tab, file)
  delete(tab, "First copy")
  for days in [0, 31, 0] {
    wait(24h * days)
    tab.reload()
    wait(1s)
  }

  pick(tab, "Over the Col")
  expect becomes_true(5s, () => shows_picture(tab)) and notices(tab).is_empty()
}

test "a copy of a trek keeps the picture when the original is deleted" {
  set_time_limit(3m)
  tab = open_tab("/")
  choose_picture(tab, striped_picture(red_rows: 0))
  tab.click("Use this map")
  expect becomes_true(5s, () => shows_picture(tab))
  pick(tab, "Make a copy")
  delete(tab, "Everest and the Gokyo Lakes")
  tab.reload()
  expect titles(tab) == ["Copy of Everest and the Gokyo Lakes"]
  expect becomes_true(5s, () => shows_picture(tab))
  expect trek_file.read(saved_file(tab)).picture is :whole(_) and notices(tab).is_empty()
}

test "a file whose picture is damaged, or can't be kept, opens without it and says so" {
  set_time_limit(3m)
  first = open_with_picture()
  first.press_in("Stretch Pause at Inn", "right")
  first.click("Stops")
  file = saved_file(first)
  tab = open_tab("/", browser: "other")
  is_full = each(false, true)
  tab.set_storage_full(is_full)
  at = file.size - 200
  open_file(tab, if is_full { file } else { file[..at] + "damage" + file[at + 6..] })

  expect itinerary(tab) == itinerary(first) and clip_lengths(tab) == clip_lengths(first)
  expect notices(tab).count(text => text.contains("picture")) == 1
  expect notices(tab).any(text => text.starts_with("The map’s picture is missing"))
  wait(2s)
  expect color_at(tab, 640, 10) != blue
}
