import test_tabs { BrowserTab, becomes_true, css, open_tab, wait }
import ./fixtures { color_at, enter, open_with, short_route }

with test_tabs

const blue = (0, 0, 255)

// A square BMP that's blue across its middle, and red in its top and bottom fifths.
fn striped_picture() -> List<u8> {
  side = 40
  var bytes = concat(["BM"])
  for word in [54 + side * side * 3, 0, 54, 40, side, side, 0x18_0001, 0, 0, 0, 0, 0, 0] {
    bytes.put_le32(u32(word))
  }

  for row in 0..side {
    for _ in 0..side {
      bytes.extend(if 8 <= row < 32 { [255, 0, 0] } else { [0, 0, 255] })
    }
  }

  bytes
}

fn choose(tab: BrowserTab, bytes: [u8]) {
  tab.click("Trek")
  tab.add_file("map.bmp", "image/bmp", bytes)
  tab.type(css(".settings input[type=file]"), "map.bmp")
  wait(1s)
}

fn shows_picture(tab: BrowserTab) -> Bool {
  color_at(tab, 640, 10) == blue and color_at(tab, 640, 560) == blue
}

test "the framed part of a picture becomes the map, lasts a reload, and can be removed" {
  tab = open_with_picture()
  tab.reload()
  expect becomes_true(5s, () => shows_picture(tab))
  tab.click("Trek")
  tab.click("Remove it")
  expect becomes_true(5s, () => color_at(tab, 640, 10) != blue)
  tab.click("Undo")
  expect becomes_true(5s, () => shows_picture(tab))
}

fn open_with_picture() -> BrowserTab {
  tab = open_with(short_route())
  choose(tab, striped_picture())
  tab.click("Use this map")
  expect becomes_true(5s, () => shows_picture(tab))
  tab
}

test "Undo brings a picture back, though another tab has been opened" {
  tab = open_with_picture()
  tab.click("Remove it")
  expect becomes_true(5s, () => color_at(tab, 640, 10) != blue)
  _ = open_tab("/")
  wait(1s)
  tab.click("Undo")
  expect becomes_true(5s, () => shows_picture(tab))
}

type Disuse = removed | replaced | trek_deleted | treks_unreadable

fn saved_treks(tab: BrowserTab) -> Text { tab.stored(:local, "treks") else panic("there's a trek") }

test "a picture that's out of use lasts a month, or while treks that can't be read have it" {
  set_time_limit(5m)
  disuse = each(Disuse.removed, :replaced, :trek_deleted, :treks_unreadable)
  tab = open_with(short_route())
  tab.store_file("map old", striped_picture())
  tab.store(
    :local,
    "treks",
    saved_treks(tab).replace(`"map_width"`, `"picture":"map old","map_width"`),
  )
  tab.reload()
  tab.click("Trek")
  match disuse {
    :removed => tab.click("Remove it")
    :replaced => {
      choose(tab, striped_picture())
      tab.click("Use this map")
      expect becomes_true(5s, () => not saved_treks(tab).contains("map old"))
    }
    :trek_deleted => {
      tab.click("Treks")
      tab.click("Delete this trek")
      tab.click("Delete")
    }
    :treks_unreadable => {
      tab.store(:local, "treks", saved_treks(tab).replace("1800", "18000"))
      tab.reload()
      enter(tab, "Height of stop 1", "900")
    }
  }

  for (days, is_kept) in [(0, true), (29, true), (2, disuse == :treks_unreadable)] {
    wait(24h * days)
    tab.reload()
    wait(1s)
    expect (tab.stored_file("map old") is not none) == is_kept
  }
}

test "a file that isn't a picture is refused" {
  tab = open_with(short_route())
  choose(tab, "not a picture")
  expect tab.is_visible("map.bmp isn’t a picture that this browser can read.")
  expect tab.is_disabled("Undo")
}

test "a trek whose picture is missing says so" {
  tab = open_with(short_route())
  saved = tab.stored(:local, "treks") else panic("it was just stored")
  tab.store(:local, "treks", saved.replace(`"map_width"`, `"picture":"map gone","map_width"`))
  wait(1s)
  expect tab.is_visible(
    "This trek’s map picture isn’t in this browser, so the landscape is invented."
  )
}
