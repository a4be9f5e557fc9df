import test_tabs { BrowserTab, css, open_tab, role }
import ../rules/route_fixtures { route_through }
import ../rules/trek { Trek }
import ./side_panel { Tab }
import ./fixtures {
  choose_picture, clip_lengths, itinerary, older_text, open_after_older_page, open_with, pick,
  picture, short_route, striped_picture, stroke,
}

with test_tabs

test "keys play, step, remove and undo, but are left alone in a field" {
  tab = open_with(short_route())
  tab.press("space")
  expect tab.is_visible("Pause")
  tab.click("Pause at Col, 1.50 s")
  tab.press(".")
  expect tab.texts(css(".clock")) == ["24.40 s frame 733 of 1200"]
  tab.press("delete")
  expect itinerary(tab).size == 3
  tab.press("ctrl+z")
  tab.type("Name of stop 1", "a d.")
  expect itinerary(tab) == ["a d. 1000 1", "Meadow 1800 1", "Col 3000 2", "Tarn 2200 2"]
}

test "Escape drops a stroke, and an undo ends a drag" {
  tab = open_with(short_route())
  tab.press("d")
  tab.point_at("Map", 1100.0, 300.0)
  tab.pointer_down()
  tab.point_at("Map", 1100.0, 100.0)
  tab.press("escape")
  tab.pointer_up()
  expect tab.is_disabled("Undo")

  tab.click("Walk back")
  tab.point_at(css(".clip:nth-child(8) .grip"), 2.0, 20.0)
  tab.pointer_down()
  tab.press("ctrl+z")
  tab.point_at(css("#track"), 300.0, 70.0)
  tab.pointer_up()
  expect clip_lengths(tab) == [45, 510, 45, 131, 45, 379, 45]
}

test "Space pauses once, though the Play button has the focus" {
  tab = open_with(short_route())
  tab.click("Play")
  tab.press("space")
  expect tab.is_visible("Play")
}

// Space is the only key that works these.
const focused_box = ":focus:is([type=checkbox], [type=radio], [role=checkbox], [role=switch])"

test "Space works any box that Tab can reach, and doesn't play" {
  set_time_limit(3m)
  tab = open_with(route_through([(100, 300)]))
  tab.click("Name of stop 1")
  var boxes = 0
  for side in Tab.all {
    tab.click(side.label)
    tab.press("tab")
    while not tab.is_focused(role(:tab, side.label)) {
      if tab.count(css(focused_box)) == 1 {
        was_ticked = tab.is_checked(css(focused_box))
        tab.press("space")
        expect tab.is_checked(css(focused_box)) != was_ticked and tab.is_visible("Play")
        boxes += 1
      }

      tab.press("tab")
    }
  }

  expect boxes > 0
}

test "Delete and Undo do nothing in the Treks menu, and work again once it's closed" {
  set_time_limit(2m)
  tab = open_tab("/")
  tab.click("New trek")
  tab.press_in("Map", "enter")
  pick(tab, "Everest and the Gokyo Lakes")
  whole = itinerary(tab)
  expect whole.size == 17 and whole[3] == "Tengboche 3860 3"

  stroke(tab, [(566, 424)])
  tab.click("Treks")
  for key in ["down", "down"] { tab.press(key) }
  expect tab.is_focused(role(:menuitemradio, "Untitled trek"))
  for key in ["delete", "backspace"] { tab.press(key) }
  tab.press("escape")
  expect itinerary(tab) == whole

  stroke(tab, [(566, 424)])
  tab.press("delete")
  tab.click("Treks")
  tab.press("ctrl+z")
  tab.press("escape")
  expect itinerary(tab) == whole[..3] + whole[4..]
  tab.press("ctrl+z")
  expect itinerary(tab) == whole
  pick(tab, "Untitled trek")
  expect itinerary(tab) == ["Trailhead 2000 1"]
}

test "Space in the menu picks an item, and doesn't play" {
  tab = open_with(short_route())
  tab.click("Treks")
  for key in ["down", "down", "space"] { tab.press(key) }
  expect tab.texts(css(".chooser")) == ["Copy of Over the Col"] and tab.is_visible("Play")
}

// Each of the page's menus and dialogs.
type Cover = treks | help | deleting | discarding | framing | exporting

fn open(tab: BrowserTab, cover: Cover) {
  match cover {
    :treks => tab.click("Treks")
    :help => tab.click("Help")
    :deleting => pick(tab, "Delete this trek")
    :discarding => tab.click("Discard it")
    :framing => choose_picture(tab, striped_picture())
    :exporting => tab.click("Export video")
  }
}

// Every shortcut, the map's keys and the browser's own Redo, but none that picks or closes.
fn keys_to_try() -> List<Text> {
  shortcuts = (commands + aliases).map(command => command.keys.replace("mod", "ctrl"))
  shortcuts.filter(key => key != "space" and key != "escape")
    + ["left", "right", "up", "down", "ctrl+y"]
}

fn kept(tab: BrowserTab) -> Text {
  (tab.stored_file("treks/short") else panic("it's kept")).text()
}

test "no key changes the trek behind a menu or a dialog" {
  set_time_limit(3m)
  sound = Trek { id: "short", route: short_route() }
  tab = open_after_older_page(older_text([sound]).replace("[\{\"id", "[7,\{\"id"))

  // A stop is selected, and both the page and the browser have something to undo and to redo.
  tab.click("Name of stop 2")
  for key in ["end", "x", "home", "y", "ctrl+z"] { tab.press(key) }
  tab.press_in("Stretch Pause at Inn", "right")
  tab.click("Undo")
  tab.click("Name of stop 2")
  before = kept(tab)
  expect before.contains("Meadowx")

  open(tab, each(Cover.all))
  for key in keys_to_try() {
    tab.press(key)
    expect (key, kept(tab)) == (key, before)
    expect tab.count(css("[role=menu], dialog")) == 1
  }
}

test "the help opens and closes" {
  tab = open_with(short_route())
  tab.press("?")
  expect tab.is_visible("Play or pause")
  tab.click("Close")
  expect not tab.is_visible("Play or pause")
}
