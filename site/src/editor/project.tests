import test_tabs { becomes_true, css, open_tab, wait }
import ./fixtures {
  clip_lengths, delete, itinerary, older_text, open_after_older_page, pick, shows_picture,
  three_treks, titles,
}

with test_tabs

test "an older page's treks come across in order, and stay deleted once they're deleted" {
  set_time_limit(2m)
  tab = open_after_older_page(older_text(three_treks()), pictures: ["map andes"])
  expect titles(tab) == ["Alps", "Andes", "Atlas"] and tab.count(css("main > .alert")) == 0
  pick(tab, "Andes")
  expect becomes_true(5s, () => shows_picture(tab)) and clip_lengths(tab)[0] == 90

  delete(tab, "Alps")
  tab.reload()
  expect titles(tab) == ["Andes", "Atlas"]
  delete(tab, "Andes")
  delete(tab, "Atlas")
  tab.reload()
  expect titles(tab).is_empty()
}

test "treks that have come across no longer need the older page's text" {
  tab = open_after_older_page(older_text(three_treks()))
  tab.store(:local, "treks", none)
  tab.reload()
  expect titles(tab) == ["Alps", "Andes", "Atlas"]
}

test "two tabs that change different treks by turns keep each other's work" {
  set_time_limit(2m)
  one = open_after_older_page(older_text(three_treks()))
  other = open_tab("/")
  pick(other, "Atlas")
  one.type("Name of stop 1", "Chamonix")
  other.type("Name of stop 1", "Imlil")
  delete(one, "Andes")
  pick(other, "Make a copy")
  wait(1s)

  third = open_tab("/")
  for tab in [one, other, third] { expect titles(tab) == ["Alps", "Atlas", "Copy of Atlas"] }
  expect itinerary(third)[0] == "Chamonix 2000 1"
  pick(third, "Atlas")
  expect itinerary(third)[0] == "Imlil 2000 1"
}

test "the sample stays first when another trek is added" {
  tab = open_tab("/")
  tab.click("New trek")
  tab.reload()
  expect titles(tab) == ["Everest and the Gokyo Lakes", "Untitled trek"]
}
