import test_tabs { BrowserTab, becomes_true, css, wait }
import ./fixtures {
  clip_lengths, itinerary, older_text, open_after_older_page, open_file, pick, shows_picture,
  three_treks, titles,
}

with test_tabs

const one_unread: List<Text> = ["1 trek can’t be read."]
const cut_off = `{"treks":[{"id":"a","ti`

fn warnings(tab: BrowserTab) -> List<Text> { tab.texts(css(".damaged b")) }

fn saved_texts(tab: BrowserTab) -> List<Text> {
  before = tab.downloads().size
  tab.click(css(".damaged button", showing: "Save"))
  wait(2s)
  tab.downloads()[before..].map(file => file.text())
}

fn ask_to_discard(tab: BrowserTab, answer: Str) {
  tab.click(css(".damaged button", showing: "Discard"))
  tab.click(answer)
}

test "a damaged trek hides no other, and can be saved, put right, opened and discarded" {
  set_time_limit(2m)
  text = older_text(three_treks()).replace("1800", "18000")
  tab = open_after_older_page(text, pictures: ["map andes"])
  expect titles(tab) == ["Alps", "Atlas"] and warnings(tab) == one_unread

  pick(tab, "Atlas")
  tab.type("Name of stop 1", "Imlil")
  tab.reload()
  expect itinerary(tab)[0] == "Imlil 2000 1" and warnings(tab) == one_unread

  open_file(tab, saved_texts(tab)[0].replace("18000", "1800"))
  expect itinerary(tab)[0] == "Cusco 1800 1" and clip_lengths(tab)[0] == 90
  expect becomes_true(5s, () => shows_picture(tab))

  ask_to_discard(tab, "Cancel")
  expect warnings(tab) == one_unread
  ask_to_discard(tab, "Discard")
  expect warnings(tab).is_empty()
  tab.reload()
  expect warnings(tab).is_empty() and titles(tab) == ["Alps", "Atlas", "Andes"]
}

test "text that's cut off counts as one trek, and is kept just as it is" {
  set_time_limit(2m)
  tab = open_after_older_page(cut_off)
  expect titles(tab) == ["Everest and the Gokyo Lakes"] and warnings(tab) == one_unread
  tab.type("Name of stop 1", "Airstrip")
  tab.reload()
  expect itinerary(tab)[0] == "Airstrip 2860 1" and warnings(tab) == one_unread
  expect saved_texts(tab) == [cut_off]
}

test "text that an older page set aside counts as one trek, and its file opens as all of them" {
  set_time_limit(2m)
  set_aside = older_text(three_treks()).replace("1800", "18000")
  tab = open_after_older_page(`{"treks": [{"id": "own", "title": "Urals"}, {"id": 7}]}`)
  tab.store(:local, "treks.unread", set_aside)
  tab.reload()
  expect titles(tab) == ["Urals"] and warnings(tab) == ["2 treks can’t be read."]
  expect saved_texts(tab).sorted() == [`{"id": 7}`, set_aside]

  open_file(tab, set_aside.replace("18000", "1800"))
  expect titles(tab) == ["Urals", "Alps", "Andes", "Atlas"]
  ask_to_discard(tab, "Discard")
  tab.reload()
  expect warnings(tab).is_empty() and titles(tab).size == 4
}

test "a trek that's damaged after it has come across is dealt with in the same way" {
  set_time_limit(5m)
  tab = open_after_older_page(older_text(three_treks()), pictures: ["map andes"])
  record = (tab.stored_file("treks/a") else panic("Andes has come across")).text()
  damaged = each(record.replace("1800", "18000"), record[..record.size / 2], "")
  tab.store_file("treks/a", damaged)
  for days in [0, 31] {
    wait(24h * days)
    tab.reload()
    tab.type("Name of stop 1", "Day {days}")
    expect titles(tab) == ["Alps", "Atlas"] and warnings(tab) == one_unread
  }

  expect saved_texts(tab) == [damaged]
  open_file(tab, record)
  expect becomes_true(5s, () => shows_picture(tab))
  ask_to_discard(tab, "Discard")
  tab.reload()
  expect warnings(tab).is_empty() and titles(tab) == ["Alps", "Atlas", "Andes"]
}
