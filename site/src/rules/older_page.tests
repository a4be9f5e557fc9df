import ./library { Entry }
import ./route_fixtures { route_through }

// With few ids and titles, an older page's treks often share them.
type Few = Int where 0 <= it <= 3
type Drawn = List<(Few, Few)> where it.size <= 12

fn text_of(treks: [(Str, Str)]) -> Text {
  json.encode(OldLibrary { treks: treks.map(((id, title)) => Trek { id, title }) })
}

fn titles(library: Library) -> List<Text> { library.treks().map(trek => trek.title) }

test "every trek comes across once, whole and in order, whatever its id" (drawn: Drawn) {
  ids = ["sample", "blank", "", "no sample"]
  treks = drawn.map(((id, title)) => Trek { id: ids[id], title: "{title}", map_width: 1 + id })
  var library = Library {}
  for _ in 0..2 {
    bring_across(edit library, json.encode(OldLibrary { treks }))
    expect library.treks().map(trek => Trek { ..trek, id: "" })
      == treks.map(trek => Trek { ..trek, id: "" })
  }

  for trek in library.treks() { library.remove(trek.id) }
  bring_across(edit library, json.encode(OldLibrary { treks }))
  expect library.treks().is_empty()
}

test "later work in an older page comes across too, and replaces nothing" {
  var library = Library {}
  bring_across(edit library, text_of([("a", "Alps"), ("b", "Andes"), ("c", "Atlas")]))
  library.put(Trek { id: "a", title: "Alps, changed here" })
  library.remove("b")
  later = text_of([("a", "Alps, changed there"), ("b", "Andes, changed there"), ("d", "Urals")])
  bring_across(edit library, later)
  expect titles(library) == ["Alps, changed here", "Atlas", "Alps, changed there", "Urals"]
}

// Each of these leaves the text as JSON, in which the treks can be told apart.
table Harm       | from: Str  | to: Str {
  height         | `2000`     | `18000`
  day            | `"day":1`  | `"day":9`
  off_the_map    | `"x":100`  | `"x":-1`
  huge_number    | `"x":100`  | `"x":1e999`
  no_id          | `"id"`     | `"di"`
  repeated_field | `"title"`  | `"title":"","title"`
  unknown_kind   | `"camp"`   | `"hut"`
  half_a_letter  | `"camp"`   | `"\ud800"`
  wrong_shape    | `"stops":` | `"stops":7,"was":`
}

type Harms = List<Harm?> where it.size <= 6

test "whatever happens to some treks, the rest open, and no text is dropped" (harms: Harms) {
  route = route_through([(100, 100), (200, 100), (300, 100)])
  var texts = List<Text>(), sound = List<Trek>(), damaged = List<Text>()
  for i, harm in harms {
    trek = Trek { id: "{i}", route }
    if harm is some(it) {
      damaged.push(json.encode(trek).replace(it.from, it.to))
      texts.push(damaged[damaged.size - 1])
    } else {
      sound.push(trek)
      texts.push(json.encode(trek))
    }
  }

  var library = Library {}
  bring_across(edit library, "\{\"treks\": [{texts.join(", ")}]}")
  expect library.treks().filter(trek => trek.id != "sample") == sound
  expect damaged.all(text => json.encode(library.entries).contains(json.quote(text)))
}

test "one wrong character spoils only its own trek, and the text is kept" (place: u16) {
  route = route_through([(100, 100), (200, 100)])
  treks = ["Alps", `{"id":`, "Atlas"].map(title => Trek { id: title, title, route })
  middle = json.encode(treks[1])
  at = 6 + Int(place) % (middle.size - 6)
  wrong = middle[..at] + each("", "x", `"`, "}", ",") + middle[at + 1..]
  text = json.encode(OldLibrary { treks }).replace(middle, wrong)

  var library = Library {}
  bring_across(edit library, text)
  expect library.treks().first() == treks[0] and library.treks().last() == treks[2]
  if json.try_decode<Trek>(wrong) is none {
    expect library.entries.any((_, entry) => entry is :damaged(some(kept)) and kept.contains(wrong))
  }
}

test "the treks before a cut open, and all of the text counts as one that can't be read" {
  text = text_of([("a", "Alps"), ("b", "Andes"), ("c", "Atlas")])
  cut = text[..text.size - 10]
  var library = Library {}
  bring_across(edit library, cut)
  expect titles(library) == ["Alps", "Andes"]
  expect library.damaged().map(key => library.entries[key]) == [Entry.damaged(cut)]
}
