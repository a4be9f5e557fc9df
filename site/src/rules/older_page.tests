// With few ids and titles, an older page's treks often share them.
type Few = Int where 0 <= it <= 3
type Drawn = List<(Few, Few)> where it.size <= 12

fn text_of(treks: [(Str, Str)]) -> Text {
  json.encode(OldLibrary { treks: treks.map(((id, title)) => Trek { id, title }) })
}

fn titles(library: Library) -> List<Text> { library.treks().map(trek => trek.title) }

test "every trek comes across once, whole and in order, whatever its id" (drawn: Drawn) {
  ids = ["sample", "blank", "", "no sample"]
  treks = drawn.map(((id, title)) => Trek { id: ids[id], title: "{title}", map_width: 1 + id })
  var library = Library {}
  for _ in 0..2 {
    bring_across(edit library, json.encode(OldLibrary { treks }))
    expect library.treks().map(trek => Trek { ..trek, id: "" })
      == treks.map(trek => Trek { ..trek, id: "" })
  }

  for trek in library.treks() { library.remove(trek.id) }
  bring_across(edit library, json.encode(OldLibrary { treks }))
  expect library.treks().is_empty()
}

test "later work in an older page comes across too, and replaces nothing" {
  var library = Library {}
  bring_across(edit library, text_of([("a", "Alps"), ("b", "Andes"), ("c", "Atlas")]))
  library.put(Trek { id: "a", title: "Alps, changed here" })
  library.remove("b")
  later = text_of([("a", "Alps, changed there"), ("b", "Andes, changed there"), ("d", "Urals")])
  bring_across(edit library, later)
  expect titles(library) == ["Alps, changed here", "Atlas", "Alps, changed there", "Urals"]
}
