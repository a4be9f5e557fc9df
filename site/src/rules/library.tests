fn titles(library: Library) -> List<Text> { library.treks().map(trek => trek.title) }

test "a saved trek keeps its place, and a new one comes last, even after one that came back" {
  var library = Library {}
  for id in ["c", "z", "a"] { library.put(Trek { id, title: id }) }
  library.remove("z")

  // Another tab still had it open.
  library.put(Trek { id: "z", title: "z" })
  for id in ["b", "c", "sample"] { library.put(Trek { id, title: "{id}, saved" }) }
  expect titles(library) == ["sample, saved", "c, saved", "a", "z", "b, saved"]
}
