import ./route_fixtures { Edits, route_after, route_through }

fn alps() -> Trek {
  route = route_through([(100, 100), (200, 200)])
  Trek { id: "a", title: `"picture_file":`, route, picture: "map a" }
}

test "a file reads back as its trek and its picture" (edits: Edits, title: Text, bytes: List<u8>) {
  trek = Trek { ..alps(), title, route: route_after(edits) }
  expect read(write(trek, bytes)) == Contents { treks: [trek], picture: :whole(bytes) }
  expect read(write(trek, none)) == Contents { treks: [trek] }
}

test "with no picture, a file is just what an older page saved" {
  expect write(alps(), none) == json.encode(alps())
}

test "an editor may lay a file out again" {
  bytes: List<u8> = [1, 2, 3]
  var tree = json.parse(write(alps(), bytes)).tree()
  tree.sort()
  file = concat([[0xef, 0xbb, 0xbf], json.pretty(tree.json())])
  expect read(file) == Contents { treks: [alps()], picture: :whole(bytes) }
}

test "damage to the picture spares the trek, and gives no other picture" (place: u16, wrong: u8) {
  bytes = List.filled_by(60, i => u8(i * 4))
  file = write(alps(), bytes).into_bytes()
  start = json.encode(alps()).size + `"picture_file":`.size
  at = start + Int(place) % (file.size - start)
  found = read(concat([file[..at], each([wrong][..], []), each(file[at + 1..], [])]))
  expect found.treks == [alps()]
  expect found.picture == :damaged or found.picture == :whole(bytes)
}

test "a whole picture doesn't excuse a damaged trek" {
  expect read(write(alps(), [1, 2, 3]).replace("2000", "18000")).treks.is_empty()
}

test "a damaged trek's file opens once it's right, however it was stored" {
  for text in [json.encode(Entry.kept(3, alps())), json.encode(OldLibrary { treks: [alps()] })] {
    expect read(text).treks == [alps()]
    expect read(text.replace("2000", "18000")).treks.is_empty()
  }
}
