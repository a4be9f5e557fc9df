import ./route { Height, Kind, Priority, Stop }

// With two points and few names, visits often disagree, and often have no name.
table Name | text: Str {
  empty    | ""
  spaces   | "  "
  lukla    | "Lukla"
  airstrip | "Airstrip"
}

data Visit { is_east: Bool, name: Name, height: Height, kind: Kind, priority: Priority }
type Visits = List<Visit> where it.size <= 8

fn written_by_hand(visit: Visit, day: Int) -> Text {
  """
    \{"at": \{"x": {if visit.is_east { 700 } else { 100 }}, "y": 300}, "day": {day},
     "bends": [\{"x": 400, "y": {100 + day}}], "held_pause": {10 + day},
     "place": \{"name": "{visit.name.text}", "height": {visit.height},
               "kind": "{visit.kind.name}", "priority": "{visit.priority.name}"}}
    """
}

test "each visit in a file is the first named one's place, or the first's" (visits: Visits) {
  stops = List.filled_by(visits.size, i => written_by_hand(visits[i], i + 1)).join(",")
  text = "\{\"id\": \"edited\", \"map_width\": 7, \"route\": \{\"stops\": [{stops}]}}"
  written = json.decode<Trek>(text)
  opened = Trek.read(text) else panic("the file isn't refused")

  expect Trek { ..opened, route: written.route } == written
  expect opened.route.stops == written.route.stops.map(stop => {
    here = written.route.stops.filter(other => other.at == stop.at)
    named = here.filter(other => other.place.name.trim() != "")
    Stop { ..stop, place: (named + here)[0].place }
  })
}
