// One itinerary, as it's saved.
import json { Json }
import ./route { Route }
import ./stage { stage_width }

pub type Kilometers = Int where 1 <= it <= 5000
pub const width_advice = "Enter a width from 1 to 5000 km."

pub table Pacing | label: Str {
  even           | "The same for each day"
  distance       | "By distance walked"
}

pub data Trek {
  key id: Text,
  title: Text = "Untitled trek",
  route: Route = Route(),
  pacing: Pacing = :even,
  // How much ground the map covers from side to side, which gives every drawn distance.
  map_width: Kilometers = 40,
  // The key of a stored picture of a map, to show in place of the invented landscape.
  picture: Text? = none,
  // This is none and not false while it's clear, so that such a trek is saved as it always was. An
  // older page can then open its file, and its checksum still says whether it has come across.
  shows_rest_days: Bool? = none,
}

pub Trek is Json

pub fn kilometers_of(pixels: F64, map_width: Kilometers) -> F64 {
  pixels * F64(map_width) / F64(stage_width)
}

pub fn Trek.kilometers(self, pixels: F64) -> F64 { kilometers_of(pixels, @map_width) }

pub fn Trek.name(self) -> Str {
  if @title.is_blank() { "Untitled trek" } else { @title.trim() }
}

// The title, without the characters that a file's name can't have.
pub fn Trek.file_name(self, extension: Str) -> Text {
  var stem = ""
  for character in @name().chars {
    is_reserved = character is '/' | '\\' | ':' | '*' | '?' | '"' | '<' | '>' | '|'
    stem.push_char(if is_reserved { '-' } else { character })
  }

  "{stem}.{extension}"
}

expect Trek { id: "", title: " Up/down: Zürs " }.file_name("webm") == "Up-down- Zürs.webm"
expect Trek { id: "", title: "" }.file_name("json") == "Untitled trek.json"

// Most fields have defaults, so only a strict reading tells a trek from any other JSON with an id.
pub fn Trek.read(text: Str) -> Trek? {
  // Whatever the file says, visits to one point agree about the place.
  claim if result is some(trek) { trek.route.has_one_place_per_point() }

  var trek = json.decode_strict<Trek>(text) catch _ { return none }
  trek.route.unite_visits()
  trek
}
