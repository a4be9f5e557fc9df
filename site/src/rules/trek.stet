// One itinerary, as it's saved.
import json { Json }
import ./route { Route }

pub type Kilometers = Int where 1 <= it <= 5000, "Enter a width from 1 to 5000 km."

pub table Pacing | label: Str {
  even           | "The same for each day"
  distance       | "By distance walked"
}

pub data Trek {
  key id: Text,
  title: Text = "Untitled trek",
  route: Route = Route(),
  pacing: Pacing = :even,
  // How much ground the map covers from side to side, which gives every distance.
  map_width: Kilometers = 40,
}

pub Trek is Json
